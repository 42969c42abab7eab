// Why looking up spellings in a note's two sets finds just the names that agree with a path.

part of notes

spec fn is_ancestor(name: [u8], path: [Step]) -> Bool {
  any size in 0..path.size { name == spelled(path[..size]) }
}

spec fn is_in(set: Set<Text>, name: [u8]) -> Bool {
  any member in set { member == name }
}

spec fn is_index_of(given: [Text], listed: Set<Text>, ancestors: Set<Text>) -> Bool {
  (every name in given {
    path = path_of(name)
    path.size > 0
      and is_path(path)
      and spelled(path) == name
      and listed.has(name)
      and every size in 0..path.size { is_in(ancestors, spelled(path[..size])) }
  })
    and (every name in listed { given.has(name) })
    and every ancestor in ancestors {
      any name in given { is_ancestor(ancestor, path_of(name)) }
    }
}

// Of the given names and their ancestors, `spellings` has those that stand for the path.
spec fn are_spellings(spellings: [Text], given: [Text], path: [Step]) -> Bool {
  every name in given { picks_out(spellings, path_of(name), path) }
}

spec fn picks_out(spellings: [Text], listed: [Step], path: [Step]) -> Bool {
  every size in 0..=listed.size {
    has_name(spellings, spelled(listed[..size])) == (size == path.size and agree(listed, path))
  }
}

internal spec fn has_name(spellings: [Text], name: [u8]) -> Bool {
  any spelling in spellings { spelling == name }
}

spec fn are_extended(spellings: [Text], parents: [Text], step: Step) -> Bool {
  (every spelling in spellings {
    any parent in parents {
      spelling == extended(parent, step)
        or (step is :row(_) and spelling == extended(parent, :row("")))
    }
  })
    and every parent in parents {
      has_name(spellings, extended(parent, step))
        and (step is :field(_) or has_name(spellings, extended(parent, :row(""))))
    }
}

proof fn picks_out_next(
  parents: [Text],
  spellings: [Text],
  listed: [Step],
  path: [Step],
  step: Step,
  size: Int,
) {
  require is_path(listed), is_step(step), 0 <= size <= listed.size
  require picks_out(parents, listed, path), are_extended(spellings, parents, step)
  claim has_name(spellings, spelled(listed[..size]))
    == (size == path.size + 1 and agree(listed, path + [step]))

  if size > 0 {
    (start, last) = (spelled(listed[..size - 1]), listed[size - 1])
    prove every parent in parents {
      if extended(parent, step) == extended(start, last) { parent == start and step == last }
    }
  }
}

proof fn narrows(
  given: [Text],
  listed: Set<Text>,
  ancestors: Set<Text>,
  parents: [Text],
  spellings: [Text],
  path: [Step],
  step: Step,
) {
  require is_index_of(given, listed, ancestors), is_step(step)
  require are_spellings(parents, given, path), are_extended(spellings, parents, step)

  spec next = path + [step]
  claim are_spellings(spellings, given, next)
  claim (any spelling in spellings { listed.has(spelling) }) == any name in given {
    path_of(name).size == next.size and agree(path_of(name), next)
  }

  claim (any spelling in spellings { ancestors.has(spelling) }) == any name in given {
    path_of(name).size > next.size and agree(path_of(name), next)
  }

  prove every name in given {
    every size in 0..=path_of(name).size {
      has_name(spellings, spelled(path_of(name)[..size]))
        == (size == next.size and agree(path_of(name), next))
    }
  } by {
    picks_out_next(parents, spellings, path_of(name), path, step, size)
  }

  // This step keeps the search short.
  prove every name in given {
    if path_of(name).size > next.size and agree(path_of(name), next) {
      has_name(spellings, spelled(path_of(name)[..next.size]))
        and is_in(ancestors, spelled(path_of(name)[..next.size]))
    }
  }

  prove every name in given {
    has_name(spellings, name) == (path_of(name).size == next.size and agree(path_of(name), next))
  } by {
    prove path_of(name)[..path_of(name).size] == path_of(name)
  }
}

proof fn keeps_spellings(
  given: [Text],
  listed: Set<Text>,
  ancestors: Set<Text>,
  all: [Text],
  kept: [Text],
  path: [Step],
) {
  require is_index_of(given, listed, ancestors), are_spellings(all, given, path)
  require every spelling in all { not listed.has(spelling) }
  require kept == all.filter(spelling => ancestors.has(spelling))
  claim are_spellings(kept, given, path)

  prove every name in given {
    every size in 0..=path_of(name).size {
      has_name(kept, spelled(path_of(name)[..size]))
        == has_name(all, spelled(path_of(name)[..size]))
    }
  }
}

spec fn is_label(step: Step) -> Bool { step is :row(label) and label.size > 0 }

spec fn has_labeled_lists(lists: Set<Text>, listed: [Step]) -> Bool {
  every size, step in listed { not is_label(step) or is_in(lists, spelled(listed[..size])) }
}

// `spellings` has the start of each given name that goes on past the path.
spec fn has_spellings(spellings: [Text], given: [Text], path: [Step]) -> Bool {
  every name in given {
    listed = path_of(name)
    listed.size <= path.size
      or not agree(listed, path)
      or has_name(spellings, spelled(listed[..path.size]))
  }
}

proof fn has_next_spellings(
  given: [Text],
  listed: Set<Text>,
  ancestors: Set<Text>,
  parents: [Text],
  all: [Text],
  kept: [Text],
  path: [Step],
  step: Step,
) {
  require is_index_of(given, listed, ancestors), has_spellings(parents, given, path)
  require are_extended(all, parents, step), kept == all.filter(spelling => ancestors.has(spelling))
  claim has_spellings(kept, given, path + [step])

  prove every name in given {
    if path_of(name).size > path.size + 1 and agree(path_of(name), path + [step]) {
      has_name(kept, spelled(path_of(name)[..path.size + 1]))
    }
  } by {
    steps = path_of(name)
    if steps.size > path.size + 1 and agree(steps, path + [step]) {
      prove has_name(all, spelled(steps[..path.size + 1]))
    }
  }
}
