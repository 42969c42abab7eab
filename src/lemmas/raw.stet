// Why adding a note's labels one depth at a time finds just the rows that it names.

part of raw

// `labels` has the rows that were sent, those that are named above this depth, and those that the
// names in `done` give at it.
spec fn has_rows_to(
  labels: Map<Text, Set<Text>>,
  form: Form,
  depth: Int,
  done: [List<Step>],
) -> Bool {
  every list: Text {
    every label: Text {
      has_label(labels, list, label)
        == (form.sends_row(list, label)
          or (path_of(list).size < depth and form.names_row(path_of(list), label))
          or any steps in done { adds_row(form, steps, depth, list, label) })
    }
  }
}

spec fn adds_row(form: Form, steps: [Step], depth: Int, list: Str, label: Str) -> Bool {
  path = path_of(list)
  path.size == depth and form.has_rows(path) and gives_label(steps, path, label)
}

spec fn adds_rows_of(
  before: Map<Text, Set<Text>>,
  after: Map<Text, Set<Text>>,
  form: Form,
  depth: Int,
  steps: [Step],
) -> Bool {
  every list: Text {
    every label: Text {
      has_label(after, list, label)
        == (has_label(before, list, label) or adds_row(form, steps, depth, list, label))
    }
  }
}

// Each list above this depth has all of its rows.
spec fn has_outer_rows(labels: Map<Text, Set<Text>>, form: Form, depth: Int) -> Bool {
  every list: Text {
    every label: Text {
      path_of(list).size >= depth or has_label(labels, list, label) == has_row(form, list, label)
    }
  }
}

proof fn adds_one_name(
  before: Map<Text, Set<Text>>,
  after: Map<Text, Set<Text>>,
  form: Form,
  depth: Int,
  listed: [List<Step>],
  at: Int,
) {
  require 0 <= at < listed.size, has_rows_to(before, form, depth, listed[..at])
  require adds_rows_of(before, after, form, depth, listed[at])
  claim has_rows_to(after, form, depth, listed[..at + 1])
}

proof fn ends_a_depth(labels: Map<Text, Set<Text>>, form: Form, depth: Int, listed: [List<Step>]) {
  require form.shown.has_paths(listed), has_rows_to(labels, form, depth, listed)
  claim has_rows_to(labels, form, depth + 1, [])
}

// `found` has the name of each thing on the page that a note's steps stand for, and no others.
spec fn are_names_for(form: Form, found: [Text], steps: [Step]) -> Bool {
  (every name in found { stands_for(form, steps, name) }) and every name: Text {
    not is_under(form, steps, path_of(name))
      or has_name(found, spelled(path_of(name)[..steps.size]))
  }
}

spec fn stands_for(form: Form, steps: [Step], name: Str) -> Bool {
  path = path_of(name)
  spelled(path) == name and path.size == steps.size and is_under(form, steps, path)
}

spec fn is_under(form: Form, steps: [Step], path: [Step]) -> Bool {
  steps.size <= path.size and agree(steps, path) and form.has_rows(path)
}

// `inner` has the names that one step of a note leads to from `outers`.
spec fn are_inside(
  labels: Map<Text, Set<Text>>,
  inner: [Text],
  outers: [Text],
  step: Step,
) -> Bool {
  if step is :row("") {
    (every name in inner {
      any list in outers {
        any label: Text {
          has_label(labels, list, label) and name == extended(list, :row(label))
        }
      }
    })
      and every list in outers {
        every label: Text {
          not has_label(labels, list, label) or has_name(inner, extended(list, :row(label)))
        }
      }
  } else {
    (every name in inner {
      any outer in outers { name == extended(outer, step) }
    }) and every outer in outers { has_name(inner, extended(outer, step)) }
  }
}

proof fn goes_one_step_in(
  labels: Map<Text, Set<Text>>,
  form: Form,
  outers: [Text],
  inner: [Text],
  steps: [Step],
  step: Step,
) {
  require is_in_note(form, steps + [step]), has_outer_rows(labels, form, steps.size + 1)
  require are_names_for(form, outers, steps), are_inside(labels, inner, outers, step)
  require every name in inner { name.size <= Size.max_items() }
  claim are_names_for(form, inner, steps + [step])

  prove every name in inner { stands_for(form, steps + [step], name) } by {
    if step is :row("") {
      prove every list in outers {
        every label: Text {
          if has_label(labels, list, label) and name == extended(list, :row(label)) {
            stands_for(form, steps + [step], name)
          }
        }
      } by {
        if has_label(labels, list, label) and name == extended(list, :row(label)) {
          prove has_row(form, list, label)
          row_has_digits(form, list, label)
          stands_for_next(form, steps, step, list, :row(label), name)
        }
      }
    } else if outers.first_where(outer => name == extended(outer, step)) is some(outer) {
      prove if step is :row(label) { form.shown.names_row(path_of(outer), label) }
      stands_for_next(form, steps, step, outer, step, name)
    }
  }

  prove every name: Text {
    if is_under(form, steps + [step], path_of(name)) {
      has_name(inner, spelled(path_of(name)[..steps.size + 1]))
    }
  } by {
    if is_under(form, steps + [step], path_of(name)) {
      misses_no_name(labels, form, outers, inner, steps, step, name)
    }
  }
}

proof fn row_has_digits(form: Form, list: Str, label: Str) {
  require has_row(form, list, label)
  claim is_digits(label)
}

proof fn stands_for_next(
  form: Form,
  steps: [Step],
  step: Step,
  outer: Str,
  taken: Step,
  name: Str,
) {
  require is_path(steps + [step]), stands_for(form, steps, outer), names.is_step(taken)
  require taken == step or (step is :row("") and taken is :row(_))
  require if taken is :row(label) { has_row(form, outer, label) }
  require name == extended(outer, taken), name.size <= Size.max_items()
  claim stands_for(form, steps + [step], name)

  names.parses_back(name, path_of(outer) + [taken])
}

proof fn misses_no_name(
  labels: Map<Text, Set<Text>>,
  form: Form,
  outers: [Text],
  inner: [Text],
  steps: [Step],
  step: Step,
  name: Text,
) {
  require has_outer_rows(labels, form, steps.size + 1),
    is_under(form, steps + [step], path_of(name))
  require are_names_for(form, outers, steps), are_inside(labels, inner, outers, step)
  claim has_name(inner, spelled(path_of(name)[..steps.size + 1]))

  path = path_of(name)
  start = path[..steps.size]
  if outers.first_where(outer => outer == spelled(start)) is some(list)
      and path[steps.size] is :row(label) {
    names.parses_back(list, start)
  }
}

proof fn finds_each_list(form: Form, lists: [Text], steps: [Step], depth: Int) {
  require 0 < depth < steps.size, are_names_for(form, lists, steps[..depth])
  claim every list: Text {
    lists.has(list)
      == (path_of(list).size == depth
        and form.has_rows(path_of(list))
        and agree(steps, path_of(list)))
  }
}

// Whether a name in the note starts with these steps.
spec fn is_in_note(form: Form, steps: [Step]) -> Bool {
  form.shown is :only(listed) and any name in listed { steps.is_prefix_of(path_of(name)) }
}
