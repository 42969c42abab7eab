// The note of which controls a page showed.

part lemmas/notes

import ./names { Step, extended, is_path, is_step, path_of, spelled }
import ./schemas { Schema }

// A name in `only` stands for all that's inside it, so `home` covers `home.city`, and `items[7]`
// covers that row. `items[].qty` is a control in every row, including those that a script adds.
//
// A row that's named by its label, as in `items[7]` or `items[7].qty`, counts as sent even if it
// sends no pair. So don't give the label of a row that a script may remove.
pub type Controls = all | only(List<Text>)

// Whether the note has the name of what's at this path, or of something around it.
internal spec fn Controls.shows(self, path: [Step]) -> Bool {
  :only(listed) = self else return true
  any name in listed {
    path_of(name).size <= path.size and agree(path_of(name), path)
  }
}

// The same, or the name of something inside it.
internal spec fn Controls.shows_part_of(self, path: [Step]) -> Bool {
  :only(listed) = self else return true
  any name in listed { agree(path_of(name), path) }
}

// Whether a name in the note goes through the list at this path, and then has this very label.
internal spec fn Controls.names_row(self, list: [Step], label: [u8]) -> Bool {
  :only(listed) = self else return false
  any name in listed { gives_label(path_of(name), list, label) }
}

// Whether that holds of any label.
internal spec fn Controls.names_a_row_of(self, list: [Step]) -> Bool {
  any label: Text { @names_row(list, label) }
}

internal spec fn gives_label(listed: [Step], list: [Step], label: [u8]) -> Bool {
  list.size < listed.size
    and listed[list.size] is :row(found)
    and found == label
    and label.size > 0
    and agree(listed, list)
}

// Whether the two take the same steps until one of them ends. In a note, `[]` is any row.
internal spec fn agree(listed: [Step], path: [Step]) -> Bool {
  every at in 0..min(listed.size, path.size) { matches(listed[at], path[at]) }
}

spec fn matches(listed: Step, step: Step) -> Bool {
  listed == step or (listed is :row("") and step is :row(_))
}

// Whether the schema has each name in the note.
internal spec fn Controls.fits(self, schema: Schema) -> Bool {
  :only(listed) = self else return true
  every name in listed {
    path_of(name).size > 0 and schema.kind_at(path_of(name)) is not none
  }
}

// The caller used a name that the schema or the record doesn't have.
pub data UnknownName { name: Text }

pub UnknownName is Shown {
  fn text(self) -> Text { "nothing in the form is named '{@name}'" }
}

// `listed` has the note's names, and `ancestors` has those of what they're inside.
internal type Note {
  is_all: Bool,
  listed: Set<Text> = Set(),
  ancestors: Set<Text> = Set(),
  internal readonly shown: ProofOnly<Controls>,
}
  claim @is_all == (@shown is :all)
  claim if @is_all { @listed.is_empty() }
  claim if @shown is :only(given) { is_index_of(given, @listed, @ancestors) }

// How much of the form, or of something in it, was shown. `part` has each name by which the note
// knows it, such as `items[7]` and `items[]`, and is `nothing` if there are none.
internal type Cover = whole | part(List<Text>) | nothing

// A misspelled name fails, since the control that was meant would be ignored without a word.
internal fn Note.new(schema: Schema, shown: Controls) -> Note fails UnknownName {
  claim succeeds == shown.fits(schema)
  claim if succeeds { result.shown == shown }

  :only(given) = shown else return Note { is_all: true, shown: proof_only(shown) }

  var listed = Set<Text>(), ancestors = Set<Text>()
  for at, name in given {
    invariant is_index_of(given[..at], listed, ancestors)

    steps = names.parse(name) else fail UnknownName { name }
    if schema.target(steps) is none { fail UnknownName { name } }

    add_ancestors(edit ancestors, steps)
    listed.add(name)
  }

  Note { is_all: false, listed, ancestors, shown: proof_only(shown) }
}

fn add_ancestors(edit ancestors: Set<Text>, steps: [Step]) {
  claim every name in old ancestors { ancestors.has(name) }
  claim every size in 0..steps.size { is_in(ancestors, spelled(steps[..size])) }
  claim every name in ancestors { (old ancestors).has(name) or is_ancestor(name, steps) }

  var ancestor = ""
  for at, step in steps {
    invariant ancestor == spelled(steps[..at])

    ancestors.add(ancestor)
    ancestor = names.of_step(ancestor, step)
  }
}

// The steps of each name in the note, once each.
internal fn Note.paths(self) -> List<List<Step>> {
  claim @shown.has_paths(result)

  @listed.filter_map(name => names.parse(name))
}

internal fn Note.of_form(self) -> Cover {
  claim result is not :nothing and @shown.is_cover(result, [])

  if @is_all { :whole } else { :part([""]) }
}

// How much was shown of what's one step further in than `path`.
internal fn Note.enter(self, outer: Cover, step: Step, path: ProofOnly<List<Step>>) -> Cover {
  proved require @shown.is_cover(outer, path) and is_step(step)
  claim @shown.is_cover(result, path + [step])

  :part(parents) = outer else return outer

  var spellings = one_step_in(parents, step)
  proof if @shown is :only(given) {
    narrows(given, @listed, @ancestors, parents, spellings, path, step)
  }

  if spellings.any(name => @listed.has(name)) { return :whole }

  spec all = spellings
  spellings.retain(name => @ancestors.has(name))
  proof if @shown is :only(given) {
    keeps_spellings(given, @listed, @ancestors, all, spellings, path + [step])
  }

  if spellings.is_empty() { :nothing } else { :part(spellings) }
}

internal fn Note.shows(self, steps: [Step]) -> Bool {
  proved require is_path(steps)
  claim result == @shown.shows(steps)

  @cover_at(steps) is :whole
}

// Whether any of what has this name was shown. Nothing was in a row that wasn't sent, which has
// none.
internal fn Note.shows_part_of(self, name: Str?) -> Bool {
  steps = names.parse(name else return false) else return false
  @cover_at(steps) is not :nothing
}

fn Note.cover_at(self, steps: [Step]) -> Cover {
  proved require is_path(steps)
  claim @shown.is_cover(result, steps)

  var cover = @of_form()
  for at, step in steps { cover = @enter(cover, step, proof_only(steps[..at])) }

  cover
}

// What the note calls each list in which it names a row by its label, such as `teams[].users`.
internal fn Note.labeled_lists(self) -> Set<Text> {
  claim @shown.are_labeled_lists(result)

  var lists = Set<Text>()
  paths = @paths()
  for at, steps in paths {
    invariant every done in paths[..at] { has_labeled_lists(lists, done) }

    add_labeled_lists(edit lists, steps)
  }

  lists
}

fn add_labeled_lists(edit lists: Set<Text>, steps: [Step]) {
  claim every name in old lists { lists.has(name) }
  claim has_labeled_lists(lists, steps)

  var name = ""
  for at, step in steps {
    invariant name == spelled(steps[..at])

    if step is :row(label) and not label.is_empty() { lists.add(name) }
    name = names.of_step(name, step)
  }
}

// Whether the note names any row of the list at a path by its label. A Cover can't say, since it
// ends where another name shows the whole.
internal fn Note.names_a_row_of(self, list: [Step], labeled_lists: Set<Text>) -> Bool {
  proved require is_path(list) and @shown.are_labeled_lists(labeled_lists)
  claim if @shown.names_a_row_of(list) { result }

  var spellings: List<Text> = [""]
  for at, step in list {
    spec parents = spellings
    spellings = one_step_in(spellings, step)
    spec all = spellings
    spellings.retain(name => @ancestors.has(name))
    proof if @shown is :only(given) {
      has_next_spellings(given, @listed, @ancestors, parents, all, spellings, list[..at], step)
    }
  }

  spellings.any(name => labeled_lists.has(name))
}

// A note may spell any row as `[]`.
fn one_step_in(parents: [Text], step: Step) -> List<Text> {
  claim are_extended(result, parents, step)

  var spellings = parents.map(parent => names.of_step(parent, step))
  if step is :row(_) { spellings += parents.map(parent => names.of_row(parent, "")) }
  spellings
}

internal spec fn Controls.has_paths(self, paths: [List<Step>]) -> Bool {
  :only(listed) = self else return paths.size == 0
  (every path in paths {
    any name in listed { path == path_of(name) }
  })
    and every name in listed {
      any path in paths { path == path_of(name) }
    }
}

// Whether a cover tells how much was shown at a path.
internal spec fn Controls.is_cover(self, cover: Cover, path: [Step]) -> Bool {
  match cover {
    :whole => @shows(path)
    :nothing => not @shows_part_of(path)
    :part(spellings) => self is :only(given)
      and not @shows(path)
      and (path.size == 0 or @shows_part_of(path))
      and are_spellings(spellings, given, path)
  }
}

// Whether the set has what the note calls each list in which it gives a label.
internal spec fn Controls.are_labeled_lists(self, lists: Set<Text>) -> Bool {
  :only(listed) = self else return true
  every name in listed { has_labeled_lists(lists, path_of(name)) }
}
