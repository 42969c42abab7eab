// The text that was submitted, sorted by control.

part lemmas/raw

import url
import ./controls { Input }
import ./formats { is_blank, read_tick }
import ./forms { Form, is_in_row, sent_for }
import ./names { Step, comes_before, extended, is_digits, is_path, path_of, spelled }
import ./notes { Note, agree, gives_label, has_name }
import ./schemas { Schema }

// What each control was sent, byte for byte, to show a form again. None of it is escaped.
pub type Raw {
  by_name: Map<Text, List<Text>>,
  by_list: Map<Text, List<Text>>,

  // The names that were submitted and not used, once each.
  pub readonly ignored: Set<Text>,
}

internal fn gather(schema: Schema, note: Note, pairs: [url.Param]) -> Raw {
  spec form = Form { schema, shown: note.shown, pairs }
  claim result.is_of(form)

  var by_name = Map<Text, List<Text>>(), labels = Map<Text, Set<Text>>(), ignored = Set<Text>()
  for at, pair in pairs {
    invariant every name: Text {
      (by_name.get(name) else []) == if form.uses(name) { sent_for(name, pairs[..at]) } else { [] }
    }

    invariant every list: Text {
      every label: Text {
        has_label(labels, list, label) == any sent in pairs[..at] {
          form.uses(sent.name) and is_in_row(path_of(sent.name), list, label)
        }
      }
    }

    if accepted_steps(schema, note, pair.name) is some(steps) {
      by_name.get_or_insert(pair.name, []).push(pair.value)
      add_labels(edit labels, steps)
    } else {
      ignored.add(pair.name)
    }
  }

  prove every list: Text {
    every label: Text {
      has_label(labels, list, label) == form.sends_row(list, label)
    }
  }

  add_named_rows(edit labels, note.paths(), proof_only(form))
  Raw { by_name, by_list: ordered(labels), ignored }
}

internal spec fn Raw.is_of(self, form: Form) -> Bool {
  @has_texts_of(form) and @has_labels_of(form) and every name: Text {
    @ignored.has(name) == (not form.uses(name) and form.pairs.any(pair => pair.name == name))
  }
}

// A control that was shown has exactly the texts that were sent for it, and no other name has any.
internal spec fn Raw.has_texts_of(self, form: Form) -> Bool {
  every name: Text {
    @texts(name) == if form.uses(name) { sent_for(name, form.pairs) } else { [] }
  }
}

// A list has the labels of just the rows that were sent or named, once each, in numeric order.
internal spec fn Raw.has_labels_of(self, form: Form) -> Bool {
  every list: Text {
    names.are_rising(@labels(list))
      and every label: Text { @labels(list).has(label) == has_row(form, list, label) }
  }
}

spec fn has_row(form: Form, list: Str, label: Str) -> Bool {
  form.sends_row(list, label) or form.names_row(path_of(list), label)
}

// A control that wasn't shown is refused too, or anyone could set a field that their page left out.
fn accepted_steps(schema: Schema, note: Note, name: Str) -> List<Step>? {
  claim (result is not none) == Form { schema, shown: note.shown, pairs: [] }.uses(name)
  claim if result is some(path) { path == path_of(name) }

  steps = try names.parse(name)
  has_every_label = not steps.any(step => step is :row(""))
  if has_every_label and schema.target(steps) == :control and note.shows(steps) {
    steps
  } else {
    none
  }
}

// Records each row that a control is inside, under the name of its list.
fn add_labels(edit labels: Map<Text, Set<Text>>, steps: [Step]) {
  claim every list: Text {
    every label: Text {
      has_label(labels, list, label)
        == (has_label(old labels, list, label) or is_in_row(steps, list, label))
    }
  }

  var name = ""
  for at, step in steps {
    invariant name == spelled(steps[..at])
    invariant every list: Text {
      every label: Text {
        has_label(labels, list, label)
          == (has_label(old labels, list, label) or any before in 0..at {
            steps[before] is :row(found) and found == label and spelled(steps[..before]) == list
          })
      }
    }

    if step is :row(label) { labels.get_or_insert(name, Set()).add(label) }
    name = names.of_step(name, step)
  }
}

// Records each row that the note names by its label. It works inward, since `teams[].users[9]` is
// also in the teams that other names add.
fn add_named_rows(edit labels: Map<Text, Set<Text>>, listed: [List<Step>], form: ProofOnly<Form>) {
  proved require form.shown.has_paths(listed) and has_rows_to(labels, form, 0, [])
  claim every list: Text {
    every label: Text { has_label(labels, list, label) == has_row(form, list, label) }
  }

  deepest = listed.map(steps => steps.size).max() else return
  for depth in 0..deepest {
    invariant has_rows_to(labels, form, depth, [])

    for at, steps in listed {
      invariant has_rows_to(labels, form, depth, listed[..at])

      spec before = labels
      add_named_row(edit labels, steps, depth, form)
      proof adds_one_name(before, labels, form, depth, listed, at)
    }

    proof ends_a_depth(labels, form, depth, listed)
  }
}

// If a name in the note has a label at this depth, adds that row to each list that it stands for.
fn add_named_row(
  edit labels: Map<Text, Set<Text>>,
  steps: [Step],
  depth: Size,
  form: ProofOnly<Form>,
) {
  proved require is_in_note(form, steps) and has_outer_rows(labels, form, depth)
  claim adds_rows_of(old labels, labels, form, depth, steps)

  if steps.get(depth) is some(:row(label)) and not label.is_empty() {
    lists = names_for(labels, steps[..depth], form)
    proof finds_each_list(form, lists, steps, depth)
    add_to_each(edit labels, lists, label)
  }
}

fn add_to_each(edit labels: Map<Text, Set<Text>>, lists: [Text], added: Str) {
  claim every list: Text {
    every label: Text {
      has_label(labels, list, label)
        == (has_label(old labels, list, label) or (lists.has(list) and label == added))
    }
  }

  for at, name in lists {
    invariant every list: Text {
      every label: Text {
        has_label(labels, list, label)
          == (has_label(old labels, list, label) or (lists[..at].has(list) and label == added))
      }
    }

    labels.get_or_insert(name, Set()).add(added)
  }
}

// The names in the form that a note's steps stand for, where `[]` is each row of its list.
fn names_for(labels: Map<Text, Set<Text>>, steps: [Step], form: ProofOnly<Form>) -> List<Text> {
  proved require is_in_note(form, steps) and has_outer_rows(labels, form, steps.size)
  claim are_names_for(form, result, steps)

  var found: List<Text> = [""]
  for at, step in steps {
    invariant are_names_for(form, found, steps[..at])

    inner = names_inside(labels, found, step)
    proof goes_one_step_in(labels, form, found, inner, steps[..at], step)
    found = inner
  }

  found
}

fn names_inside(labels: Map<Text, Set<Text>>, outers: [Text], step: Step) -> List<Text> {
  claim are_inside(labels, result, outers, step)

  if step is not :row("") { return outers.map(outer => names.of_step(outer, step)) }
  outers.flat_map(list => rows_of(labels, list))
}

fn rows_of(labels: Map<Text, Set<Text>>, list: Str) -> List<Text> {
  claim every row in result {
    any label: Text {
      has_label(labels, list, label) and row == extended(list, :row(label))
    }
  }

  claim every label: Text {
    if has_label(labels, list, label) { has_name(result, extended(list, :row(label))) }
  }

  found = labels.get(list) else return []
  found.keys().map(label => names.of_row(list, label))
}

spec fn has_label(labels: Map<Text, Set<Text>>, list: Str, label: Str) -> Bool {
  labels.get(list) is some(found) and found.has(label)
}

fn ordered(labels: Map<Text, Set<Text>>) -> Map<Text, List<Text>> {
  proved require every _, found in labels {
    every label in found { is_digits(label) }
  }

  claim every list: Text {
    names.are_rising(result.get(list) else []) and every label: Text {
      (result.get(list) else []).has(label) == has_label(labels, list, label)
    }
  }

  var by_list = Map<Text, List<Text>>()
  for list, found in labels { by_list[list] = names.in_order(found.keys()) }
  by_list
}

// These three build the raw text of a page that hasn't been submitted yet.
internal fn Raw.empty() -> Raw { Raw { by_name: Map(), by_list: Map(), ignored: Set() } }

internal fn Raw.set_texts(edit self, name: Str, take texts: List<Text>) { @by_name[name] = texts }

internal fn Raw.add_label(edit self, list: Str, label: Str) {
  @by_list.get_or_insert(list, []).push(label)
}

// The labels of the rows of a list, such as `items` or `items[7].parts`, that were submitted or
// that the note names by label. They're in numeric order, and include blank rows, so that the form
// comes back as it was.
pub fn Raw.labels(self, list: Str) -> [Text] { @by_list.get(list) else [] }

// All that was sent under a name, in order. An option was selected if this has it.
pub fn Raw.texts(self, name: Str) -> [Text] { @by_name.get(name) else [] }

// What to put back in an input: the text that its value is read from, or else any spaces that
// were typed.
pub fn Raw.text(self, name: Str) -> Str {
  claim if @texts(name).is_empty() { result == "" } else { @texts(name).has(result) }
  claim is_blank(result) == @texts(name).all(is_blank)

  texts = @texts(name)
  texts.first_where(text => not is_blank(text)) else texts.max_by(text => text.size) else ""
}

pub fn Raw.is_ticked(self, name: Str) -> Bool {
  // A box comes back as it would have been decoded.
  claim Input.checkbox.means(@texts(name), :bool(result))

  @texts(name).any(text => read_tick(text) == true)
}
