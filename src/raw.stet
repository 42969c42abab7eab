// The text that was submitted, sorted by control.

import url
import ./formats { is_blank, read_tick }
import ./names
import ./notes { Note }
import ./schemas { Schema }

// What each control was sent, byte for byte, to show a form again. None of it is escaped.
pub type Raw {
  by_name: Map<Text, List<Text>>,
  by_list: Map<Text, List<Text>>,

  // The names that were submitted and not used, once each.
  pub readonly ignored: Set<Text>,
}

internal fn gather(schema: Schema, note: Note, pairs: [url.Param]) -> Raw {
  // A control has exactly the texts that were sent for it, and no other name has any.
  claim every name: Text {
    if accepted_steps(schema, note, name) returns steps {
      result.texts(name) == if steps is none { [] } else { sent_for(name, pairs) }
    }
  }

  var by_name = Map<Text, List<Text>>(), labels = Map<Text, Set<Text>>(), ignored = Set<Text>()
  for pair in pairs {
    if accepted_steps(schema, note, pair.name) is some(steps) {
      by_name.get_or_insert(pair.name, []).push(pair.value)
      add_labels(edit labels, steps)
    } else {
      ignored.add(pair.name)
    }
  }

  var by_list = Map<Text, List<Text>>()
  for list, found in labels { by_list[list] = names.in_order(found.keys()) }
  Raw { by_name, by_list, ignored }
}

spec fn sent_for(name: Str, pairs: [url.Param]) -> [Text] {
  pairs.filter(pair => pair.name == name).map(pair => pair.value)
}

// A control that wasn't shown is refused too, or anyone could set a field that their page left out.
fn accepted_steps(schema: Schema, note: Note, name: Str) -> List<names.Step>? {
  steps = try names.parse(name)
  has_every_label = not steps.any(step => step is :row(""))
  if has_every_label and schema.target(steps) == :control and note.shows(steps) {
    steps
  } else {
    none
  }
}

// Records each row that a control is inside, under the name of its list.
fn add_labels(edit labels: Map<Text, Set<Text>>, steps: [names.Step]) {
  var name = ""
  for step in steps {
    if step is :row(label) { labels.get_or_insert(name, Set()).add(label) }
    name = names.of_step(name, step)
  }
}

// The labels of the rows that were submitted for a list, such as `items` or `items[7].parts`, in
// numeric order. Blank rows are included, so that the form comes back as it was.
pub fn Raw.labels(self, list: Str) -> [Text] { @by_list.get(list) else [] }

// All that was sent under a name, in order. An option was selected if this has it.
pub fn Raw.texts(self, name: Str) -> [Text] { @by_name.get(name) else [] }

// What to put back in an input: the text that its value is read from, or else any spaces that
// were typed.
pub fn Raw.text(self, name: Str) -> Str {
  texts = @texts(name)
  texts.first_where(text => not is_blank(text)) else texts.max_by(text => text.size) else ""
}

pub fn Raw.is_ticked(self, name: Str) -> Bool { @texts(name).any(text => read_tick(text) == true) }
