// The text that was submitted, sorted by control.

import url
import ./formats { read_tick }
import ./names
import ./notes { Note }
import ./schemas { Schema }

// What each control was sent, byte for byte, to show a form again. None of it is escaped.
pub type Raw {
  by_name: Map<Text, List<Text>> = Map(),

  // The names that were submitted and not used, once each.
  pub readonly ignored: Set<Text> = Set(),
}

internal fn gather(schema: Schema, note: Note, pairs: [url.Param]) -> Raw {
  var raw = Raw {}
  for pair in pairs {
    if is_accepted(schema, note, pair.name) {
      raw.by_name.get_or_insert(pair.name, []).push(pair.value)
    } else {
      raw.ignored.add(pair.name)
    }
  }

  raw
}

// A control that wasn't shown is refused too, or anyone could set a field that their page left out.
fn is_accepted(schema: Schema, note: Note, name: Str) -> Bool {
  names.parse(name) is some(steps) and schema.target(steps) == :control and note.shows(steps)
}

// All that was sent under a name, in order. An option was selected if this has it.
pub fn Raw.texts(self, name: Str) -> [Text] { @by_name.get(name) else [] }

// What to put back in an input: the first text that isn't empty, if there is one.
pub fn Raw.text(self, name: Str) -> Str {
  @texts(name).first_where(text => not text.is_empty()) else ""
}

pub fn Raw.is_ticked(self, name: Str) -> Bool { @texts(name).any(text => read_tick(text) == true) }
