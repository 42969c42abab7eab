// What a submitted form means, in terms of the schema, the note and the pairs. It's only for
// claims.

import url
import ./names { Step, path_of, spelled }
import ./notes { Controls }
import ./schemas { Schema }

internal spec data Form { schema: Schema, shown: Controls, pairs: List<url.Param> }

// A pair is used if it names a control that the schema has and the page showed.
internal spec fn Form.uses(self, name: Str) -> Bool {
  names.parse(name) is some(path) and @has_shown_control(path)
}

internal spec fn Form.has_shown_control(self, path: [Step]) -> Bool {
  has_labels(path) and @schema.kind_at(path) is some(:control(_)) and @shown.shows(path)
}

// Only a note may write `items[]`.
internal spec fn has_labels(path: [Step]) -> Bool {
  every step in path { step is not :row("") }
}

internal spec fn sent_for(name: [u8], pairs: [url.Param]) -> [Text] {
  pairs.filter(pair => pair.name == name).map(pair => pair.value)
}

// Whether a pair that's used is in the row that has this label, of the list that has this name.
internal spec fn Form.has_row(self, list: [u8], label: [u8]) -> Bool {
  any pair in @pairs {
    @uses(pair.name) and is_in_row(path_of(pair.name), list, label)
  }
}

internal spec fn is_in_row(path: [Step], list: [u8], label: [u8]) -> Bool {
  any at in 0..path.size {
    path[at] is :row(found) and found == label and spelled(path[..at]) == list
  }
}
