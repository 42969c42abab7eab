// What a submitted form means, in terms of the schema, the note and the pairs. It's only for
// claims.

part lemmas/forms

import url
import ./names { Step, are_rising, comes_before, is_digits, is_path, is_word, path_of, spelled }
import ./notes { Controls, agree, gives_label }
import ./problems { Problem }
import ./records { Record, Value }
import ./schemas {
  Field, Kind, RowRules, Schema, follows_in_two_parts, is_valid, kind_in, step_into,
}

internal spec data Form { schema: Schema, shown: Controls, pairs: List<url.Param> }

// A pair is used if it names a control that the schema has and the page showed.
internal spec fn Form.uses(self, name: Str) -> Bool { @has_shown_control(path_of(name)) }

internal spec fn Form.has_shown_control(self, path: [Step]) -> Bool {
  has_labels(path) and @schema.kind_at(path) is some(:control(_)) and @shown.shows(path)
}

// Only a note may write `items[]`.
internal spec fn has_labels(path: [Step]) -> Bool {
  every step in path { step is not :row("") }
}

internal spec fn sent_for(name: [u8], pairs: [url.Param]) -> [Text] {
  pairs.filter(pair => pair.name == name).map(pair => pair.value)
}

// Whether a pair that's used is in the row that has this label, of the list that has this name.
internal spec fn Form.sends_row(self, list: [u8], label: [u8]) -> Bool {
  any pair in @pairs {
    @uses(pair.name) and is_in_row(path_of(pair.name), list, label)
  }
}

// Whether each row along a path was sent, or is named in the note by its label.
internal spec fn Form.has_rows(self, path: [Step]) -> Bool {
  every at, step in path {
    if step is :row(label) {
      @sends_row(spelled(path[..at]), label) or @shown.names_row(path[..at], label)
    } else {
      true
    }
  }
}

// Whether the note names a row by its label, in a list that's on the page.
internal spec fn Form.names_row(self, list: [Step], label: [u8]) -> Bool {
  @shown.names_row(list, label) and @has_rows(list)
}

internal spec fn is_in_row(path: [Step], list: [u8], label: [u8]) -> Bool {
  any at in 0..path.size {
    path[at] is :row(found) and found == label and spelled(path[..at]) == list
  }
}

// The labels of the rows that were sent or named for the list at this path, in numeric order.
internal spec fn Form.labels(self, list: [Step]) -> [Text] {
  rising(@sent_labels(list) + @named_labels(list))
}

spec fn Form.sent_labels(self, list: [Step]) -> [Text] {
  @pairs
    .filter(pair => @uses(pair.name))
    .flat_map(pair => labels_in(path_of(pair.name), spelled(list)))
}

spec fn Form.named_labels(self, list: [Step]) -> [Text] {
  :only(listed) = @shown else return []
  if @has_rows(list) { listed.flat_map(name => label_after(path_of(name), list)) } else { [] }
}

spec fn label_after(listed: [Step], list: [Step]) -> [Text] {
  if listed.get(list.size) is some(:row(label)) and gives_label(listed, list, label) {
    [label]
  } else {
    []
  }
}

spec fn labels_in(path: [Step], list: [u8]) -> [Text] {
  last = path.last() else return []
  start = path[..path.size - 1]
  if last is :row(label) and spelled(start) == list {
    labels_in(start, list) + [label]
  } else {
    labels_in(start, list)
  }
}

spec fn rising(labels: [Text]) -> [Text] {
  last = labels.last() else return []
  others = rising(labels[..labels.size - 1])
  others.filter(other => comes_before(other, last))
    + [last]
    + others.filter(other => comes_before(last, other))
}

internal spec fn Form.texts(self, path: [Step]) -> [Text] { sent_for(spelled(path), @pairs) }

// Whether any control that was shown in a row or a group, at any depth, was changed.
internal spec fn Form.is_touched(self, fields: [Field], path: [Step]) -> Bool {
  any field in fields { @is_changed(field.kind, path + [:field(field.name)]) }
}

internal spec fn Form.is_changed(self, kind: Kind, path: [Step]) -> Bool {
  @shown.shows_part_of(path) and match kind {
    :control(control) => control.is_changed(@texts(path))
    :group(fields) => @is_touched(fields, path)
    :rows(fields, _) => any label in @labels(path) { @is_touched(fields, path + [:row(label)]) }
  }
}

internal spec fn Form.kept_labels(self, fields: [Field], list: [Step]) -> [Text] {
  @labels(list).filter(label => @is_touched(fields, list + [:row(label)]))
}

// Whether this is the record that the form gives for the fields at a path. That leaves open only
// the value of a control that has a problem.
internal spec fn Form.gives_record(self, fields: [Field], path: [Step], record: Record) -> Bool {
  record.name == spelled(path)
    and record.members.size == fields.size
    and every at, field in fields {
      (member, inner) = (record.members[at], path + [:field(field.name)])
      member.field == field.name
        and member.name == spelled(inner)
        and @gives_value(field.kind, inner, member.value)
    }
}

internal spec fn Form.gives_value(self, kind: Kind, path: [Step], value: Value) -> Bool {
  if not @shown.shows_part_of(path) { return value is :not_shown }
  match kind {
    :control(control) => if control.accepts(@texts(path)) {
      control.input.means(@texts(path), value)
    } else {
      value is :blank
    }
    :group(fields) => value is :group(record) and @gives_record(fields, path, record)
    :rows(fields, _) => value is :rows(rows)
      and rows.size == @kept_labels(fields, path).size
      and every at, label in @kept_labels(fields, path) {
        @gives_record(fields, path + [:row(label)], rows[at])
      }
  }
}

// The names of the controls and lists that have a problem, in the schema's order.
internal spec fn Form.faults(self, fields: [Field], path: [Step]) -> [[u8]] {
  fields.flat_map(field => @faults_of(field.kind, path + [:field(field.name)]))
}

internal spec fn Form.faults_of(self, kind: Kind, path: [Step]) -> [[u8]] {
  if not @shown.shows_part_of(path) { return [] }
  match kind {
    :control(control) => if control.accepts(@texts(path)) { [] } else { [spelled(path)] }
    :group(fields) => @faults(fields, path)
    :rows(fields, rules) => if rules.is_required and @kept_labels(fields, path).size == 0 {
      [spelled(path)]
    } else {
      @faults_in_rows(fields, path, @kept_labels(fields, path))
    }
  }
}

internal spec fn Form.faults_in_rows(
  self,
  fields: [Field],
  list: [Step],
  labels: [Text],
) -> [[u8]] {
  last = labels.last() else return []
  @faults_in_rows(fields, list, labels[..labels.size - 1]) + @faults(fields, list + [:row(last)])
}

internal spec fn names_of(problems: [Problem]) -> [[u8]] {
  problems.map(problem => problem.name.bytes)
}
