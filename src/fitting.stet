// Fits an updated record to a caller's type, by leaving out what only an unpicked case has.

import format { Layout }
import ./parts { Part }
import ./readers { Reading }
import ./blanks { blank }
import ./controls
import ./leftovers { Leftovers, is_left_over }
import ./names
import ./nodes { Item, Members, Node }
import ./notes { Note }
import ./raw { Raw }
import ./schemas { Field, Kind, kind_of }

// What's outside the schema has no fields in it.
const outside = Kind.group([])

// In these methods, only what's in the schema and in rows that were sent has a name.
internal data Fitting { layout: read Layout, note: read Note, raw: read Raw }

// `kind` is that of the form or the group, or of the list that this is a row of. The schema's
// fields come last and in its order, which is how their problems are looked for.
// allow(may-not-terminate): each call has a smaller part of the record, or of the schema.
internal fn Fitting.record(
  self,
  readings: [Reading],
  kind: Kind,
  record: Node,
  parent: Str?,
  edit found: Leftovers,
) -> Node {
  var fitted = Members()
  if record is :object(members) {
    for field, node in members {
      if kind_of(kind.fields(), field) is not none { continue }
      inner = readers.of_member(@layout, readings, Part.of(record), field, node.has_parts())

      // A case that keeps unknown names has every field, but the version isn't a field.
      if field == nodes.version_member or not is_left_over(inner) {
        fitted[field] = @value(inner, outside, node, none, edit found)
      }
    }
  }

  for field in kind.fields() {
    if kind.is_removed_by(field) { continue }
    if @field(readings, field, record, parent, edit found) is some(node) {
      fitted[field.name] = node
    }
  }

  :object(fitted)
}

// What the type gets for one of the schema's fields, if it gets anything.
fn Fitting.field(
  self,
  outer: [Reading],
  field: Field,
  record: Node,
  parent: Str?,
  edit found: Leftovers,
) -> Node? {
  name = names.of_field_in(parent, field.name)
  readings =
    readers.of_member(@layout, outer, Part.of(record), field.name, field.kind is not :control(_))

  // A shown field that the picked cases lack is judged whether or not the record has it.
  node = record.member(field.name) else {
    if readings.any(reading => reading.is_picked) or not @note.shows_part_of(name) { return none }
    blank(field.kind)
  }

  if readings.is_empty()
      and is_left_over(outer)
      and found.unknown is none
      and @note.shows_part_of(name) {
    found.unknown = name
  }

  if is_left_over(readings)
      and found.first_filled is none
      and name is some(sent)
      and @is_filled(field.kind, node, sent) {
    found.first_filled = name
  }

  fitted = @value(readings, field.kind, node, name, edit found)
  if is_left_over(readings) { none } else { fitted }
}

fn Fitting.value(
  self,
  readings: [Reading],
  kind: Kind,
  node: Node,
  name: Str?,
  edit found: Leftovers,
) -> Node {
  match node {
    :object(_) => @record(readings, kind, node, name, edit found)
    :list(items) => {
      var fitted = List<Item>()
      for position, item in items {
        inner = readers.of_row(@layout, readings, position)
        row = @value(inner, kind, item.node, item.name_in(name), edit found)
        fitted.push(Item { node: row, label: item.label })
      }

      :list(fitted)
    }
    :null | :bool(_) | :number(_) | :string(_) | :unparsed(_) => node
  }
}

// Only what was sent counts, and there are no texts for a control that wasn't shown.
fn Fitting.is_filled(self, kind: Kind, node: Node, name: Str) -> Bool {
  match kind {
    :control(control) => {
      value = control.input.read(@raw.texts(name)) catch _ { panic("the form has no problem") }
      not controls.is_empty(value) and control.is_touched(@raw.texts(name))
    }
    :rows(_, _) => node.items().any(item => item.label is not none)
    :group(_) => false  // What's inside it is judged in its turn.
  }
}
