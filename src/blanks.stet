// What a caller's type gets for a field that an edit showed and that was left blank. The updated
// record keeps what was saved there, even if that's missing or null. The type gets what a form
// without a saved record would have given in two cases: if it can't do without the field, or if the
// field is in something new, where a default mustn't stand in for a blank.

import format { Layout }
import ./ages { Age }
import ./defaults { has_box }
import ./formats { is_blank }
import ./names
import ./nodes { Node }
import ./notes { Note }
import ./readers { Reading }
import ./schemas { Field, Kind }

internal data Blanks { layout: read Layout, note: read Note }

// What replaces a field's member, or none if the type gets what the record has. `readings` are
// those of the picked cases, and `parent` is what the form called the object, if it was sent.
internal fn Blanks.for_field(
  self,
  readings: [Reading],
  field: Field,
  member: read Node?,
  parent: Str?,
  age: Age,
) -> Node? {
  is_replaced = if member is some(node) {
    age is not :saved and @replaces_saved(readings, field.kind, node)
  } else {
    @fills_gap(readings, field, parent, age)
  }

  if not is_replaced or not @note.shows_part_of(names.of_field_in(parent, field.name)) {
    return none
  }

  blank(field.kind)
}

// Whether a field that the record lacks gets a blank. A group stays out even of something new,
// unless it's needed or its default could tick a box that was left unticked.
fn Blanks.fills_gap(self, readings: [Reading], field: Field, parent: Str?, age: Age) -> Bool {
  if age is not :saved and field.kind is not :group(_) { return true }
  readings.size > 0 and readings.all(reading => {
    reading.is_needed(@layout)
      or (age is not :saved and reading.has_default(@layout) and @has_shown_box(field, parent))
  })
}

// Whether a value that's in something new is read as a blank. A box has an answer of its own, and a
// blank secret keeps the saved one.
fn Blanks.replaces_saved(self, readings: [Reading], kind: Kind, node: Node) -> Bool {
  match kind {
    :control(control) if control.is_secret or control.input is :checkbox => false
    :control(_) => node.texts().all(is_blank)
    :rows(_, _) => node is :null
    :group(_) => node is :null and readings.size > 0 and readings.all(reading => {
      (reading.is_needed(@layout) or reading.has_default(@layout))
        and reading.type is not :optional(_)
    })
  }
}

fn Blanks.has_shown_box(self, field: Field, parent: Str?) -> Bool {
  name = names.of_field_in(parent, field.name)
  :group(fields) = field.kind else return has_box(field.kind) and @note.shows_part_of(name)
  fields.any(inner => @has_shown_box(inner, name))
}

const no_values = Node.list([])
const no_members = Node.object(Map())

// What a form without a saved record would have given. A shown box is never lacking.
internal fn blank(kind: Kind) -> read Node {
  match kind {
    :control(control) => if control.input is :multiple(_) { no_values } else { nodes.no_node }
    :group(_) => no_members
    :rows(_, _) => no_values
  }
}
