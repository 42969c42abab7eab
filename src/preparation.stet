// Prepares an updated record for a caller's type. This walks the picked cases and tells each part's
// age, and versions.stet and blanks.stet say what follows from that. They share the walk since each
// needs the other: an object's version decides which fields it needs, and a group that's put in as
// a blank is a new object.

import format { Layout }
import ./ages { Age, Before }
import ./blanks { Blanks }
import ./names
import ./nodes { Node }
import ./notes { Note }
import ./readers { Reading }
import ./schemas { Field, kind_of }
import ./versions { Versions }

// What the form called something new that an older object's `upgrade` would convert.
internal data WouldUpgrade { name: Text }

internal fn prepare(layout: Layout, note: Note, fields: [Field], edit record: Node, saved: Node)
    fails WouldUpgrade {
  walk = Walk { layout, note, versions: Versions.new(layout), blanks: Blanks { layout, note } }
  readings = readers.of_root(layout)
  walk.object(readings, fields, edit record, Before { node: saved, readings }, :saved, "")
}

// In these methods, only what's in the schema and was sent has a name.
data Walk { layout: read Layout, note: read Note, versions: Versions, blanks: Blanks }

// `fields` are those of the form or the group, or of the list that this is a row of.
// allow(may-not-terminate): each call has a smaller part of the record, or of the schema.
fn Walk.object(
  self,
  readings: [Reading],
  fields: [Field],
  edit object: Node,
  before: Before,
  outer: Age,
  name: Str?,
) fails WouldUpgrade {
  age = ages.of_object(@layout, readings, object, before, outer)
  if age is :new { @versions.make_todays(readings, edit object) }
  for field in fields { @field(readings, field, edit object, before, age, name) }

  for field in object.containers() {
    inner = readers.of_picked_member(@layout, readings, :node(object), field)
    inner_age = ages.of_member(@layout, inner, object, before, age)
    kind = kind_of(fields, field)
    inner_name = if kind is none { none } else { names.of_field_in(name, field) }
    if edit object is :object(members) and edit members.get(field) is some(node) {
      saved = before.member(@layout, field, inner)
      @value(inner, kind?.fields() else [], edit node, saved, inner_age, inner_name)
    }
  }
}

// Refuses a field that would be upgraded, or else gives it any blank. The rest of the arguments are
// its object's.
fn Walk.field(
  self,
  outer_readings: [Reading],
  field: Field,
  edit object: Node,
  before: Before,
  outer: Age,
  parent: Str?,
) fails WouldUpgrade {
  readings = readers.of_picked_member(@layout, outer_readings, :node(object), field.name)
  age = ages.of_member(@layout, readings, object, before, outer)
  member = object.member(field.name)
  if age is :new
      and @versions.would_upgrade(readings, member)
      and parent is some(name)
      and @note.shows_part_of(names.of_field(name, field.name)) {
    fail WouldUpgrade { name }
  }

  if @blanks.for_field(readings, field, member, parent, age) is some(blank) {
    object.put(field.name, blank)
  }
}

fn Walk.value(
  self,
  readings: [Reading],
  fields: [Field],
  edit node: Node,
  before: Before,
  age: Age,
  name: Str?,
) fails WouldUpgrade {
  // Nothing is new in what the form didn't reach, unless a newly picked case gives it another type.
  if not @note.shows_part_of(name) and readings == before.readings { return }

  if node is :object(_) {
    return @object(readings, fields, edit node, before, age, name)
  }

  :list(rows) = edit node else return
  for position, edit row in rows {
    if not row.node.has_parts() { continue }
    inner = readers.of_row(@layout, readings, position)
    @value(inner, fields, edit row.node, before.row(@layout, row.saved_at), age, row.name_in(name))
  }
}
