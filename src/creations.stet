// Makes what an edit created read as it would without a saved record. That's each new row, each
// newly picked case, and each group that wasn't saved.

import format { Layout }
import ./readers { Reading }
import ./defaults { has_box }
import ./fitting { blank }
import ./formats { is_blank }
import ./layouts
import ./names
import ./nodes { Node, no_node }
import ./notes { Note }
import ./schemas { Field, kind_of }

// This only follows the cases that were picked. In its methods, only what was sent has a name.
data Creations { layout: read Layout, note: read Note, todays_types: Set<Int> }

// Something new was filled in where a saved object of an older version has a type that today's no
// longer uses. That object's `upgrade` would convert it along with the rest.
internal data WouldUpgrade { name: Text }

// What was saved where a part of the updated record is, and what would have read that. `is_in_new`
// says that the part is inside something new, as even a saved one may be in a newly picked case.
data Before { node: read Node, readings: List<Reading>, is_in_new: Bool = false }

internal fn prepare(layout: Layout, note: Note, fields: [Field], edit record: Node, saved: Node)
    fails WouldUpgrade {
  readings: List<Reading> = readers.of_root(layout)
  creations = Creations { layout, note, todays_types: layouts.todays_types(layout) }
  creations.record(readings, fields, edit record, Before { node: saved, readings }, "")
}

// `fields` are those of the form or the group, or of the list that this is a row of.
// allow(may-not-terminate): each call has a smaller part of the record, or of the schema.
fn Creations.record(
  self,
  readings: [Reading],
  fields: [Field],
  edit record: Node,
  before: Before,
  parent: Str?,
) fails WouldUpgrade {
  // A newly picked case may give another type to a group or a row that it shares with the old one.
  holder = readers.holder(@layout, readings, :node(record))
  is_created = before.node is not :object(_)
    or holder != readers.holder(@layout, before.readings, :node(before.node))
  if @layout.has_versions and is_created { record.set_version(holder?.version else 1) }

  for field in fields {
    inner = readers.of_picked_member(@layout, readings, :node(record), field.name)
    is_new = is_created or @is_repicked(inner, record, before.node)
    node = record.member(field.name)
    if is_new
        and parent is some(name)
        and @would_upgrade(inner, node, names.of_field(name, field.name)) {
      fail WouldUpgrade { name }
    }

    if @blank_for(inner, field, node, parent, is_new or before.is_in_new) is some(left) {
      record.put(field.name, left)
    }
  }

  for field in record.containers() {
    inner = readers.of_picked_member(@layout, readings, :node(record), field)
    kind = kind_of(fields, field)
    name = if kind is none { none } else { names.of_field_in(parent, field) }
    saved =
      @before_member(before, field, inner, is_created or @is_repicked(inner, record, before.node))
    if edit record is :object(members) and edit members.get(field) is some(node) {
      @value(inner, kind?.fields() else [], edit node, saved, name)
    }
  }
}

fn Creations.value(
  self,
  readings: [Reading],
  fields: [Field],
  edit node: Node,
  before: Before,
  name: Str?,
) fails WouldUpgrade {
  // Nothing is new in what the form didn't reach, unless a newly picked case gives it another type.
  if not @note.shows_part_of(name) and readings == before.readings { return }

  if node is :object(_) { return @record(readings, fields, edit node, before, name) }
  :list(rows) = edit node else return
  for position, edit row in rows {
    if not row.node.has_parts() { continue }
    inner = readers.of_row(@layout, readings, position)
    @value(inner, fields, edit row.node, @before_row(before, row.saved_at), row.name_in(name))
  }
}

// Whether a member is there by a tag that picks another case than it did when it was saved.
fn Creations.is_repicked(self, member: [Reading], record: Node, saved: Node) -> Bool {
  member.any(
    reading => reading.variants.any(
      at => layouts.pick_differently(@layout, at, :node(record), :node(saved))
    )
  )
}

fn Creations.would_upgrade(self, readings: [Reading], member: read Node?, name: Str) -> Bool {
  readings.any(reading => reading.source is :field(at, _) and not @todays_types.has(at))
    and member is some(node)
    and not node.texts().all(is_blank)
    and @note.shows_part_of(name)
}

// What the type gets for a shown field that was left blank, if that isn't what the record has.
fn Creations.blank_for(
  self,
  readings: [Reading],
  field: Field,
  member: read Node?,
  parent: Str?,
  is_new: Bool,
) -> Node? {
  is_replaced = match field.kind {
    :control(control) if control.is_secret or control.input is :checkbox =>
      is_new and member is none
    :control(_) => is_new and (member else no_node).texts().all(is_blank)
    :rows(_, _) => is_new and (member else no_node) is :null
    :group(_) => readings.size > 0
      and readings.all(reading => @needs_group(reading, field, member, parent, is_new))
  }

  if is_replaced and @note.shows_part_of(names.of_field_in(parent, field.name)) {
    blank(field.kind)
  } else {
    none
  }
}

// A group that got no member stays out, unless the type can't do without it, or it's in something
// new and its default could tick a box that was left unticked.
fn Creations.needs_group(
  self,
  reading: Reading,
  group: Field,
  member: read Node?,
  parent: Str?,
  is_new: Bool,
) -> Bool {
  match member {
    none => reading.is_needed(@layout)
      or (is_new and reading.field(@layout)?.has_default == true and @has_shown_box(group, parent))
    some(:null) => is_new
      and (reading.is_needed(@layout) or reading.field(@layout)?.has_default == true)
      and reading.type is not :optional(_)
    some(_) => false
  }
}

fn Creations.has_shown_box(self, field: Field, parent: Str?) -> Bool {
  name = names.of_field_in(parent, field.name)
  :group(fields) = field.kind else return has_box(field.kind) and @note.shows_part_of(name)
  fields.any(inner => @has_shown_box(inner, name))
}

// A saved member that the saved case lacks is taken to be of the type that reads it now.
fn Creations.before_member(
  self,
  outer: Before,
  field: Str,
  now: [Reading],
  is_created: Bool,
) -> Before {
  readings = readers.of_picked_member(@layout, outer.readings, :node(outer.node), field)
  Before {
    node: outer.node.member(field) else no_node,
    readings: if readings.is_empty() { copy now } else { readings },
    is_in_new: outer.is_in_new or is_created,
  }
}

fn Creations.before_row(self, list: Before, saved_at: Size?) -> Before {
  position = saved_at else return Before { node: no_node, readings: [] }
  Before {
    node: (list.node.items().get(position) else panic("the row was saved there")).node,
    readings: readers.of_row(@layout, list.readings, position),
    is_in_new: list.is_in_new,
  }
}
