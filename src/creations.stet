// Makes what an edit created read as it would without a saved record. That's each new row, each
// newly picked case, and each group that wasn't saved.

import format { Layout }
import ./cases { Reading }
import ./formats { is_blank }
import ./layouts
import ./names
import ./nodes { Node, no_node }
import ./notes { Note }
import ./schemas { Field, kind_of }

// This only follows the cases that were picked. In its methods, only what was sent has a name.
data Creations { layout: read Layout, note: read Note, todays_types: Set<Int> }

// Something new was filled in where a saved object of an older version has a type that today's no
// longer uses. That object's `upgrade` would convert it along with the rest.
internal data WouldUpgrade { name: Text }

// What was saved where a part of the updated record is, and what would have read that.
data Before { node: read Node, readings: List<Reading> }

internal fn prepare(layout: Layout, note: Note, fields: [Field], edit record: Node, saved: Node)
    fails WouldUpgrade {
  readings: List<Reading> = [Reading { type: layout.root }]
  creations = Creations { layout, note, todays_types: layouts.todays_types(layout) }
  creations.record(readings, fields, edit record, Before { node: saved, readings }, "")
}

// `fields` are those of the form or the group, or of the list that this is a row of.
// allow(may-not-terminate): each call has a smaller part of the record, or of the schema.
fn Creations.record(
  self,
  readings: [Reading],
  fields: [Field],
  edit record: Node,
  before: Before,
  parent: Str?,
) fails WouldUpgrade {
  // A newly picked case may give another type to a group or a row that it shares with the old one.
  holder = cases.holder(@layout, readings, record)
  is_created =
    before.node is not :object(_) or holder != cases.holder(@layout, before.readings, before.node)
  if @layout.has_versions {
    if is_created { record.set_version(holder?.version else 1) }
    if parent is some(name)
        and fields.any(field => @would_upgrade(readings, field, record, before, name, is_created)) {
      fail WouldUpgrade { name }
    }
  }

  for field in fields {
    if field.kind is :group(_) and record.member(field.name) is none {
      @add_group(readings, field, edit record, parent)
    }
  }

  for field in record.containers() {
    inner = cases.of_picked_member(@layout, readings, :node(record), field)
    kind = kind_of(fields, field)
    name = if kind is none { none } else { names.of_field_in(parent, field) }
    if edit record is :object(members) and edit members.get(field) is some(node) {
      @value(inner, kind?.fields() else [], edit node, @before_member(before, field, inner), name)
    }
  }
}

fn Creations.value(
  self,
  readings: [Reading],
  fields: [Field],
  edit node: Node,
  before: Before,
  name: Str?,
) fails WouldUpgrade {
  // Nothing is new in what the form didn't reach, unless a newly picked case gives it another type.
  if not @note.shows_part_of(name) and readings == before.readings { return }

  if node is :object(_) { return @record(readings, fields, edit node, before, name) }
  :list(rows) = edit node else return
  for position, edit row in rows {
    if not row.node.has_parts() { continue }
    inner = readings.flat_map(reading => reading.of_row(@layout, position))
    @value(inner, fields, edit row.node, @before_row(before, row.saved_at), row.name_in(name))
  }
}

fn Creations.would_upgrade(
  self,
  outer: [Reading],
  field: Field,
  record: Node,
  before: Before,
  parent: Str,
  is_created: Bool,
) -> Bool {
  readings = cases.of_picked_member(@layout, outer, :updated(record, before.node), field.name)
  readings.any(reading => {
    (is_created or reading.is_new) and reading.owner is some(at) and not @todays_types.has(at)
  })
    and record.member(field.name) is some(node)
    and not node.texts().all(is_blank)
    and @note.shows_part_of(names.of_field(parent, field.name))
}

// A shown group that got no member stays out, unless the type needs it.
fn Creations.add_group(self, outer: [Reading], group: Field, edit record: Node, parent: Str?) {
  readings = cases.of_picked_member(@layout, outer, :node(record), group.name)
  is_needed = readings.size > 0 and readings.all(reading => reading.is_needed)
  if is_needed and @note.shows_part_of(names.of_field_in(parent, group.name)) {
    record.put(group.name, :object(Map()))
  }
}

// A saved member that the saved case lacks is taken to be of the type that reads it now.
fn Creations.before_member(self, outer: Before, field: Str, now: [Reading]) -> Before {
  readings = cases.of_picked_member(@layout, outer.readings, :node(outer.node), field)
  Before {
    node: outer.node.member(field) else no_node,
    readings: if readings.is_empty() { copy now } else { readings },
  }
}

fn Creations.before_row(self, list: Before, saved_at: Size?) -> Before {
  position = saved_at else return Before { node: no_node, readings: [] }
  Before {
    node: (list.node.items().get(position) else panic("the row was saved there")).node,
    readings: list.readings.flat_map(reading => reading.of_row(@layout, position)),
  }
}
