// Finds where a caller's type would give a default to a box that wasn't shown. The JSON leaves such
// a box out, so a field such as `Bool = false` would untick it without a word.

import format { Layout }
import ./names
import ./nodes { Node, no_node }
import ./notes { Note }
import ./readers { Reading, of_all_members }
import ./records { Member, Record }
import ./schemas { Field, Kind }

// The name of a box that wasn't shown and might be read as unticked, or of a group around one.
internal fn find_unticked(layout: Layout, fields: [Field], record: Record) -> Text? {
  find_in_record(
    layout,
    of_all_members(layout, Reading { type: layout.root }, :node(no_node)),
    fields,
    record,
  )
}

fn find_in_record(layout: Layout, members: [Reading], fields: [Field], record: Record) -> Text? {
  for at, member in record.members {
    if member.value is :blank | :bool(_) | :single(_) | :multiple(_) { continue }
    field = fields.get(at) else panic("a record has a member for each field")
    for reading in members {
      if not reading.reads(layout, member.field) { continue }
      if find_in_member(layout, reading, field.kind, member) is some(name) { return name }
    }
  }

  none
}

fn find_in_member(layout: Layout, reading: Reading, kind: Kind, member: Member) -> Text? {
  match member.value {
    :not_shown => if may_untick(layout, reading) and has_box(kind) { member.name } else { none }
    :group(record) =>
      find_in_record(layout, of_all_members(layout, reading, :node(no_node)), kind.fields(), record)
    :rows(rows) => {
      members = of_all_members(layout, reading, :node(no_node))
      for row in rows {
        if find_in_record(layout, members, kind.fields(), row) is some(name) { return name }
      }

      none
    }
    :blank | :bool(_) | :single(_) | :multiple(_) => none
  }
}

// The same search in an updated record, where only what's missing takes a default. That may be in a
// row that wasn't sent.
internal data Lacking { layout: read Layout, note: read Note }

internal fn Lacking.find_unticked(self, form: Kind, record: Node) -> Text? {
  @find_in_record(Reading { type: @layout.root }, form, record, "")
}

// `kind` is that of the form or the group, or of the list that this is a row of, and `parent` is
// what the form called it, if it was sent. The name that's returned starts from this record.
fn Lacking.find_in_record(self, outer: Reading, kind: Kind, record: Node, parent: Str?) -> Text? {
  members = of_all_members(@layout, outer, :node(record))
  for field in kind.fields() {
    if kind.is_removed_by(field) { continue }
    for reading in members {
      if not reading.reads(@layout, field.name) { continue }
      name = names.of_field_in(parent, field.name)
      if @find_in_member(reading, field, record.member(field.name), name) is some(found) {
        return found
      }
    }
  }

  none
}

fn Lacking.find_in_member(
  self,
  reading: Reading,
  field: Field,
  member: read Node?,
  name: Str?,
) -> Text? {
  kind = field.kind
  node = member else {
    if may_untick(@layout, reading) and @has_unshown_box(kind, name) { return field.name }
    if kind is not :group(_) or not @note.shows_part_of(name) { return none }
    return names.of_field(field.name, try @find_in_record(reading, kind, :null, name))
  }

  match kind {
    :control(_) => none
    :group(_) if node is :null => none
    :group(_) => names.of_field(field.name, try @find_in_record(reading, kind, node, name))
    :rows(_, _) => {
      for row in node.items() {
        found = @find_in_record(reading, kind, row.node, row.name_in(name)) else continue
        return names.of_field(names.of_row(field.name, row.label else ""), found)
      }

      none
    }
  }
}

fn Lacking.has_unshown_box(self, kind: Kind, name: Str?) -> Bool {
  :group(fields) = kind else return has_box(kind) and not @note.shows_part_of(name)
  fields.any(field => @has_unshown_box(field.kind, names.of_field_in(name, field.name)))
}

// A layout only tells a default that's a single value, so any but true is taken to untick.
fn may_untick(layout: Layout, reading: Reading) -> Bool {
  reading.field(layout) is some(member)
    and member.has_default
    and member.default is not some(:bool(true))
}

// A page may draw any multiple control as boxes. A list that wasn't shown has no rows to have any.
internal fn has_box(kind: Kind) -> Bool {
  match kind {
    :control(control) => control.input is :checkbox | :multiple(_)
    :group(fields) => fields.any(field => has_box(field.kind))
    :rows(_, _) => false
  }
}
