// Finds where a caller's type would give a default to a box that wasn't shown. The JSON leaves such
// a box out, so a field such as `Bool = false` would untick it without a word.

import format { Layout }
import ./layouts { Slot, slots_of }
import ./names
import ./nodes { Node, no_node }
import ./notes { Note }
import ./records { Member, Record }
import ./schemas { Field, Kind }

// The name of a box that wasn't shown and might be read as unticked, or of a group around one.
internal fn find_unticked(layout: Layout, fields: [Field], record: Record) -> Text? {
  find_in_record(layout, slots_of(layout, layout.root), fields, record)
}

fn find_in_record(layout: Layout, slots: [Slot], fields: [Field], record: Record) -> Text? {
  for at, member in record.members {
    if member.value is :blank | :bool(_) | :single(_) | :multiple(_) { continue }
    field = fields.get(at) else panic("a record has a member for each field")
    for slot in slots {
      if not slot.reads(member.field) { continue }
      if find_in_member(layout, slot, field.kind, member) is some(name) { return name }
    }
  }

  none
}

fn find_in_member(layout: Layout, slot: Slot, kind: Kind, member: Member) -> Text? {
  match member.value {
    :not_shown => if slot.may_untick and has_box(kind) { member.name } else { none }
    :group(record) => find_in_record(layout, slots_of(layout, slot.value), kind.fields(), record)
    :rows(rows) => {
      slots = slots_of(layout, slot.value)
      for row in rows {
        if find_in_record(layout, slots, kind.fields(), row) is some(name) { return name }
      }

      none
    }
    :blank | :bool(_) | :single(_) | :multiple(_) => none
  }
}

// The same search in an updated record, where only what's missing takes a default. That may be in a
// row that wasn't sent.
internal data Lacking { layout: read Layout, note: read Note }

internal fn Lacking.find_unticked(self, form: Kind, record: Node) -> Text? {
  @find_in_record(Slot { name: none, value: @layout.root, is_stated: true }, form, record, "")
}

// `kind` is that of the form or the group, or of the list that this is a row of, and `parent` is
// what the form called it, if it was sent. The name that's returned starts from this record.
fn Lacking.find_in_record(self, outer: Slot, kind: Kind, record: Node, parent: Str?) -> Text? {
  slots = slots_of(@layout, outer.value, if outer.is_stated { record } else { no_node })
  for field in kind.fields() {
    if kind.is_removed_by(field) { continue }
    for slot in slots {
      if not slot.reads(field.name) { continue }
      name = names.of_field_in(parent, field.name)
      if @find_in_member(slot, field, record.member(field.name), name) is some(found) {
        return found
      }
    }
  }

  none
}

fn Lacking.find_in_member(self, slot: Slot, field: Field, member: read Node?, name: Str?) -> Text? {
  kind = field.kind
  node = member else {
    if slot.may_untick and @has_unshown_box(kind, name) { return field.name }
    if kind is not :group(_) or not @note.shows_part_of(name) { return none }
    return names.of_field(field.name, try @find_in_record(slot, kind, :null, name))
  }

  match kind {
    :control(_) => none
    :group(_) if node is :null => none
    :group(_) => names.of_field(field.name, try @find_in_record(slot, kind, node, name))
    :rows(_, _) => {
      for row in node.items() {
        found = @find_in_record(slot, kind, row.node, row.name_in(name)) else continue
        return names.of_field(names.of_row(field.name, row.label else ""), found)
      }

      none
    }
  }
}

fn Lacking.has_unshown_box(self, kind: Kind, name: Str?) -> Bool {
  :group(fields) = kind else return has_box(kind) and not @note.shows_part_of(name)
  fields.any(field => @has_unshown_box(field.kind, names.of_field_in(name, field.name)))
}

// A page may draw any multiple control as boxes. A list that wasn't shown has no rows to have any.
internal fn has_box(kind: Kind) -> Bool {
  match kind {
    :control(control) => control.input is :checkbox | :multiple(_)
    :group(fields) => fields.any(field => has_box(field.kind))
    :rows(_, _) => false
  }
}
