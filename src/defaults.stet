// Finds where a caller's type would give a default to a box that wasn't shown. The JSON leaves such
// a box out, so a field such as `Bool = false` would untick it without a word.

import format { Layout }
import ./layouts { Slot, slots_of }
import ./records { Member, Record }
import ./schemas { Field, Kind }

// The name of a box that wasn't shown and might be read as unticked, or of a group around one.
internal fn find_unticked(layout: Layout, fields: [Field], record: Record) -> Text? {
  find_in_record(layout, slots_of(layout, layout.root), fields, record)
}

fn find_in_record(layout: Layout, slots: [Slot], fields: [Field], record: Record) -> Text? {
  for at, member in record.members {
    if member.value is :blank | :bool(_) | :single(_) | :multiple(_) { continue }
    field = fields.get(at) else panic("a record has a member for each field")
    for slot in slots {
      if not slot.reads(member.field) { continue }
      if find_in_member(layout, slot, field.kind, member) is some(name) { return name }
    }
  }

  none
}

fn find_in_member(layout: Layout, slot: Slot, kind: Kind, member: Member) -> Text? {
  match member.value {
    :not_shown => if slot.may_untick and has_box(kind) { member.name } else { none }
    :group(record) => find_in_record(layout, slots_of(layout, slot.value), kind.fields(), record)
    :rows(rows) => {
      slots = slots_of(layout, slot.value)
      for row in rows {
        if find_in_record(layout, slots, kind.fields(), row) is some(name) { return name }
      }

      none
    }
    :blank | :bool(_) | :single(_) | :multiple(_) => none
  }
}

// A page may draw any multiple control as boxes. A list that wasn't shown has no rows to have any.
fn has_box(kind: Kind) -> Bool {
  match kind {
    :control(control) => control.input is :checkbox | :multiple(_)
    :group(fields) => fields.any(field => has_box(field.kind))
    :rows(_, _) => false
  }
}
