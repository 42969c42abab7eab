// Finds where a caller's type would give a default to a box that wasn't shown. The JSON leaves such
// a box out, so a field such as `Bool = false` would untick it without a word.

import format { Layout, Written }
import ./records { Member, Record }
import ./schemas { Field, Kind }

// A member that the type may read from an object. A Map's has no name, since it takes any.
data Slot { name: Text?, value: Written, may_untick: Bool = false }

// The name of a box that wasn't shown and might be read as unticked, or of a group around one.
internal fn find_unticked(layout: Layout, fields: [Field], record: Record) -> Text? {
  find_in_record(layout, slots_of(layout, layout.root), fields, record)
}

fn find_in_record(layout: Layout, slots: [Slot], fields: [Field], record: Record) -> Text? {
  for at, member in record.members {
    if member.value is :blank | :bool(_) | :single(_) | :multiple(_) { continue }
    field = fields.get(at) else panic("a record has a member for each field")
    for slot in slots {
      if slot.name is some(name) and name != member.field { continue }
      if find_in_member(layout, slot, field.kind, member) is some(name) { return name }
    }
  }

  none
}

fn find_in_member(layout: Layout, slot: Slot, kind: Kind, member: Member) -> Text? {
  match member.value {
    :not_shown => if slot.may_untick and has_box(kind) { member.name } else { none }
    :group(record) => find_in_record(layout, slots_of(layout, slot.value), kind.fields(), record)
    :rows(rows) => {
      slots = slots_of(layout, slot.value)
      for row in rows {
        if find_in_record(layout, slots, kind.fields(), row) is some(name) { return name }
      }

      none
    }
    :blank | :bool(_) | :single(_) | :multiple(_) => none
  }
}

// A page may draw any multiple control as boxes. A list that wasn't shown has no rows to have any.
fn has_box(kind: Kind) -> Bool {
  match kind {
    :control(control) => control.input is :checkbox | :multiple(_)
    :group(fields) => fields.any(field => has_box(field.kind))
    :rows(_, _) => false
  }
}

fn slots_of(layout: Layout, written: Written) -> List<Slot> {
  var slots = List<Slot>(), seen = Set<Int>()
  add_slots(layout, written, edit seen, edit slots)
  slots
}

// Looks through optionals, lists, wrappers and a variant's cases, for the members of an object.
// `seen` has the declared types that were opened, since one may contain itself.
// allow(may-not-terminate): each declared type is opened once, and any other has smaller parts.
fn add_slots(layout: Layout, written: Written, edit seen: Set<Int>, edit slots: List<Slot>) {
  match written {
    :map(_, value, _, _) => slots.push(Slot { name: none, value })
    :named(at) if seen.has(at) => {}
    :named(at) => {
      seen.add(at)
      match laid_at(layout, at) {
        :record(record) => {
          // A form has no version, so a saved type is read as its first one and then upgraded.
          if record.before is some(before) {
            return add_slots(layout, before, edit seen, edit slots)
          }

          for member in record.members {
            if member.role is :flat {
              add_slots(layout, member.value, edit seen, edit slots)
            } else {
              slots.push(slot_of(member))
            }
          }
        }
        :variant(variant)
          if variant.tag is none and not variant.is_untagged => for case in variant.cases {
            slots += case.values.map(value => Slot { name: case.name, value })
          }
        other => for inner in other.parts() { add_slots(layout, inner, edit seen, edit slots) }
      }
    }
    else => for inner in written.parts() { add_slots(layout, inner, edit seen, edit slots) }
  }
}

// A layout only tells a default that's a single value, so any but true is taken to untick.
fn slot_of(member: format.Member) -> Slot {
  may_untick = member.has_default and member.default is not some(:bool(true))
  Slot { name: member.name, value: member.value, may_untick }
}

fn laid_at(layout: Layout, at: Int) -> read format.Laid {
  (layout.types.get(at) else panic("a layout has each type that it names")).laid
}
