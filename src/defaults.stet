// Finds where a caller's type would give a default to a box that wasn't shown. The JSON leaves such
// a box out, so a field such as `Bool = false` would untick it without a word.

import format { Layout, Written }
import ./records { Record, Value }

// A member that the type may read from an object. A Map's has no name, since it takes any.
data Slot { name: Text?, value: Written, may_untick: Bool = false }

// The name of a box that wasn't shown and might be read as false, or of a group around one.
internal fn find_unticked(layout: Layout, record: Record) -> Text? {
  find_in_record(layout, slots_of(layout, layout.root), record)
}

fn find_in_record(layout: Layout, slots: [Slot], record: Record) -> Text? {
  for member in record.members {
    if member.value is :blank | :bool(_) | :single(_) | :multiple(_) { continue }
    for slot in slots {
      if slot.name is some(name) and name != member.field { continue }
      if member.value is :not_shown and slot.may_untick { return member.name }
      if find_inside(layout, slot.value, member.value) is some(name) { return name }
    }
  }

  none
}

fn find_inside(layout: Layout, written: Written, value: Value) -> Text? {
  match value {
    :group(record) => find_in_record(layout, slots_of(layout, written), record)
    :rows(rows) => {
      slots = slots_of(layout, written)
      for row in rows {
        if find_in_record(layout, slots, row) is some(name) { return name }
      }

      none
    }
    :not_shown | :blank | :bool(_) | :single(_) | :multiple(_) => none
  }
}

fn slots_of(layout: Layout, written: Written) -> List<Slot> {
  var slots = List<Slot>(), seen = Set<Int>()
  add_slots(layout, written, edit seen, edit slots)
  slots
}

// Looks through optionals, lists, wrappers and a variant's cases, for the members of an object.
// `seen` has the declared types that were opened, since one may contain itself.
// allow(may-not-terminate): each declared type is opened once, and any other has smaller parts.
fn add_slots(layout: Layout, written: Written, edit seen: Set<Int>, edit slots: List<Slot>) {
  match written {
    :map(_, value, _, _) => slots.push(Slot { name: none, value })
    :named(at) if seen.has(at) => {}
    :named(at) => {
      seen.add(at)
      match laid_at(layout, at) {
        :record(record) => for member in record.members {
          if member.role is :flat {
            add_slots(layout, member.value, edit seen, edit slots)
          } else {
            slots.push(slot_of(layout, member))
          }
        }
        :variant(variant)
          if variant.tag is none and not variant.is_untagged => for case in variant.cases {
            slots += case.values.map(value => Slot { name: case.name, value })
          }
        other => for inner in other.parts() { add_slots(layout, inner, edit seen, edit slots) }
      }
    }
    else => for inner in written.parts() { add_slots(layout, inner, edit seen, edit slots) }
  }
}

// A layout only tells a default that's a single value, so any other is taken to be false.
fn slot_of(layout: Layout, member: format.Member) -> Slot {
  var seen = Set<Int>()
  may_untick = member.has_default
    and member.default is not some(:bool(true))
    and holds_bool(layout, member.value, edit seen)
  Slot { name: member.name, value: member.value, may_untick }
}

// A list or a Map isn't searched, since an empty one says nothing about any box.
// allow(may-not-terminate): each declared type is opened once, and any other has smaller parts.
fn holds_bool(layout: Layout, written: Written, edit seen: Set<Int>) -> Bool {
  parts = match written {
    :bool => return true
    :list(_, _) | :set(_) | :map(_, _, _, _) => return false
    :named(at) if seen.has(at) => return false
    :named(at) => {
      seen.add(at)
      laid_at(layout, at).parts()
    }
    else => written.parts()
  }

  parts.any(inner => holds_bool(layout, inner, edit seen))
}

fn laid_at(layout: Layout, at: Int) -> read format.Laid {
  (layout.types.get(at) else panic("a layout has each type that it names")).laid
}
