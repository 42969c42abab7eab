// Finds the members of a caller's type, as the JSON reader sees them.

import format { Layout, Written }

// A member that the type may read from an object. A Map's has no name, since it takes any.
internal data Slot { name: Text?, value: Written, may_untick: Bool = false }

internal fn Slot.reads(self, field: Str) -> Bool { @name is none or @name == field }

// A form has no version, so a saved type is read as its first one and then upgraded. An object in a
// saved record may say that it's of a later one. A type whose JSON has no versions is always read
// as today's.
internal fn older_type(layout: Layout, record: format.Record, version: Int) -> Written? {
  if layout.has_versions and record.version > version { record.before } else { none }
}

internal fn slots_of(layout: Layout, written: Written, version: Int = 1) -> List<Slot> {
  var slots = List<Slot>(), seen = Set<Int>()
  add_slots(layout, written, version, edit seen, edit slots)
  slots
}

// Looks through optionals, lists, wrappers and a variant's cases, for the members of an object.
// `seen` has the declared types that were opened, since one may contain itself.
// allow(may-not-terminate): each declared type is opened once, and any other has smaller parts.
fn add_slots(
  layout: Layout,
  written: Written,
  version: Int,
  edit seen: Set<Int>,
  edit slots: List<Slot>,
) {
  match written {
    :map(_, value, _, _) => slots.push(Slot { name: none, value })
    :named(at) if seen.has(at) => {}
    :named(at) => {
      seen.add(at)
      match laid_at(layout, at) {
        :record(record) => {
          if older_type(layout, record, version) is some(before) {
            return add_slots(layout, before, version, edit seen, edit slots)
          }

          for member in record.members {
            if member.role is :flat {
              add_slots(layout, member.value, version, edit seen, edit slots)
            } else {
              slots.push(slot_of(member))
            }
          }
        }
        :variant(variant)
          if variant.tag is none and not variant.is_untagged => for case in variant.cases {
            value = if case.values is [only] { only } else { Written.tuple(case.values) }
            slots.push(Slot { name: case.name, value })
          }
        other => for inner in other.parts() {
          add_slots(layout, inner, version, edit seen, edit slots)
        }
      }
    }
    else => for inner in written.parts() {
      add_slots(layout, inner, version, edit seen, edit slots)
    }
  }
}

// A layout only tells a default that's a single value, so any but true is taken to untick.
fn slot_of(member: format.Member) -> Slot {
  may_untick = member.has_default and member.default is not some(:bool(true))
  Slot { name: member.name, value: member.value, may_untick }
}

internal fn laid_at(layout: Layout, at: Int) -> read format.Laid {
  (layout.types.get(at) else panic("a layout has each type that it names")).laid
}
