// Finds the members of a caller's type, as the JSON reader sees them.

import format { Layout, Variant, Written }
import ./nodes { Node, no_node }

// A member that the type may read from an object. A Map's has no name, since it takes any.
// `is_stated` says that it's read from a saved or updated record, whose objects state their
// versions, and isn't in a case that wasn't picked.
internal data Slot { name: Text?, value: Written, is_stated: Bool, may_untick: Bool = false }

internal fn Slot.reads(self, field: Str) -> Bool { @name is none or @name == field }

// The type that an object of an earlier version is read as, and then upgraded from. A type whose
// JSON has no versions is always read as today's.
internal fn older_type(layout: Layout, record: format.Record, version: Int) -> Written? {
  if layout.has_versions and record.version > version { record.before } else { none }
}

// The declared types that today's version uses, at any depth. The rest are only upgraded from.
internal fn todays_types(layout: Layout) -> Set<Int> {
  var found = Set<Int>()
  add_types(layout, layout.root, edit found)
  found
}

// allow(may-not-terminate): each declared type is opened once, and any other has smaller parts.
fn add_types(layout: Layout, written: Written, edit found: Set<Int>) {
  if written is :named(at) {
    if found.has(at) { return }
    found.add(at)
    for inner in laid_at(layout, at).parts() { add_types(layout, inner, edit found) }
  } else {
    for inner in written.parts() { add_types(layout, inner, edit found) }
  }
}

// The case that a tag names. A name that no case has picks the one that holds an Unknown, if any.
internal fn picked_case(variant: Variant, tag: Str?) -> Int? {
  name = try tag
  variant.cases.find_where(case => case.name == name)
    else variant.cases.find_where(case => case.role is :keeps)
}

// The version that an object states is that of the case that it picks. For any other case, and
// where there's no object, these are the members of today's type.
internal fn slots_of(layout: Layout, written: Written, object: Node = no_node) -> List<Slot> {
  var slots = List<Slot>(), seen = Set<Int>()
  add_slots(layout, written, object, edit seen, edit slots)
  slots
}

// Looks through optionals, lists, wrappers and a variant's cases, for the members of an object.
// `seen` has the declared types that were opened, since one may contain itself.
// allow(may-not-terminate): each declared type is opened once, and any other has smaller parts.
fn add_slots(
  layout: Layout,
  written: Written,
  object: Node,
  edit seen: Set<Int>,
  edit slots: List<Slot>,
) {
  is_stated = object is :object(_)
  match written {
    :map(_, value, _, _) => slots.push(Slot { name: none, value, is_stated })
    :named(at) if seen.has(at) => {}
    :named(at) => {
      seen.add(at)
      match laid_at(layout, at) {
        :record(record) => {
          if is_stated and older_type(layout, record, object.version()) is some(before) {
            return add_slots(layout, before, object, edit seen, edit slots)
          }

          for member in record.members {
            if member.role is :flat {
              add_slots(layout, member.value, object, edit seen, edit slots)
            } else {
              slots.push(slot_of(member, is_stated))
            }
          }
        }
        :variant(variant) if variant.tag is some(tag) => {
          // The picked case comes first, since another may hold the same type.
          picked = picked_case(variant, object.tag(tag))
          for inner in picked_values(variant, picked) {
            add_slots(layout, inner, object, edit seen, edit slots)
          }

          for position, case in variant.cases {
            if position == picked { continue }
            for inner in case.values { add_slots(layout, inner, no_node, edit seen, edit slots) }
          }
        }
        :variant(variant) if not variant.is_untagged => for case in variant.cases {
          value = if case.values is [only] { only } else { Written.tuple(case.values) }
          slots.push(Slot { name: case.name, value, is_stated })
        }
        other => for inner in other.parts() {
          add_slots(layout, inner, object, edit seen, edit slots)
        }
      }
    }
    else => for inner in written.parts() { add_slots(layout, inner, object, edit seen, edit slots) }
  }
}

internal fn picked_values(variant: Variant, picked: Int?) -> [Written] {
  (variant.cases.get(picked else return []) else panic("a picked case is the variant's")).values
}

// A layout only tells a default that's a single value, so any but true is taken to untick.
fn slot_of(member: format.Member, is_stated: Bool) -> Slot {
  may_untick = member.has_default and member.default is not some(:bool(true))
  Slot { name: member.name, value: member.value, is_stated, may_untick }
}

internal fn laid_at(layout: Layout, at: Int) -> read format.Laid {
  (layout.types.get(at) else panic("a layout has each type that it names")).laid
}
