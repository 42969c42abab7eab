// Follows a caller's type into a record, and tells the cases that the form picked from the others.
// Unlike `layouts.slots_of`, which merges all that a type might read, it keeps each apart.

import format { Layout, Variant, Written }
import json
import ./as_json { scalar_json }
import ./layouts { laid_at, older_type, picked_case, picked_values }
import ./nodes { Node }
import ./records { Record }

// A type that a part of the record is read as, or would be if the form had picked other cases.
// `is_needed` says that it's a member which the JSON has to have, and `omitted` is the default that
// a member has if the type's writer left it out. `owner` is the record type that declares it, and
// `is_new` says that it's there by a tag that picks another case than it did when it was saved.
internal data Reading {
  type: Written,
  is_picked: Bool = true,
  is_needed: Bool = false,
  has_default: Bool = false,
  omitted: Node? = none,
  owner: Int? = none,
  is_new: Bool = false,
}

// What has the members, and the tags that pick their cases.
internal type Object = record(read Record) | node(read Node) | updated(read Node, saved: read Node)

// The text of a member that may be a tag.
fn Object.tag(self, field: Str) -> Text? {
  match self {
    :record(record) => if record.get(field) is some(:single(scalar)) {
      json.unquote(scalar_json(scalar))
    } else {
      none
    }
    :node(node) | :updated(node, _) => node.tag(field)
  }
}

fn Object.version(self) -> Int {
  if self is :node(node) | :updated(node, _) { node.version() } else { 1 }
}

fn Object.has_new_case(self, variant: Variant) -> Bool {
  self is :updated(node, saved)
    and variant.tag is some(tag)
    and picked_case(variant, node.tag(tag)) != picked_case(variant, saved.tag(tag))
}

// Whether a field could pick a case anywhere in the type.
internal fn has_tag(layout: Layout) -> Bool {
  layout.types.any(declared => declared.laid is :variant(variant) and variant.tag is not none)
}

// The readings of one member, given those of its record. Each is kept once, or cases that contain
// their own variant would multiply them at every depth.
internal fn of_member(
  layout: Layout,
  outer: [Reading],
  object: Object,
  field: Str,
  has_parts: Bool,
) -> List<Reading> {
  var readings = List<Reading>()
  for reading in outer {
    found = Lookup { layout, object, field, has_parts }.in_type(reading.type, reading.is_picked)
    for inner in take found.readings { readings.push_unique(inner) }
  }

  readings
}

// The same, without the cases that weren't picked.
internal fn of_picked_member(
  layout: Layout,
  outer: [Reading],
  object: Object,
  field: Str,
) -> List<Reading> {
  of_member(layout, outer, object, field, has_parts: false).filter(reading => reading.is_picked)
}

// What an object as a whole is read as: the cases that it picks, and the record that's in the last
// of those, if there is one. `version` is today's for that record.
internal data Holder { cases: List<Int> = [], record: Int? = none, version: Int = 1 }

internal fn holder(layout: Layout, readings: [Reading], object: Node) -> Holder? {
  holder_among(layout, readings.map(reading => reading.type), object)
}

// allow(may-not-terminate): a type only contains itself in a member or a row, and this enters none.
fn holder_among(layout: Layout, types: [Written], object: Node) -> Holder? {
  for written in types {
    if written is :named(at) {
      match laid_at(layout, at) {
        :record(record) => return Holder { record: at, version: record.version }
        :variant(variant) if variant.tag is some(tag) => {
          picked = try picked_case(variant, object.tag(tag))
          var found = holder_among(layout, picked_values(variant, picked), object) else Holder {}
          found.cases.push(picked)
          return found
        }
        else => {}
      }
    }

    if holder_among(layout, wrapped(layout, written), object) is some(found) { return found }
  }

  none
}

// The readings of one row, where this is a reading of its list.
// allow(may-not-terminate): a type can't contain itself through wrappers alone.
internal fn Reading.of_row(self, layout: Layout, position: Int) -> List<Reading> {
  match @type {
    :list(row, _) | :array(row, _, _) | :set(row) => [@with_type(row)]
    :tuple(rows) => if rows.get(position) is some(row) { [@with_type(row)] } else { [] }
    other if reads_anything(layout, other) => [self]
    other =>
      wrapped(layout, other).flat_map(inner => @with_type(copy inner).of_row(layout, position))
  }
}

fn Reading.with_type(self, take type: Written) -> Reading {
  Reading { type, is_picked: @is_picked }
}

// A search for what reads one member of a record. A control has no parts, and a group or a list
// has.
data Lookup { layout: read Layout, object: Object, field: Str, has_parts: Bool }

// `is_declared` says that a type has the field by name, where a Map or an Unknown takes any.
data Found { readings: List<Reading> = [], is_declared: Bool = false }

fn Found.one(take type: Written, is_picked: Bool, is_declared: Bool) -> Found {
  Found { readings: [Reading { type, is_picked }], is_declared }
}

fn Found.declared(take reading: Reading) -> Found {
  Found { readings: [reading], is_declared: true }
}

fn Found.include(edit self, take other: Found) {
  @is_declared = @is_declared or other.is_declared
  @readings.append(take other.readings)
}

// allow(may-not-terminate): a type only contains itself in a member or a row, and this enters none.
fn Lookup.in_type(self, written: Written, is_picked: Bool) -> Found {
  if written is :map(_, value, _, :object) {
    return Found.one(value, is_picked, is_declared: false)
  }

  if reads_anything(@layout, written) { return Found.one(written, is_picked, is_declared: false) }
  if written is :named(at) {
    match laid_at(@layout, at) {
      :record(record) => return @in_record(at, record, is_picked)
      :variant(variant) if not variant.is_untagged => {
        var found = @in_variant(variant, is_picked)
        if @object.has_new_case(variant) {
          for edit reading in found.readings { reading.is_new = true }
        }

        return found
      }
      else => {}
    }
  }

  var found = Found {}
  for inner in wrapped(@layout, written) { found.include(@in_type(inner, is_picked)) }
  found
}

// The version that an object states says nothing of a case that wasn't picked. The page goes by
// today's version of that, and what's left of it in the saved record may be of any.
fn Lookup.in_record(self, at: Int, record: format.Record, is_picked: Bool) -> Found {
  older = older_type(@layout, record, if is_picked { @object.version() } else { 1 })
    else return @in_members(at, record.members, is_picked)

  var found = @in_type(older, is_picked)
  if not is_picked { found.include(@in_members(at, record.members, is_picked)) }
  found
}

// A Map or an Unknown only gets a field that none of the members beside it declares.
fn Lookup.in_members(self, owner: Int, members: [format.Member], is_picked: Bool) -> Found {
  var rest = Found {}
  for slot in members {
    if slot.role is :flat | :keeps {
      found = @in_type(slot.value, is_picked)
      if found.is_declared { return found }
      rest.include(found)
    } else if slot.role is :value and slot.name == @field {
      is_needed = slot.presence is :required
      return Found.declared(Reading {
        type: slot.value,
        is_picked,
        is_needed,
        has_default: slot.has_default,
        omitted: omitted_value(slot),
        owner,
      })
    }
  }

  rest
}

// A writer only leaves out a default that's a single value or empty.
fn omitted_value(slot: format.Member) -> Node? {
  if not slot.omits_default { return none }
  match slot.default {
    none => if slot.value is :list(_, _) | :set(_) { Node.list([]) } else { none }
    some(:bool(is_true)) => Node.bool(is_true)
    some(:text(text)) => Node.string(json.quote(text))
    some(:duration(_) | :moment(_)) => none  // No control gives one.
    some(number) => Node.number((try json.Number.of(number.printed())).source)
  }
}

fn Lookup.in_variant(self, variant: Variant, is_picked: Bool) -> Found {
  // Without a tag, a case is written as a member that has its name.
  tag = variant.tag else {
    case = variant.cases.first_where(case => case.name == @field) else return Found {}
    value = if case.values is [only] { only } else { Written.tuple(case.values) }
    return Found.one(value, is_picked, is_declared: true)
  }

  if tag == @field {
    return Found.declared(Reading { type: :text, is_picked, is_needed: true })
  }

  picked = picked_case(variant, @object.tag(tag))

  // Most members are controls that the picked case has, and then the other cases don't matter.
  if picked is some(at) and not @has_parts and variant.cases[at].values is [only] {
    own = @in_type(only, is_picked)
    if own.is_declared { return own }
  }

  var found = Found {}
  for at, case in variant.cases {
    for value in case.values { found.include(@in_type(value, is_picked and picked == at)) }
  }

  found
}

// A layout doesn't say what such a type has, so it's taken to lack nothing.
fn reads_anything(layout: Layout, written: Written) -> Bool {
  written is :anything | :unknown | :by_hand(_)
    or (written is :named(at) and laid_at(layout, at) is :by_hand)
}

// The types that this one hands the whole of its JSON to.
fn wrapped(layout: Layout, written: Written) -> List<Written> {
  match written {
    :optional(inner) | :boxed(inner) | :frozen(inner) | :flat(inner) => [inner]
    :named(at) => match laid_at(layout, at) {
      :wrapper(inner, _, _) | :stand_in(inner, _) => [inner]
      :variant(variant) if variant.is_untagged => variant.cases.flat_map(case => case.values)
      else => []
    }
    else => []
  }
}
