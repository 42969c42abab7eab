// Follows a caller's type into a record, to learn which type, case and version reads each member.
// Every question here is answered from `layouts.layer_of`.

import format { LaidCase, Layout, Written }
import ./layouts { laid_at, layer_of }
import ./nodes { Node }
import ./parts { Part }

// A type that a part of the record is read as. If it isn't `is_picked`, it only would be had the
// form picked other cases. `variants` has the tagged ones whose picks lead to it from its object.
internal data Reading {
  type: Written,
  is_picked: Bool = true,
  source: Source = :unnamed,
  variants: List<Int> = [],
}

// What gives a member its name. A field has the record type that declares it, and its position
// there. A Map or an Unknown takes any name, and the whole record and a row have none.
internal type Source = field(owner: Int, position: Int) | tag(Text) | case(Text) | unnamed

// How the member is declared, if it's a field of a record type.
internal fn Reading.field(self, layout: Layout) -> read format.Member? {
  from layout

  :field(owner, position) = @source else return none
  :record(record) = laid_at(layout, owner) else panic("a field's owner is a record")
  record.members.get(position) else panic("the owner has that field")
}

internal fn Reading.reads(self, layout: Layout, member: Str) -> Bool {
  match @source {
    :field(_, _) => @field(layout) is some(field) and field.name == member
    :tag(name) | :case(name) => name == member
    :unnamed => true
  }
}

// Whether the JSON has to have this member.
internal fn Reading.is_needed(self, layout: Layout) -> Bool {
  @source is :tag(_) or (@field(layout) is some(field) and field.presence is :required)
}

internal fn Reading.has_default(self, layout: Layout) -> Bool {
  @field(layout) is some(field) and field.has_default
}

internal fn of_root(layout: Layout) -> List<Reading> { [Reading { type: layout.root }] }

// The readings of one member, given those of its object. Each is kept once, or cases that contain
// their own variant would multiply them at every depth.
internal fn of_member(
  layout: Layout,
  outer: [Reading],
  object: Part,
  field: Str,
  has_parts: Bool,
) -> List<Reading> {
  lookup = Lookup { layout, object, field, has_parts }
  var readings = List<Reading>()
  for reading in outer {
    for inner in take lookup.in_type(reading.type, reading.is_picked) {
      readings.push_unique(inner)
    }
  }

  readings
}

// The same, without the cases that weren't picked.
internal fn of_picked_member(
  layout: Layout,
  outer: [Reading],
  object: Part,
  field: Str,
) -> List<Reading> {
  var readings = of_member(layout, outer, object, field, has_parts: false)
  readings.retain(reading => reading.is_picked)
  readings
}

// A search for what reads one member of an object. A control has no parts, and a group or a list
// has.
data Lookup { layout: read Layout, object: Part, field: Str, has_parts: Bool }

// allow(may-not-terminate): a type only contains itself in a member or a row, and this enters none.
fn Lookup.in_type(self, written: Written, is_picked: Bool) -> List<Reading> {
  match layer_of(@layout, written, @object, is_picked) {
    :record(at, today, :today) => @in_members(at, today.members, is_picked)
    :record(_, _, :older(older)) => @in_type(older, is_picked)
    :record(at, today, :any(older)) =>
      @in_type(older, is_picked) + @in_members(at, today.members, is_picked)
    :tagged(at, tag, cases, picked) => {
      var found = @in_cases(tag, cases, picked, is_picked)
      for edit reading in found {
        if reading.is_picked { reading.variants.push(at) }
      }

      found
    }
    :named_cases(cases) => {
      case = cases.first_where(case => case.name == @field) else return []
      [of_case(case, is_picked)]
    }
    :wrapper(types) => types.flat_map(inner => @in_type(inner, is_picked))
    :map(value, is_object) => if is_object { [Reading { type: value, is_picked }] } else { [] }
    :anything => [Reading { type: written, is_picked }]
    :list(_) | :tuple(_) | :single => []
  }
}

// A Map or an Unknown only gets a field that none of the members beside it declares.
fn Lookup.in_members(self, owner: Int, members: [format.Member], is_picked: Bool) -> List<Reading> {
  var rest = List<Reading>()
  for position, member in members {
    if member.role is :flat | :keeps {
      found = @in_type(member.value, is_picked)
      if is_declared(found) { return found }
      rest.append(found)
    } else if member.role is :value and member.name == @field {
      return [Reading { type: member.value, is_picked, source: :field(owner, position) }]
    }
  }

  rest
}

fn Lookup.in_cases(
  self,
  tag: Str,
  cases: [LaidCase],
  picked: Int?,
  is_picked: Bool,
) -> List<Reading> {
  if tag == @field {
    return [Reading { type: :text, is_picked, source: :tag(tag) }]
  }

  // Most members are controls that the picked case has, and then the other cases don't matter.
  if not @has_parts and picked_values(cases, picked) is [only] {
    own = @in_type(only, is_picked: true)
    if is_declared(own) { return own }
  }

  var found = List<Reading>()
  for at, case in cases {
    for value in case.values { found.append(@in_type(value, is_picked: at == picked)) }
  }

  found
}

fn is_declared(readings: [Reading]) -> Bool {
  readings.any(reading => reading.source is not :unnamed)
}

fn of_case(case: LaidCase, is_picked: Bool) -> Reading {
  type = if case.values is [only] { only } else { Written.tuple(case.values) }
  Reading { type, is_picked, source: :case(case.name) }
}

fn picked_values(cases: [LaidCase], picked: Int?) -> [Written] {
  (cases.get(picked else return []) else panic("a picked case is the variant's")).values
}

// The readings of one row, given those of its list.
internal fn of_row(layout: Layout, list: [Reading], position: Int) -> List<Reading> {
  list.flat_map(reading => in_list(layout, reading.type, reading.is_picked, position))
}

// allow(may-not-terminate): a type can't contain itself through wrappers alone.
fn in_list(layout: Layout, written: Written, is_picked: Bool, position: Int) -> List<Reading> {
  match layer_of(layout, written, :missing, is_picked) {
    :list(row) => [Reading { type: row, is_picked }]
    :tuple(rows) => [Reading { type: rows.get(position) else return [], is_picked }]
    :anything => [Reading { type: written, is_picked }]
    :wrapper(types) => types.flat_map(inner => in_list(layout, inner, is_picked, position))
    :record(_, _, _) | :tagged(_, _, _, _) | :named_cases(_) | :map(_, _) | :single => []
  }
}

// Every member that a type declares for an object, or for the rows of a list, in any of its cases.
// This is for judging the type itself, whatever a form picks. So unlike `of_member`, it takes a
// case that wasn't picked as today's, and leaves out a tag and a type that can read anything.
internal fn of_all_members(layout: Layout, outer: Reading, object: Node) -> List<Reading> {
  var listing = Listing { layout, object: :node(object) }
  listing.add(outer.type, outer.is_picked)
  take listing.members
}

// `seen` has the declared types that were opened, since one may contain itself.
data Listing {
  layout: read Layout,
  object: Part,
  seen: Set<Int> = Set(),
  members: List<Reading> = [],
}

// allow(may-not-terminate): each declared type is opened once, and any other has smaller parts.
fn Listing.add(edit self, written: Written, is_picked: Bool) {
  if written is :named(at) {
    if @seen.has(at) { return }
    @seen.add(at)
  }

  match layer_of(@layout, written, @object, is_picked) {
    :record(_, _, :older(older)) => @add(older, is_picked)
    :record(at, today, :today | :any(_)) => for position, member in today.members {
      if member.role is :flat {
        @add(member.value, is_picked)
      } else {
        @members.push(Reading { type: member.value, is_picked, source: :field(at, position) })
      }
    }
    :tagged(_, _, cases, picked) => {
      // The picked case comes first, since another may hold the same type.
      for value in picked_values(cases, picked) { @add(value, is_picked: true) }
      for at, case in cases {
        if at == picked { continue }
        for value in case.values { @add(value, is_picked: false) }
      }
    }
    :named_cases(cases) => for case in cases { @members.push(of_case(case, is_picked)) }
    :wrapper(types) => for inner in types { @add(inner, is_picked) }
    :map(value, _) => @members.push(Reading { type: value, is_picked })
    :list(row) => @add(row, is_picked)
    :tuple(rows) => for row in rows { @add(row, is_picked) }
    :anything | :single => {}
  }
}

// What an object as a whole is read as: the cases that it picks, and the record that's in the last
// of those, if there is one. `version` is today's for that record.
internal data Holder { cases: List<Int> = [], record: Int? = none, version: Int = 1 }

internal fn holder(layout: Layout, readings: [Reading], object: Part) -> Holder? {
  holder_among(layout, readings.map(reading => reading.type), object)
}

// allow(may-not-terminate): a type only contains itself in a member or a row, and this enters none.
fn holder_among(layout: Layout, types: [Written], object: Part) -> Holder? {
  for written in types {
    match layer_of(layout, written, object, is_picked: true) {
      :record(at, today, _) => return Holder { record: at, version: today.version }
      :tagged(_, _, cases, picked) => {
        case = try picked
        var found = holder_among(layout, picked_values(cases, picked), object) else Holder {}
        found.cases.push(case)
        return found
      }
      :wrapper(inner) => if holder_among(layout, inner, object) is some(found) { return found }
      :named_cases(_) | :map(_, _) | :list(_) | :tuple(_) | :anything | :single => {}
    }
  }

  none
}
