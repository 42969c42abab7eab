// Opens a caller's type one layer at a time, as the JSON reader does. This is the one place that
// says what a wrapper hands its JSON to, which case a tag picks, and which version reads an object.

import format { Layout, Variant, Written }
import ./parts { Part }

// The outermost part of a type. `at` is a position among the layout's declared types.
internal type Layer =
  | record(at: Int, today: read format.Record, version: Version)
  | tagged(at: Int, tag: Str, cases: [format.LaidCase], picked: Int?)
  | named_cases([format.LaidCase])  // A case is written as a member that has its name.
  | wrapper(List<Written>)          // It hands the whole of its JSON to these.
  | map(value: read Written, is_object: Bool)
  | list(row: read Written)
  | tuple(rows: [Written])
  | anything  // A layout doesn't say what it has, so it's taken to lack nothing.
  | single

// Which version of a record type reads an object. The last two hold the type that `upgrade` takes.
// An object's version says nothing of a case that it didn't pick, so what's left of such a case in
// a saved record may be of `any`.
internal type Version = today | older(read Written) | any(older: read Written)

// `is_picked` is false inside a case that the object didn't pick.
internal fn layer_of(layout: Layout, written: Written, object: Part, is_picked: Bool) -> Layer {
  from layout, written

  match written {
    :named(at) => declared_layer(layout, at, object, is_picked)
    :optional(inner) | :boxed(inner) | :frozen(inner) | :flat(inner) => :wrapper([inner])
    :map(_, value, _, entries) => :map(value, entries is :object)
    :list(row, _) | :array(row, _, _) | :set(row) => :list(row)
    :tuple(rows) => :tuple(rows)
    :anything | :unknown | :by_hand(_) => :anything
    else => :single
  }
}

fn declared_layer(layout: Layout, at: Int, object: Part, is_picked: Bool) -> Layer {
  from layout

  match laid_at(layout, at) {
    :record(record) => :record(at, record, version_for(layout, record, object, is_picked))
    :variant(variant) if variant.is_untagged =>
      :wrapper(variant.cases.flat_map(case => case.values))
    :variant(variant) => {
      tag = variant.tag else return :named_cases(variant.cases)
      :tagged(at, tag, variant.cases, if is_picked { picked_case(variant, object) } else { none })
    }
    :wrapper(inner, _, _) | :stand_in(inner, _) => :wrapper([inner])
    :by_hand => :anything
    else => :single
  }
}

// A type whose JSON has no versions is always read as today's, and so is a missing object.
fn version_for(layout: Layout, record: format.Record, object: Part, is_picked: Bool) -> Version {
  from record

  if not layout.has_versions { return :today }
  older = record.before else return :today
  if not is_picked { return :any(older) }
  stated = object.as_node()
  if stated is :object(_) and stated.version() < record.version { :older(older) } else { :today }
}

// The case that an object's tag names. A name that no case has picks the one that holds an Unknown.
fn picked_case(variant: Variant, object: Part) -> Int? {
  name = try object.tag(try variant.tag)
  variant.cases.find_where(case => case.name == name)
    else variant.cases.find_where(case => case.role is :keeps)
}

// Whether two objects pick different cases of a declared variant.
internal fn pick_differently(layout: Layout, at: Int, first: Part, second: Part) -> Bool {
  laid_at(layout, at) is :variant(variant)
    and picked_case(variant, first) != picked_case(variant, second)
}

// Whether a field could pick a case anywhere in the type.
internal fn has_tag(layout: Layout) -> Bool {
  layout.types.any(declared => declared.laid is :variant(variant) and variant.tag is not none)
}

// The declared types that today's version uses, at any depth. The rest are only upgraded from.
internal fn todays_types(layout: Layout) -> Set<Int> {
  var found = Set<Int>()
  add_types(layout, layout.root, edit found)
  found
}

// allow(may-not-terminate): each declared type is opened once, and any other has smaller parts.
fn add_types(layout: Layout, written: Written, edit found: Set<Int>) {
  if written is :named(at) {
    if found.has(at) { return }
    found.add(at)
    for inner in laid_at(layout, at).parts() { add_types(layout, inner, edit found) }
  } else {
    for inner in written.parts() { add_types(layout, inner, edit found) }
  }
}

internal fn laid_at(layout: Layout, at: Int) -> read format.Laid {
  (layout.types.get(at) else panic("a layout has each type that it names")).laid
}
