// Writes the JSON that a caller's type reads, which leaves out what only an unpicked case has.

import format { Layout }
import ./as_json { Document }
import ./blanks { blank }
import ./layouts
import ./leftovers { Leftovers, is_left_over }
import ./nodes
import ./parts { Draft, Link, Part, Trail }
import ./readers { Reading }
import ./schemas { Field, Kind, kind_of }

internal fn fit(layout: Layout, draft: Draft) -> (Document, Leftovers) {
  var fitting = Fitting { layout, draft, document: Document.new() }
  if draft.is_edit() or layouts.has_tag(layout) {
    fitting.document.open(draft.top, none)
    fitting.add_contents(readers.of_root(layout), draft.form, draft.top, :top)
    fitting.document.close(draft.top)
  } else {
    // Nothing can be left over, missing or out of order, so it's faster not to follow the type.
    fitting.document.add(draft.top, none)
  }

  (take fitting.document, take fitting.leftovers)
}

// What's outside the schema has no fields in it.
const outside = Kind.group([])

data Fitting {
  layout: read Layout,
  draft: Draft,
  document: Document,
  leftovers: Leftovers = Leftovers {},
}

// Writes a member or a row. `kind` is its own, or that of the list that it's a row of.
// allow(may-not-terminate): each call has a smaller part of the record, or of the schema.
fn Fitting.add(edit self, readings: [Reading], kind: Kind, part: Part, outer: Trail, link: Link) {
  from kind, part, link

  @document.open(part, link)
  @add_contents(readings, kind, part, :inside(outer, link))
  @document.close(part)
}

fn Fitting.add_contents(edit self, readings: [Reading], kind: Kind, part: Part, trail: Trail) {
  from kind, part

  if part.is_object() {
    // The schema's fields come last and in its order, which is how their problems are looked for.
    @add_outside_members(readings, kind, part, trail)
    for position, field in kind.fields() {
      member = part.field(kind, position, field) else continue
      if member is not :not_shown { @add_field(readings, part, field, member, trail) }
    }
  } else {
    for position in 0..part.size() {
      (link, row) = part.child(position)
      @add(readers.of_row(@layout, readings, position), kind, row, trail, link)
    }
  }
}

// Writes the saved members that the schema lacks.
fn Fitting.add_outside_members(
  edit self,
  outer: [Reading],
  kind: Kind,
  object: Part,
  trail: Trail,
) {
  from object

  :object(members) = object.as_node() else return
  for name, node in members {
    if kind_of(kind.fields(), name) is not none { continue }
    readings = readers.of_member(@layout, outer, object, name, node.has_parts())

    // A case that keeps unknown names has every field, but the version isn't a field.
    if name == nodes.version_member or not is_left_over(readings) {
      @add(readings, outside, :node(node), trail, :field(name))
    }
  }
}

// `outer` and `trail` are the object's.
fn Fitting.add_field(
  edit self,
  outer: [Reading],
  object: Part,
  field: Field,
  member: Part,
  trail: Trail,
) {
  from field, member

  has_parts = field.kind is not :control(_)
  readings = readers.of_member(@layout, outer, object, field.name, has_parts)
  inner = Trail.inside(trail, :field(field.name))

  // A shown field that the picked cases lack is judged even if an edit's record lacks it too.
  part: Part = if member is :missing {
    if readings.any(reading => reading.is_picked) or not @draft.shows(member, inner) { return }
    :node(blank(field.kind))
  } else {
    member
  }

  @leftovers.judge(@draft, outer, readings, field.kind, part, inner)
  if not is_left_over(readings) {
    @add(readings, field.kind, part, trail, :field(field.name))
  } else if has_parts {
    // What's inside it is judged too, and its JSON is thrown away.
    kept = replace(edit @document, Document.new())
    @add(readings, field.kind, part, trail, :field(field.name))
    @document = kept
  }
}
