// Finds where a caller's type would give a default to a box that wasn't shown. The JSON leaves such
// a box out, so a field such as `Bool = false` would untick it without a word.

import format { Layout }
import ./names
import ./parts { Draft, Part }
import ./readers { Reading }
import ./schemas { Field, Kind }

// The name of a box that wasn't shown and might be read as unticked, or of a group around one. Only
// what's absent takes a default, and in an edit that may be in a row that wasn't sent.
internal fn find_unticked(layout: Layout, draft: Draft) -> Text? {
  search = Search { layout, draft }
  search.in_object(search.members(Reading { type: layout.root }, draft.top), draft.form, draft.top)
}

data Search { layout: read Layout, draft: read Draft }

// A default counts in every case, so the picked one only matters for the version that's stated.
fn Search.members(self, outer: Reading, object: Part) -> List<Reading> {
  readers.of_all_members(@layout, outer, object.as_node())
}

// `kind` is that of the form or the group, or of the list that this is a row of. The name that's
// returned starts from this object.
// allow(may-not-terminate): each call has a smaller part of the schema.
fn Search.in_object(self, members: [Reading], kind: Kind, object: Part) -> Text? {
  for position, field in kind.fields() {
    part = object.field(kind, position, field) else continue
    if field.kind is :control(_) and not part.is_absent() { continue }
    for reading in members {
      if not reading.reads(@layout, field.name) { continue }
      if @in_member(reading, field, part) is some(found) { return found }
    }
  }

  none
}

fn Search.in_member(self, reading: Reading, field: Field, part: Part) -> Text? {
  if part.is_absent() and may_untick(@layout, reading) and @has_unshown_box(field.kind, part) {
    return field.name
  }

  match field.kind {
    :control(_) => none
    :group(_) if part is :node(:null, _) or (part.is_absent() and not @draft.shows(part)) => none
    :group(_) =>
      names.of_field(field.name, try @in_object(@members(reading, part), field.kind, part))
    :rows(_, _) => @in_rows(reading, field, part)
  }
}

fn Search.in_rows(self, reading: Reading, field: Field, list: Part) -> Text? {
  var members = List<Reading>()
  for position in 0..list.size() {
    (step, row) = list.child(position)

    // A submission's rows state nothing, so they all have the same members.
    if position == 0 or @draft.is_edit() { members = @members(reading, row) }
    found = @in_object(members, field.kind, row) else continue
    return names.of_field(names.of_step(field.name, step), found)
  }

  none
}

fn Search.has_unshown_box(self, kind: Kind, part: Part) -> Bool {
  :group(fields) = kind else return has_box(kind) and not @draft.shows(part)
  for position, field in fields {
    if part.field(kind, position, field) is some(inner) and @has_unshown_box(field.kind, inner) {
      return true
    }
  }

  false
}

// A layout only tells a default that's a single value, so any but true is taken to untick.
fn may_untick(layout: Layout, reading: Reading) -> Bool {
  reading.field(layout) is some(field)
    and field.has_default
    and field.default is not some(:bool(true))
}

// A page may draw any multiple control as boxes. A list that wasn't shown has no rows to have any.
internal fn has_box(kind: Kind) -> Bool {
  match kind {
    :control(control) => control.input is :checkbox | :multiple(_)
    :group(fields) => fields.any(field => has_box(field.kind))
    :rows(_, _) => false
  }
}
