// Finds where a caller's type would give a default to a box that wasn't shown. The JSON leaves such
// a box out, so a field such as `Bool = false` would untick it without a word.

import format { Layout }
import ./parts { Draft, Part, Trail }
import ./readers { Reading }
import ./schemas { Kind }

// The name of a box that wasn't shown and might be read as unticked, or of a group around one. Only
// what's absent takes a default, and in an edit that may be in a row that wasn't sent.
internal fn find_unticked(layout: Layout, draft: Draft) -> Text? {
  search = Search { layout, draft }
  members = search.members(Reading { type: layout.root }, draft.top)
  search.in_object(members, draft.form, draft.top, :top)
}

data Search { layout: read Layout, draft: read Draft }

// A default counts in every case, so the picked one only matters for the version that's stated.
fn Search.members(self, outer: Reading, object: Part) -> List<Reading> {
  readers.of_all_members(@layout, outer, object.as_node())
}

// `kind` is that of the form or the group, or of the list that this is a row of.
// allow(may-not-terminate): each call has a smaller part of the schema.
fn Search.in_object(self, members: [Reading], kind: Kind, object: Part, trail: Trail) -> Text? {
  for position, field in kind.fields() {
    // Of the controls, only a box that's absent matters.
    if field.kind is :control(_) and not has_box(field.kind) { continue }
    part = object.field(kind, position, field) else continue
    if field.kind is :control(_) and not part.is_absent() { continue }
    for reading in members {
      if not reading.reads(@layout, field.name) { continue }
      if @in_member(reading, field.kind, part, :inside(trail, :field(field.name))) is some(name) {
        return name
      }
    }
  }

  none
}

fn Search.in_member(self, reading: Reading, kind: Kind, part: Part, trail: Trail) -> Text? {
  if part.is_absent() and may_untick(@layout, reading) and @has_unshown_box(kind, part, trail) {
    return trail.name()
  }

  match kind {
    :control(_) => none
    :group(_) if part is :node(:null) or (part.is_absent() and not @draft.shows(part, trail)) =>
      none
    :group(_) => @in_object(@members(reading, part), kind, part, trail)
    :rows(_, _) => @in_rows(reading, kind, part, trail)
  }
}

fn Search.in_rows(self, reading: Reading, kind: Kind, list: Part, trail: Trail) -> Text? {
  var members = List<Reading>()
  for position in 0..list.size() {
    (link, row) = list.child(position)

    // A submission's rows state no version, so they all have the same members.
    if position == 0 or @draft.is_edit() { members = @members(reading, row) }
    if @in_object(members, kind, row, :inside(trail, link)) is some(name) { return name }
  }

  none
}

// `absent` is the field's part, and so is all that's inside it.
fn Search.has_unshown_box(self, kind: Kind, absent: Part, trail: Trail) -> Bool {
  :group(fields) = kind else return has_box(kind) and not @draft.shows(absent, trail)
  fields.any(field => @has_unshown_box(field.kind, absent, :inside(trail, :field(field.name))))
}

// A layout only tells a default that's a single value, so any but true is taken to untick.
fn may_untick(layout: Layout, reading: Reading) -> Bool {
  reading.field(layout) is some(field)
    and field.has_default
    and field.default is not some(:bool(true))
}

// A page may draw any multiple control as boxes. A list that wasn't shown has no rows to have any.
internal fn has_box(kind: Kind) -> Bool {
  match kind {
    :control(control) => control.input is :checkbox | :multiple(_)
    :group(fields) => fields.any(field => has_box(field.kind))
    :rows(_, _) => false
  }
}
