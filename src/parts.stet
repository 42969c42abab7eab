// One view of a submission's record and of an edit's updated record, so that `json` and `to` have
// each rule once. It's a view since copying a Record into Nodes would slow a submission's `to`.
//
// A submission has just what was shown. An edit also has what was saved, so it may have versions,
// members outside the schema and rows that weren't sent, and it may lack what was left blank.

import json
import ./formats { scalar_json }
import ./names
import ./nodes { Node, no_node }
import ./notes { Note }
import ./raw { Raw }
import ./records { Record, Value }
import ./schemas { Field, Kind }

// What `to` reads. `form` is the schema, as a group. Only an edit has a `note`, since a
// submission's record tells what was shown.
internal data Draft { form: read Kind, top: Part, raw: read Raw, note: read Note? = none }

internal fn Draft.is_edit(self) -> Bool { @note is not none }

// Whether any of a part was shown.
internal fn Draft.shows(self, part: Part, trail: Trail) -> Bool {
  if @note is some(note) { note.shows_part_of(trail.sent_name()) } else { part is not :not_shown }
}

// The first four are in a submission, and the last two in an edit.
internal type Part =
  | record(read Record)
  | rows([Record])
  | answer(read Value)
  | not_shown
  | node(read Node)
  | missing

fn Part.of(value: Value) -> Part {
  match value {
    :not_shown => :not_shown
    :group(record) => :record(record)
    :rows(rows) => :rows(rows)
    :blank | :bool(_) | :single(_) | :multiple(_) => :answer(value)
  }
}

internal fn Part.is_absent(self) -> Bool { self is :not_shown | :missing }

internal fn Part.is_object(self) -> Bool { self is :record(_) | :node(:object(_)) }

internal fn Part.is_list(self) -> Bool { self is :rows(_) | :node(:list(_)) }

// An edit's JSON, or else null.
internal fn Part.as_node(self) -> read Node {
  if self is :node(node) { node } else { no_node }
}

// The part for one of the schema's fields, by its position among those of `kind`, which is this
// part's or its list's. A removal box is an ordinary control in a submission, and none in an edit.
internal inline fn Part.field(self, kind: Kind, position: Int, field: Field) -> Part? {
  from self

  match self {
    :record(record) =>
      Part.of((record.members.get(position) else panic("a record has each field")).value)
    :rows(_) | :answer(_) | :not_shown => :not_shown
    :node(_) | :missing if kind.is_removed_by(field) => none
    :node(_) | :missing => if @as_node().member(field.name) is some(node) {
      :node(node)
    } else {
      :missing
    }
  }
}

// The text of a member that may be a tag.
internal fn Part.tag(self, field: Str) -> Text? {
  :record(record) = self else return @as_node().tag(field)
  match record.get(field) {
    some(:single(:text(text))) => text
    some(:single(other)) => json.unquote(scalar_json(other))
    else => none
  }
}

internal fn Part.has_sent_row(self) -> Bool {
  if self is :rows(rows) { return rows.size > 0 }
  @as_node().items().any(item => item.label is not none)
}

// How many members or rows it has. A submission's multiple control is one answer, and has none.
internal fn Part.size(self) -> Size {
  match self {
    :record(record) => record.members.size
    :rows(rows) => rows.size
    :node(:object(members)) => members.size
    :node(node) => node.items().size
    :answer(_) | :not_shown | :missing => 0
  }
}

// One of those, and the link to it.
internal inline fn Part.child(self, position: Size) -> (Link, Part) {
  match self {
    :record(record) if record.members.get(position) is some(member) =>
      (:field(member.field), Part.of(member.value))
    :rows(rows) if rows.get(position) is some(row) => (:named_row(row.name), :record(row))
    :node(:object(members)) if position < members.size =>
      (:field(members.key_at(position)), :node(members.value_at(position)))
    :node(:list(items)) if items.get(position) is some(item) =>
      (:row(item.label else ""), :node(item.node))
    else => panic("the position is less than the size")
  }
}

// How a part is reached from the one around it. A submission's row has its whole name, and an
// edit's has its label, which is empty if the row wasn't sent.
internal type Link = field(Str) | named_row(Str) | row(label: Str)

internal fn Link.name_in(self, outer: Str) -> Text {
  match self {
    :field(field) => names.of_field(outer, field)
    :named_row(name) => name
    :row(label) => names.of_row(outer, label)
  }
}

// The links to a part. Its name is only spelled out when it's asked for, or a row's long label
// would be copied for each value that's saved in the row.
internal type Trail = top | inside(outer: read Trail, link: Link)

// What's in a row that wasn't sent has a name such as `items[].qty`.
internal fn Trail.name(self) -> Text {
  if self is :inside(outer, link) { link.name_in(outer.name()) } else { "" }
}

// What the form called it, or none if it's in a row that wasn't sent.
internal fn Trail.sent_name(self) -> Text? {
  match self {
    :top => ""
    :inside(_, :row("")) => none
    :inside(_, :named_row(name)) => name
    :inside(outer, link) => link.name_in(try outer.sent_name())
  }
}
