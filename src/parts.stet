// One view of a submission's record and an edit's updated record, so that `json` and `to` have each
// rule once. How the two differ is said here. It's a view since copying a Record into Nodes would
// take longer than all the rest of `to`.

import json
import ./formats { Scalar, scalar_json }
import ./names { Step }
import ./nodes { Node, no_node }
import ./notes { Note }
import ./raw { Raw }
import ./records { Member, Record, Value }
import ./schemas { Field, Kind }

// What `to` reads. `form` is the schema, as a group. Only an edit needs its `note`, since a
// submission's record tells what was shown.
internal data Draft { form: Kind, top: Part, raw: read Raw, note: read Note? = none }

internal fn Draft.is_edit(self) -> Bool { @note is not none }

// Whether any of a part was shown.
internal fn Draft.shows(self, part: Part) -> Bool {
  if @note is some(note) { note.shows_part_of(part.name()) } else { part is not :not_shown }
}

// The first four are in a submission, which has just what was shown, and the last two are in an
// edit. That also has what was saved, and may lack what was left blank.
internal type Part =
  | record(read Record)
  | rows([Record], name: Str)
  | answer(read Value, name: Str)
  | not_shown
  | node(read Node, name: Text?)
  | missing(name: Text?)

// A node that the form has no name for, or whose name isn't needed.
internal fn Part.of(node: Node) -> Part { :node(node, none) }

fn Part.of_member(member: Member) -> Part {
  match member.value {
    :not_shown => :not_shown
    :group(record) => :record(record)
    :rows(rows) => :rows(rows, member.name)
    :blank | :bool(_) | :single(_) | :multiple(_) => :answer(member.value, member.name)
  }
}

// What the form called it. In an edit, only what's in the schema and in rows that were sent has a
// name, so that a long label isn't copied for each value that's saved under it.
internal fn Part.name(self) -> Str? {
  match self {
    :record(record) => record.name
    :rows(_, name) | :answer(_, name) => name
    :node(_, name) | :missing(name) => try name
    :not_shown => none
  }
}

internal fn Part.is_absent(self) -> Bool { self is :not_shown | :missing(_) }

// The part for one of the schema's fields, by its position among those of `kind`, which is this
// part's or its list's. A removal box is an ordinary control in a submission, and no part of an
// edit.
internal fn Part.field(self, kind: Kind, position: Int, field: Field) -> Part? {
  from self

  match self {
    :record(record) => Part.of_member(
      record.members.get(position) else panic("a record has a member for each field")
    )
    :node(_, _) | :missing(_) => {
      if kind.is_removed_by(field) { return none }
      name = names.of_field_in(@name(), field.name)
      if @as_node().member(field.name) is some(node) { :node(node, name) } else { :missing(name) }
    }
    :rows(_, _) | :answer(_, _) | :not_shown => :not_shown
  }
}

// An edit's JSON, which may state a version. A submission has none, and gives null.
internal fn Part.as_node(self) -> read Node {
  if self is :node(node, _) { node } else { no_node }
}

// The text of a member that may be a tag.
internal fn Part.tag(self, field: Str) -> Text? {
  :record(record) = self else return @as_node().tag(field)
  if record.get(field) is some(:single(scalar)) { json.unquote(scalar_json(scalar)) } else { none }
}

// How many members or rows it has. A submission's multiple control counts as one answer.
internal fn Part.size(self) -> Size {
  match self {
    :record(record) => record.members.size
    :rows(rows, _) => rows.size
    :node(:object(members), _) => members.size
    :node(node, _) => node.items().size
    :answer(_, _) | :not_shown | :missing(_) => 0
  }
}

// One of those, and the step to it. A row that wasn't sent has an empty label.
internal fn Part.child(self, position: Size) -> (Step, Part) {
  match self {
    :record(record) if record.members.get(position) is some(member) =>
      (:field(member.field), Part.of_member(member))
    :rows(rows, _) if rows.get(position) is some(row) =>
      (:row(names.last_label(row.name)), :record(row))
    :node(:object(members), _) if position < members.size =>
      (:field(members.key_at(position)), Part.of(members.value_at(position)))
    :node(:list(items), name) if items.get(position) is some(item) =>
      (:row(item.label else ""), :node(item.node, item.name_in(name)))
    else => panic("the position is less than the size")
  }
}
