// A saved or updated record, as a tree of JSON. Unlike a `json.Tree`, it keeps each string as it
// was written, even one with half a surrogate pair, and it has the labels that rows were sent
// under.

import json
import ./formats { Scalar, scalar_json }
import ./names
import ./records { Value }

internal type Node =
  | null
  | bool(Bool)
  | number(Text)
  | string(quoted: Text)
  | list(List<Item>)
  | object(Members)
  | unparsed(Text)  // It's nested more deeply than anything that's looked at.

internal type Members = Map<Text, Node>

internal const version_member = "stet_version"

// A null to borrow in place of what's missing.
internal const no_node = Node.null

// Only a row that the form sent has a label. `saved_at` is its position in the saved list, unless
// it's new.
internal data Item { node: Node, label: Text? = none, saved_at: Size? = none }

// What the form called this row, given what it called the list. What it didn't send has no name, so
// a walk through a saved record never pays for a long label once for each saved value.
internal fn Item.name_in(self, list: Str?) -> Text? { names.of_row(try list, try @label) }

// allow(may-not-terminate): the parser limits the depth, and leaves what's deeper as raw text.
internal fn Node.parsed(source: json.Node) -> Node {
  match source.value() {
    :missing | :null => :null
    :bool(is_true) => :bool(is_true)
    :number(written) => :number(written)
    :text(_) => :string(source.json())
    :raw => :unparsed(source.json())
    :list(items) => {
      var parsed = List<Item>()
      for item in items {
        parsed.push(Item { node: Node.parsed(item), saved_at: parsed.size })
      }

      :list(parsed)
    }
    :object(entries) => {
      var members = Members()
      for entry in entries { members[entry.name] = Node.parsed(entry.value) }
      :object(members)
    }
  }
}

// The JSON of a control's answer.
internal fn Node.of(value: Value) -> Node {
  match value {
    :blank => :null
    :bool(is_ticked) => :bool(is_ticked)
    :single(scalar) => Node.of_scalar(scalar)
    :multiple(scalars) => :list(scalars.map(scalar => Item { node: Node.of_scalar(scalar) }))
    :not_shown | :group(_) | :rows(_) => panic("it's the value of a control that was shown")
  }
}

fn Node.of_scalar(scalar: Scalar) -> Node {
  written = scalar_json(scalar)
  if scalar is :integer(_) | :decimal(_, _) { :number(written) } else { :string(written) }
}

// What a control has in it when it's first shown with this value.
internal fn Node.texts(self) -> List<Text> {
  claim result == texts_of(self)

  if self is :list(items) { return items.filter_map(item => item.node.text()) }
  if @text() is some(text) { [text] } else { [] }
}

fn Node.text(self) -> Text? {
  match self {
    :bool(true) => "on"
    :number(written) => written
    :string(quoted) => json.unquote(quoted)
    :null | :bool(false) | :list(_) | :object(_) | :unparsed(_) => none
  }
}

internal spec fn texts_of(node: Node) -> [Text] {
  if node is :list(items) { return items.filter_map(item => item.node.text()) }
  if node.text() is some(text) { [text] } else { [] }
}

internal fn Node.member(self, field: Str) -> read Node? {
  if self is :object(members) { members.get(field) } else { none }
}

// The text of a member that may be a tag.
internal fn Node.tag(self, field: Str) -> Text? {
  if @member(field) is some(:string(quoted)) { json.unquote(quoted) } else { none }
}

// The version of the type that wrote this object. A type's first version writes none.
internal fn Node.version(self) -> Int {
  if @member(version_member) is some(:number(written)) and written.to_int() is some(version) {
    version
  } else {
    1
  }
}

internal fn Node.set_version(edit self, version: Int) {
  if version > 1 {
    @put(version_member, :number("{version}"))
  } else if @version() > 1 {
    @remove(version_member)
  }
}

internal fn Node.has_parts(self) -> Bool { self is :list(_) | :object(_) }

// The names of the members that have parts.
internal fn Node.containers(self) -> List<Text> {
  :object(members) = self else return []
  members.filter_map((field, node) => if node.has_parts() { some(copy field) } else { none })
}

internal fn Node.items(self) -> [Item] {
  if self is :list(items) { items } else { [] }
}

// Sets a member, and makes this an object if it was null.
internal fn Node.put(edit self, field: Str, take node: Node) {
  claim identical(@member(field), some(old node))
  claim every other: Text {
    other == field or identical(@member(other), (old self).member(other))
  }

  if self is not :object(_) { self = :object(Map()) }
  if edit self is :object(members) { members[field] = node }
}

internal fn Node.remove(edit self, field: Str) {
  if edit self is :object(members) { members.retain((name, _) => name != field) }
}
