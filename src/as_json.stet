// Writes a record as JSON, which is also how it's read into a type of the caller's.

import json
import ./formats { scalar_json }
import ./names { Step }
import ./nodes { Node, no_node }
import ./records { Record, Value }

// `marks` has one for each value, in the order of `text`.
internal type Document { internal readonly text: Text = "", marks: List<Mark> = [] }

// `node` is null unless the document is of an updated record.
data Mark { start: Size, name: Name, node: read Node }

// A name in an updated record is one step from that of an earlier mark. It's only spelled out when
// it's asked for, or a row's long label would be copied for each value that's saved in the row.
type Name = whole(Str) | inside(outer: Size, step: Step)

// What wasn't shown is left out, as are the names in `skipped`. What was left blank is null.
internal fn Document.of(record: Record, skipped: Set<Text> = Set()) -> Document {
  var document = Document {}
  document.add_record(record, skipped)
  document
}

// A row that the form didn't send has no label, so what's in it has names such as `items[].qty`.
internal fn Document.of_node(record: Node) -> Document {
  var document = Document {}
  document.add_node(record, :whole(""))
  document
}

// What the form called the value at an offset. One of several choices has its control's name.
internal fn Document.name_at(self, offset: Int) -> Text {
  var name = ""
  for mark in @marks_to(offset) {
    name = match mark.name {
      :whole(whole) => whole
      :inside(_, step) => names.of_step(name, step)
    }
  }

  name
}

// What an updated record has after each step of that name, starting with the whole of it.
internal fn Document.nodes_to(self, offset: Int) -> List<read Node> {
  @marks_to(offset).map(mark => mark.node)
}

// The mark of the value at an offset, after those that it's inside.
fn Document.marks_to(self, offset: Int) -> List<Mark> {
  var found = List<Mark>(), wanted = @marks.find_last_where(mark => mark.start <= offset)
  for at, mark in reverse @marks {
    if at != wanted { continue }
    found.push(mark)
    wanted = if mark.name is :inside(outer, _) { outer } else { none }
  }

  found.reversed()
}

fn Document.mark(edit self, name: Name, node: read Node = no_node) {
  from name, node

  @marks.push(Mark { start: @text.size, name, node })
}

fn Document.add_record(edit self, record: Record, skipped: Set<Text>) {
  from record

  @mark(:whole(record.name))
  @text.add("\{")
  for member in record.members {
    if member.value is :not_shown or skipped.has(member.name) { continue }
    if not @text.ends_with("\{") { @text.add(",") }
    @text.add("{json.quote(member.field)}:")
    @mark(:whole(member.name))
    @add_value(member.value, skipped)
  }

  @text.add("}")
}

fn Document.add_value(edit self, value: Value, skipped: Set<Text>) {
  from value

  match value {
    :not_shown => panic("a member that wasn't shown is skipped")
    :blank => @text.add("null")
    :bool(is_ticked) => @text.add("{is_ticked}")
    :single(scalar) => @text.add(scalar_json(scalar))
    :multiple(scalars) => @text.add("[{scalars.map(scalar_json).join(",")}]")
    :group(record) => @add_record(record, skipped)
    :rows(rows) => {
      @text.add("[")
      for position, row in rows {
        if position > 0 { @text.add(",") }
        @add_record(row, skipped)
      }

      @text.add("]")
    }
  }
}

fn Document.add_node(edit self, node: Node, name: Name) {
  from node, name

  outer = @marks.size
  @mark(name, node)
  match node {
    :null => @text.add("null")
    :bool(is_true) => @text.add("{is_true}")
    :number(written) | :string(written) | :unparsed(written) => @text.add(written)
    :list(items) => {
      @text.add("[")
      for position, item in items {
        if position > 0 { @text.add(",") }
        @add_node(item.node, :inside(outer, :row(item.label else "")))
      }

      @text.add("]")
    }
    :object(members) => {
      @text.add("\{")
      for field, inner in members {
        if not @text.ends_with("\{") { @text.add(",") }
        @text.add("{json.quote(field)}:")
        @add_node(inner, :inside(outer, :field(field)))
      }

      @text.add("}")
    }
  }
}
