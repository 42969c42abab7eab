// Writes a record as JSON, which is also how it's read into a type of the caller's.

import decimal
import json
import ./formats { Scalar }
import ./names
import ./nodes { Node }
import ./records { Record, Value }

// `names` has what the form called the value that starts at each offset of `text`. `versions` has
// those of a saved record's objects, by name, if they aren't the first.
internal type Document {
  internal readonly text: Text = "",
  names: List<(Int, Text)> = [],
  internal readonly versions: Map<Text, Int> = Map(),
}

// What wasn't shown is left out, as are the names in `skipped`. What was left blank is null.
internal fn Document.of(record: Record, skipped: Set<Text> = Set()) -> Document {
  var document = Document {}
  document.add_record(record, skipped)
  document
}

// A row that the form didn't send has no label, so what's in it has names such as `items[].qty`.
internal fn Document.of_node(record: Node) -> Document {
  var document = Document {}
  document.add_node(record, "")
  document
}

// What the form called the value at an offset. One of several choices has its control's name.
internal fn Document.name_at(self, offset: Int) -> Str {
  (@names.last_where(((start, _)) => start <= offset) else panic("the form starts at 0")).1
}

fn Document.add_record(edit self, record: Record, skipped: Set<Text>) {
  @names.push((@text.size, record.name))
  @text.add("\{")
  for member in record.members {
    if member.value is :not_shown or skipped.has(member.name) { continue }
    if not @text.ends_with("\{") { @text.add(",") }
    @text.add("{json.quote(member.field)}:")
    @names.push((@text.size, member.name))
    @add_value(member.value, skipped)
  }

  @text.add("}")
}

fn Document.add_value(edit self, value: Value, skipped: Set<Text>) {
  match value {
    :not_shown => panic("a member that wasn't shown is skipped")
    :blank => @text.add("null")
    :bool(is_ticked) => @text.add("{is_ticked}")
    :single(scalar) => @text.add(scalar_json(scalar))
    :multiple(scalars) => @text.add("[{scalars.map(scalar_json).join(",")}]")
    :group(record) => @add_record(record, skipped)
    :rows(rows) => {
      @text.add("[")
      for position, row in rows {
        if position > 0 { @text.add(",") }
        @add_record(row, skipped)
      }

      @text.add("]")
    }
  }
}

fn Document.add_node(edit self, node: Node, name: Str) {
  @names.push((@text.size, name))
  match node {
    :null => @text.add("null")
    :bool(is_true) => @text.add("{is_true}")
    :number(written) | :string(written) | :unparsed(written) => @text.add(written)
    :list(items) => {
      @text.add("[")
      for position, item in items {
        if position > 0 { @text.add(",") }
        @add_node(item.node, names.of_row(name, item.label else ""))
      }

      @text.add("]")
    }
    :object(members) => {
      if node.version() != 1 { @versions[name] = node.version() }
      @text.add("\{")
      for field, inner in members {
        if not @text.ends_with("\{") { @text.add(",") }
        @text.add("{json.quote(field)}:")
        @add_node(inner, names.of_field(name, field))
      }

      @text.add("}")
    }
  }
}

internal fn scalar_json(scalar: Scalar) -> Text {
  match scalar {
    :text(text) => json.quote(text)
    :integer(number) => "{number}"
    :decimal(units, places) => decimal.text(units, places)
    :date(date) => json.quote("{date}")
    :time(time) => json.quote("{time}")
  }
}
