// Writes a record as JSON, which is also how it's read into a type of the caller's.

import json
import ./formats { add_scalar_json, scalar_json }
import ./nodes { Node }
import ./parts { Link, Part }
import ./records { Value }

// `marks` has one for each value, in the order of `text`, so that an error can be traced to its
// name. `depth` is how many values are open.
internal type Document {
  internal readonly text: Text = "",
  keeps_marks: Bool = true,
  marks: List<Mark> = [],
  depth: Int = 0,
}

// A value is inside the last one before it that's less deep. The whole record has no link.
data Mark { start: Size, depth: Int, link: Link?, node: read Node }

// What wasn't shown is left out of a submission, and what was left blank is null.
internal fn text_of(record: Part) -> Text {
  var document = Document { keeps_marks: false }
  document.add(record, none)
  take document.text
}

internal fn Document.new() -> Document { Document {} }

// Writes the whole of a value.
// allow(may-not-terminate): each call has a smaller part of the record.
internal fn Document.add(edit self, part: Part, link: Link?) {
  from part, link

  @open(part, link)
  for position in 0..part.size() {
    (inward, inner) = part.child(position)
    if not inner.is_absent() { @add(inner, inward) }
  }

  @close(part)
}

// Writes a value inside the one that's open, as far as its own members or rows.
internal fn Document.open(edit self, part: Part, link: Link?) {
  from part, link

  if link is not none and not @text.ends_with("\{") and not @text.ends_with("[") { @text.add(",") }
  if link is some(:field(field)) {
    json.quote_into(edit @text, field)
    @text.add(":")
  }

  if @keeps_marks {
    @marks.push(Mark { start: @text.size, depth: @depth, link, node: part.as_node() })
  }

  @depth += 1

  match part {
    :record(_) | :node(:object(_)) => @text.add("\{")
    :rows(_) | :node(:list(_)) => @text.add("[")
    :answer(value) => add_answer(edit @text, value)
    :node(:null) => @text.add("null")
    :node(:bool(is_true)) => @text.add("{is_true}")
    :node(:number(written) | :string(written) | :unparsed(written)) => @text.add(written)
    :not_shown | :missing => panic("what's absent isn't written")
  }
}

internal fn Document.close(edit self, part: Part) {
  if part.is_object() { @text.add("}") }
  if part.is_list() { @text.add("]") }
  @depth -= 1
}

fn add_answer(edit text: Text, value: Value) {
  match value {
    :blank => text.add("null")
    :bool(is_ticked) => text.add("{is_ticked}")
    :single(scalar) => add_scalar_json(edit text, scalar)
    :multiple(scalars) => text.add("[{scalars.map(scalar_json).join(",")}]")
    :not_shown | :group(_) | :rows(_) => panic("it's the value of a control that was shown")
  }
}

// What the form called the value at an offset. A row that it didn't send has no label, so what's in
// it has names such as `items[].qty`.
internal fn Document.name_at(self, offset: Int) -> Text {
  var name = ""
  for mark in @marks_to(offset) {
    if mark.link is some(link) { name = link.name_in(name) }
  }

  name
}

// What an updated record has after each step of that name, starting with the whole of it.
internal fn Document.nodes_to(self, offset: Int) -> List<read Node> {
  @marks_to(offset).map(mark => mark.node)
}

// The mark of the value at an offset, after those that it's inside.
fn Document.marks_to(self, offset: Int) -> List<Mark> {
  var found = List<Mark>()
  for mark in reverse @marks {
    is_around = if found.last() is some(inner) {
      mark.depth < inner.depth
    } else {
      mark.start <= offset
    }

    if is_around { found.push(mark) }
  }

  found.reversed()
}
