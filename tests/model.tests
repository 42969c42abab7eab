// Compares the package with a slow model of one form, which is written from the spec's words and
// uses none of the package's code. There are few names and texts, so that pairs often collide.
import formpairs { Field, Pair, Schema }

// The form has a box, a number and rows, and so has each of its rows, to this depth.
const depth = 2

fn fields(levels: Int) -> List<Field> {
  var all: List<Field> = [Field.checkbox("box"), Field.single("qty", :integer)]
  if levels > 0 { all.push(Field.rows("rows", fields(levels - 1))) }
  all
}

// These are in numeric order, which isn't their order as text.
table Label | text: Str {
  two       | "2"
  nine      | "9"
  padded    | "09"
  ten       | "10"
}

table Word | text: Str {
  empty    | ""
  space    | " "
  zero     | "0"
  one      | "1"
  also_one | "1"
  junk     | "x"
}

type Leaf = box | qty | rows | stranger

data Sent { outer: Label?, inner: Label?, leaf: Leaf, word: Word }

// A label that's none means every row, and a leaf that's none means the whole of the row.
type Listed = top(Leaf) | in_row(Label?, Leaf?) | in_inner_row(Label?, Label?, Leaf?)

fn sent_name(sent: Sent) -> Text {
  var name = ""
  for label in [sent.outer, sent.inner] {
    if label is some(found) { name += "rows[{found.text}]." }
  }

  name + sent.leaf.name
}

fn row_name(label: Label?) -> Text { "rows[{label?.text else ""}]" }

fn leaf_name(leaf: Leaf?) -> Text {
  if leaf is some(found) { ".{found.name}" } else { "" }
}

// Returns none for a name that the schema doesn't have.
fn listed_name(listed: Listed) -> Text? {
  match listed {
    :top(:stranger) | :in_row(_, some(:stranger)) => none
    :in_inner_row(_, _, some(:stranger | :rows)) => none
    :top(leaf) => leaf.name
    :in_row(label, leaf) => row_name(label) + leaf_name(leaf)
    :in_inner_row(outer, inner, leaf) => "{row_name(outer)}.{row_name(inner)}{leaf_name(leaf)}"
  }
}

// Whether a name in the note is this name or the start of it, where [] matches any label.
fn covers(listed: [u8], name: [u8]) -> Bool {
  if listed.is_empty() { return true }
  if listed.starts_with("[]") and name.starts_with("[") {
    return covers(listed[2..], name[name.find_or_end(']') + 1..])
  }

  name.first() == listed[0] and covers(listed[1..], name[1..])
}

data Model { note: List<Text>, pairs: List<Pair> }

fn Model.is_shown(self, name: Str) -> Bool { @note.any(listed => covers(listed, name)) }

// Whether any control in any row of a list was shown.
fn Model.is_partly_shown(self, list: Str, levels: Int) -> Bool {
  levels > 0 and Label.all.any(label => {
    row = "{list}[{label.text}]"
    @is_shown("{row}.box") or @is_shown("{row}.qty") or @is_partly_shown("{row}.rows", levels - 1)
  })
}

fn Model.texts(self, name: Str) -> List<Text> {
  @pairs.filter(pair => pair.name == name and @is_shown(name)).map(pair => pair.value)
}

// `json` is only right if there are no problems.
data Expected { json: Text, problems: List<Text>, is_touched: Bool }

fn Model.expected(self, prefix: Str, levels: Int) -> Expected {
  var members = List<Text>(), problems = List<Text>()

  ticks = @texts("{prefix}box")
  if @is_shown("{prefix}box") { members.push(`"box":` + "{ticks.has("1")}") }
  if ticks.has("x") { problems.push("{prefix}box") }

  numbers = Set.of(@texts("{prefix}qty").filter(text => not text.is_blank())).keys()
  if @is_shown("{prefix}qty") { members.push(`"qty":` + (numbers.first() else "null")) }
  if numbers.size > 1 or numbers.has("x") { problems.push("{prefix}qty") }

  var rows = List<Text>()
  if @is_partly_shown("{prefix}rows", levels) {
    for label in Label.all {
      row = @expected("{prefix}rows[{label.text}].", levels - 1)
      if row.is_touched { rows.push(row.json) }
      problems += row.problems
    }

    members.push(`"rows":[` + rows.join(",") + "]")
  }

  is_touched = ticks.has("1") or ticks.has("x") or not numbers.is_empty() or not rows.is_empty()
  Expected { json: "\{{members.join(",")}}", problems, is_touched }
}

fn compare(note: List<Text>, sent: [Sent]) {
  pairs = sent.map(one => Pair { name: sent_name(one), value: one.word.text })
  submission = formpairs.decode(Schema.new(fields(depth)), :only(note), pairs)
  model = Model { note, pairs }
  expected = model.expected("", depth)

  expect submission.problems.map(problem => problem.name) == expected.problems
  expect submission.json() == if expected.problems.is_empty() { some(expected.json) } else { none }
  for index, pair in pairs {
    is_used = sent[index].leaf is :box | :qty and model.is_shown(pair.name)
    expect submission.raw.ignored.has(pair.name) == not is_used
    expect submission.raw.texts(pair.name) == if is_used { model.texts(pair.name) } else { [] }
  }
}

test "it agrees with the model when everything was shown" (sent: List<Sent>) {
  compare(["box", "qty", "rows"], sent)
}

test "it agrees with the model for any note" (listed: List<Listed>, sent: List<Sent>) {
  compare(listed.filter_map(listed_name), sent)
}

// A long form nearly always has a problem, which would leave its record unchecked.
test "it agrees with the model on forms that are valid" (listed: List<Listed>, sent: List<Sent>) {
  valid = sent.filter(one => one.word is not :junk and (one.word is not :zero or one.leaf is :box))
  compare(listed.filter_map(listed_name), valid)
}

test "no pair makes it panic, and the order of different names doesn't matter" (
  pairs: List<Pair>,
  sent: List<Sent>,
) {
  schema = Schema.new(fields(depth))
  all = pairs + sent.map(one => Pair { name: sent_name(one), value: one.word.text })
  as_sent = formpairs.decode(schema, :all, all)
  sorted = formpairs.decode(schema, :all, all.sorted_by(pair => pair.name[..]))
  expect as_sent.problems == sorted.problems and as_sent.record() == sorted.record()
}
