// Compares the package with the model on one form. There are few names and texts, so that pairs
// often collide.
import formpairs { Pair }
import ../support/model { Control, Label, Model, Spec }

// The form has a box, a number and rows, and so has each of its rows, to this depth.
const depth = 2

fn fields(levels: Int) -> List<Spec> {
  var all: List<Spec> = [
    Spec { name: "box", kind: :control(Control { sort: :box }) },
    Spec { name: "qty", kind: :control(Control { sort: :number }) },
  ]

  if levels > 0 {
    all.push(Spec { name: "rows", kind: :rows(fields(levels - 1), false) })
  }

  all
}

table Word | text: Str {
  empty    | ""
  space    | " "
  zero     | "0"
  one      | "1"
  also_one | "1"
  junk     | "x"
}

type Leaf = box | qty | rows | stranger

data Sent { outer: Label?, inner: Label?, leaf: Leaf, word: Word }

// A label that's none means every row, and a leaf that's none means the whole of the row.
type Listed = top(Leaf) | in_row(Label?, Leaf?) | in_inner_row(Label?, Label?, Leaf?)

fn sent_name(sent: Sent) -> Text {
  var name = ""
  for label in [sent.outer, sent.inner] {
    if label is some(found) { name += "rows[{found.text}]." }
  }

  name + sent.leaf.name
}

fn row_name(label: Label?) -> Text { "rows[{label?.text else ""}]" }

fn leaf_name(leaf: Leaf?) -> Text {
  if leaf is some(found) { ".{found.name}" } else { "" }
}

// Returns none for a name that the schema doesn't have.
fn listed_name(listed: Listed) -> Text? {
  match listed {
    :top(:stranger) | :in_row(_, some(:stranger)) => none
    :in_inner_row(_, _, some(:stranger | :rows)) => none
    :top(leaf) => leaf.name
    :in_row(label, leaf) => row_name(label) + leaf_name(leaf)
    :in_inner_row(outer, inner, leaf) => "{row_name(outer)}.{row_name(inner)}{leaf_name(leaf)}"
  }
}

fn compare_sent(note: List<Text>, sent: [Sent]) {
  pairs = sent.map(one => Pair { name: sent_name(one), value: one.word.text })
  Model { fields: fields(depth), shown: :only(note), pairs }.compare()
}

test "it agrees with the model when everything was shown" (sent: List<Sent>) {
  compare_sent(["box", "qty", "rows"], sent)
}

test "it agrees with the model for any note" (listed: List<Listed>, sent: List<Sent>) {
  compare_sent(listed.filter_map(listed_name), sent)
}

// A long form nearly always has a problem, which would leave its record unchecked.
test "it agrees with the model on forms that are valid" (listed: List<Listed>, sent: List<Sent>) {
  valid = sent.filter(one => one.word is not :junk and (one.word is not :zero or one.leaf is :box))
  compare_sent(listed.filter_map(listed_name), valid)
}

test "no pair makes it panic, and the order of different names doesn't matter" (
  pairs: List<Pair>,
  sent: List<Sent>,
) {
  schema = model.schema_of(fields(depth))
  all = pairs + sent.map(one => Pair { name: sent_name(one), value: one.word.text })
  as_sent = formpairs.decode(schema, :all, all)
  sorted = formpairs.decode(schema, :all, all.sorted_by(pair => pair.name[..]))
  expect as_sent.problems == sorted.problems and as_sent.record() == sorted.record()
}
