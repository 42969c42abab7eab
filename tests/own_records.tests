// Editing a saved record whose type has its own way of writing JSON.
import format { Flat }
import formpairs { Edit, Field, Saved, Schema }
import json { Json }
import ./support/helpers { described, edited }
import ./support/samples { Payment }

type Quantity = Int where 1 <= it <= 99
data Card { number: Text }

data First is Json { qty: Text, news: Bool = false }
data Second { qty: Quantity, news: Bool?, pay: Payment<Card> }

Second is Json {
  is_saved = true
  version = 2

  fn upgrade(take old: First) -> Second { Second { qty: 1, news: old.news, pay: :cash } }
}

fn edit_second(body: Str) -> Edit {
  pay = Field.group("pay", [Field.single("kind", :text), Field.single("number", :text)])
  schema = Schema.new([Field.single("qty", :integer), Field.checkbox("news"), pay])
  own = Second { qty: 2, news: none, pay: :card(Card { number: "4242" }) }
  edited(Saved.of(schema, own), :only(["qty", "pay.kind"]), body)
}

test "a record is read as the version that it was saved in, and not as the first" {
  var valid = edit_second("qty=3&pay.kind=cash"), invalid = edit_second("qty=100&pay.kind=cash")
  expect valid.to<Second>() == Second { qty: 3, news: none, pay: :cash }
  expect invalid.to<Second>() is none and described(invalid.problems) == ["qty must be 1 to 99"]
}

type Open = cash | other(json.Unknown)
data Tip { qty: Int, how: Flat<Open> }

Open is Json { tag = :member("kind") }

Tip is Json {
  is_saved = true
  version = 2

  fn upgrade(take _old: First) -> Tip { Tip { qty: 0, how: Flat(Open.cash) } }
}

test "its version isn't taken for a field of a case that wasn't picked" {
  own = Tip { qty: 2, how: Flat(Open.cash) }
  var form = edited(Saved.of(Schema.new([]), own), :all, "")
  expect form.to<Tip>() is some(tip) and tip.qty == 2
}

type Usd = Decimal(2)

data Line { id: Int = 0, gift: Bool = true }

data Terse {
  news: Bool = true,
  title: Text = "Dr",
  fee: Usd = 1.50,
  tags: List<Text> = [],
  lines: List<Line>,
}

Line is Json { omits_defaults = true }
Terse is Json { omits_defaults = true }

fn saved_terse(own: Terse) -> Saved {
  schema = Schema.new([
    Field.checkbox("news"),
    Field.single("title", :text),
    Field.single("fee", :decimal(2)),
    Field.multiple("tags", :text),
    Field.rows("lines", [Field.single("id", :integer), Field.checkbox("gift")], key: "id"),
  ])

  Saved.of(schema, own)
}

test "a default that the type leaves out of its JSON is still a saved value" {
  own = Terse { lines: [Line {}, Line { id: 1, gift: false }] }
  raw = saved_terse(own).first_showing()
  expect raw.is_ticked("news") and raw.text("title") == "Dr" and raw.text("fee") == "1.50"
  expect raw.text("lines[0].id") == "0" and raw.is_ticked("lines[0].gift")
  expect not raw.is_ticked("lines[1].gift")

  var form = edited(saved_terse(own), :only(["title"]), "title=Dr")
  expect form.to<Terse>() == own
}

data Bare { code: Int }
type Tagged = line(Line) | bare(Bare)

Tagged is Json { tag = :member("kind") }

test "but another case's default isn't" {
  schema = Schema.new([Field.checkbox("gift")])
  expect Saved.of(schema, Tagged.line(Line {})).first_showing().is_ticked("gift")
  expect not Saved.of(schema, Tagged.bare(Bare { code: 1 })).first_showing().is_ticked("gift")
}
