// A saved object is read as the version that it states.
import format { Flat }
import formpairs { Edit, Field, Saved, Schema }
import json { Json }
import ../support/helpers { described, edited }
import ../support/samples { Payment }
import ../support/unticking { unticked }
import ./shop { Basket, Order, by_card, edit_json, items, kind, old_items, pay, prices }

test "a saved object is read as the version that it states" {
  body = each("items[0].id=1&items[0].price=7&", "") + "items[1].price=250"
  expect prices(edit_json<Basket>(items, old_items, body)) == [700, 250]

  old_card = `{"pay":{"kind":"card","amount":7}}`
  expect edit_json<Order>(pay, old_card, "pay.kind=card&pay.amount=7") == by_card(700)
}

data OldMemo is Json { text: Text }
data Memo { words: Text? }
type Remark = memo(Memo) | silent
data Letter { remark: Remark, footer: Memo }

Remark is Json { tag = :member("kind") }
Letter is Json { is_saved = true }

Memo is Json {
  version = 2

  fn upgrade(take old: OldMemo) -> Memo { Memo { words: old.text } }
}

test "a case that wasn't picked has today's fields, and those that it was saved with" {
  remark = Field.group("remark", [kind, Field.single("words", :text)])
  saved = each(`{"kind":"memo","text":"a"}`, `{"kind":"silent"}`)
  text = `{"footer":{"text":"b"},"remark":` + saved + "}"
  expect edit_json<Letter>(remark, text, "remark.kind=silent&remark.words=")
    == Letter { remark: :silent, footer: Memo { words: "b" } }
}

test "a group that the type needs, and that's neither saved nor filled in, is today's" {
  footer = Field.group("footer", [Field.single("words", :text)])
  expect edit_json<Letter>(footer, `{"remark":{"kind":"silent"}}`, "footer.words=")?.footer
    == Memo { words: none }
}

type Quantity = Int where 1 <= it <= 99
data Number { number: Text }

data First is Json { qty: Text, news: Bool = false }
data Second { qty: Quantity, news: Bool?, pay: Payment<Number> }

Second is Json {
  is_saved = true
  version = 2

  fn upgrade(take old: First) -> Second { Second { qty: 1, news: old.news, pay: :cash } }
}

fn edit_second(body: Str) -> Edit {
  payment = Field.group("pay", [kind, Field.single("number", :text)])
  schema = Schema.new([Field.single("qty", :integer), Field.checkbox("news"), payment])
  own = Second { qty: 2, news: none, pay: :card(Number { number: "4242" }) }
  edited(Saved.of(schema, own), :only(["qty", "pay.kind"]), body)
}

test "a record is read as the version that it was saved in, and not as the first" {
  var valid = edit_second("qty=3&pay.kind=cash"), invalid = edit_second("qty=100&pay.kind=cash")
  expect valid.to<Second>() == Second { qty: 3, news: none, pay: :cash }
  expect invalid.to<Second>() is none and described(invalid.problems) == ["qty must be 1 to 99"]
}

type Open = cash | other(json.Unknown)
data Tip { qty: Int, how: Flat<Open> }

Open is Json { tag = :member("kind") }

Tip is Json {
  is_saved = true
  version = 2

  fn upgrade(take _old: First) -> Tip { Tip { qty: 0, how: Flat(Open.cash) } }
}

test "its version isn't taken for a field of a case that wasn't picked" {
  own = Tip { qty: 2, how: Flat(Open.cash) }
  var form = edited(Saved.of(Schema.new([]), own), :all, "")
  expect form.to<Tip>() is some(tip) and tip.qty == 2
}

type Brand = visa | amex
data Branded { number: Text, brand: Brand, save: Bool }
data Checkout is Json { pay: Payment<Branded> }
data Receipt { is_cash: Bool }

Receipt is Json {
  is_saved = true
  version = 2

  fn upgrade(take old: Checkout) -> Receipt { Receipt { is_cash: old.pay is :cash } }
}

test "a case is picked in the older version of itself that a saved record is read as" {
  payment = Field.group("pay", [
    Field.single("kind", :choice(["card", "cash"]), required: true),
    Field.single("number", :text),
    Field.single("brand", :choice(["visa", "amex"]), starts_as: "visa"),
    Field.checkbox("save"),
  ])

  saved = Saved.from_json(Schema.new([payment]), `{"pay":{"kind":"card","number":"4242"}}`)
  var form = edited(saved, :all, "pay.kind=cash")
  expect form.to<Receipt>() == Receipt { is_cash: true }
}

data Unticked is Json { kind: Text?, news: Bool = false }
data Subscriber { wants_news: Bool }

Subscriber is Json {
  is_saved = true
  version = 2

  fn upgrade(take old: Unticked) -> Subscriber { Subscriber { wants_news: old.news } }
}

test "a default can't untick a box in the older version of itself that a saved record is read as" {
  saved = Saved.from_json(Schema.new([Field.checkbox("news")]), "\{}")
  expect unticked<Subscriber>(:edited(edited(saved, :only([]), ""))) == "news"
}
