// What `to` does with the saved values of a case that an edit picks or leaves.
import formpairs { Controls, Edit, Field, Saved, Schema }
import json { Json }
import ../support/helpers { edit_refusals, edited }
import ../support/samples { Payment }

data Card { number: Text, token: Text? }
data Checkout is Json { pay: Payment<Card> }
data Part { id: Int?, how: Payment<Card> }
data Split is Json { parts: List<Part> }

const payment: List<Field> = [
  Field.single("kind", :choice(["card", "cash"]), required: true),
  Field.single("number", :text),
]

const by_card = `{"pay":{"kind":"card","number":"4242"}}`

fn edit_pay(text: Str, shown: Controls, body: Str) -> Edit {
  edited(Saved.from_json(Schema.new([Field.group("pay", payment)]), text), shown, body)
}

test "a saved field that wasn't shown is read if its case is picked, and else skipped" {
  var card = edit_pay(by_card, :only(["pay.kind"]), "pay.kind=card")
  expect card.to<Checkout>() == Checkout { pay: :card(Card { number: "4242", token: none }) }

  var cash = edit_pay(by_card, :only(["pay.kind"]), "pay.kind=cash")
  expect cash.to<Checkout>() == Checkout { pay: :cash }
  expect cash.json() == by_card.replace("card", "cash")
}

test "one that was shown has to be left blank" {
  expect edit_refusals<Checkout>(edit_pay(by_card, :all, "pay.kind=cash&pay.number=4242"))
    == ["pay.number must be left blank for this choice"]
  expect edit_refusals<Checkout>(edit_pay(by_card, :all, "pay.kind=cash&pay.number=")) == []
}

test "picking a case whose field was never saved, and leaving that blank, is a problem" {
  form = edit_pay(`{"pay":{"kind":"cash"}}`, :all, "pay.kind=card&pay.number=")
  expect edit_refusals<Checkout>(form) == ["pay.number is required"]
}

test "a saved tag picks its case, and what's skipped may be outside the schema" {
  stale = `{"pay":{"kind":"cash","number":"4242","token":"t"}}`
  var form =
    each(edit_pay(stale, :only([]), ""), edited(Saved.from_json(Schema.new([]), stale), :all, ""))

  expect form.to<Checkout>() == Checkout { pay: :cash }
}

test "a saved member that no case has isn't skipped" {
  form = edit_pay(`{"pay":{"kind":"card","memo":1}}`, :only(["pay.kind"]), "pay.kind=cash")
  expect edit_refusals<Checkout>(form) fails json.Error { path: "pay.memo", .. }
}

type Bill = split(Split) | later

Bill is Json { tag = :member("when") }

fn edit_bill(extra: List<Field>, body: Str) -> Edit {
  part = [Field.single("id", :integer), Field.group("how", payment)] + extra
  schema = Schema.new([Field.single("when", :text), Field.rows("parts", part, key: "id")])
  text = `{"when":"split","parts":[{"id":1,"how":{"kind":"cash","number":"4242"}}]}`
  edited(Saved.from_json(schema, text), :all, body)
}

test "nothing in a row that wasn't sent has to be left blank" {
  expect edit_refusals<Bill>(edit_bill([], "when=" + each("split", "later"))) == []

  row = "parts[3].id=1&parts[3].how.kind=cash"
  expect edit_refusals<Bill>(edit_bill([], "when=later&{row}"))
    == ["parts must be left blank for this choice"]
  expect edit_refusals<Bill>(edit_bill([], "when=split&{row}&parts[3].how.number=4242"))
    == ["parts[3].how.number must be left blank for this choice"]
}

test "a shown field that no case has is the caller's mistake, even if it's missing and blank" {
  body = "when={each("split", "later")}&parts[3].id=1&parts[3].how.kind=cash"
  expect edit_refusals<Bill>(edit_bill([Field.single("memo", :text)], body)) fails json.Error {
    path,
    ..,
  } and path.ends_with("].memo")
}
