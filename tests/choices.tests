// What `to` does when a field of the form picks one of a type's cases.
import formpairs { Controls, Field, Schema, Submission }
import json { Json }
import url

type Brand = visa | amex
data Card { number: Text, brand: Brand, save: Bool }
type Payment = card(Card) | cash
data Checkout is Json { pay: Payment }
data Split is Json { pays: List<Payment> }

Payment is Json { tag = :member("kind") }

const payment: List<Field> = [
  Field.single("kind", :choice(["card", "cash"]), required: true),
  Field.single("number", :text),
  Field.single("brand", :choice(["visa", "amex"]), starts_as: "visa"),
  Field.checkbox("save"),
]

const pay = Field.group("pay", payment)

fn decoded(field: Field, body: Str, shown: Controls = :all) -> Submission {
  formpairs.decode(Schema.new([field]), shown, url.parse_query(body))
}

fn problems<T: Json + Owned>(field: Field, body: Str) -> List<Text> {
  var submission = decoded(field, body)
  typed = submission.to<T>()
  expect (typed is none) == (submission.problems.size > 0)
  submission.problems.map(problem => "{problem}")
}

fn unwanted(name: Str) -> List<Text> { ["{name} must be left blank for this choice"] }

test "picking cash skips the card's fields if they were left alone" {
  var submission = decoded(pay, each("pay.kind=cash&pay.number=&pay.brand=visa", "pay.kind=cash"))
  expect submission.to<Checkout>() == Checkout { pay: :cash }
  expect submission.problems == []
}

test "picking a card reads them" {
  var submission = decoded(pay, "pay.kind=card&pay.number=4242&pay.brand=visa")
  expect submission.to<Checkout>()
    == Checkout { pay: :card(Card { number: "4242", brand: :visa, save: false }) }
}

test "the JSON still has what `to` skipped" {
  var submission = decoded(pay, "pay.kind=cash&pay.brand=visa")
  expect submission.to<Checkout>() is not none
  expect submission.json() == `{"pay":{"kind":"cash","number":null,"brand":"visa","save":false}}`
}

test "the first of another case's fields that was filled in is a problem" {
  var submission = decoded(pay, "pay.kind=cash&pay.save=on&pay.number=4242&pay.brand=visa")
  expect submission.to<Checkout>() is none
  expect submission.problems.map(problem => "{problem}") == unwanted("pay.number")
  expect submission.raw.text("pay.number") == "4242"
  expect problems<Checkout>(pay, "pay.kind=cash&pay.brand=amex") == unwanted("pay.brand")
}

test "in a list, that problem has the row's label" {
  body = "pays[2].kind=cash&pays[5].kind=&pays[8].kind=cash&pays[8].save=on"
  expect problems<Split>(Field.rows("pays", payment), body) == unwanted("pays[8].save")
}

test "a field that no case has is the caller's mistake, whatever else was filled in" {
  with_memo = Field.group("pay", payment + [Field.single("memo", :text)])
  body = "pay.kind=cash&pay.memo=" + each("", "&pay.number=4242")
  expect problems<Checkout>(with_memo, body) fails json.Error { .. }
}
