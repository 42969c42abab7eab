// A type whose JSON doesn't record its version is read as today's.
import formpairs { Field, Saved, Schema }
import json { Json }
import ../support/helpers { decoded, edited }
import ../support/samples { Payment }

data Named is Json { name: Text }
data Counted is Json { qty: Text }
data Number { number: Text }
type Quantity = Int where 1 <= it <= 99

// These are saved inside a Store, so by themselves they have no version in their JSON.
data Quiet { name: Text, news: Bool = false }
data Keen { name: Text, news: Bool = true }
data Payer { name: Text, pay: Payment<Number> }
data Buyer { qty: Quantity }
data Store { quiet: Quiet, keen: Keen, payer: Payer, buyer: Buyer }

Store is Json { is_saved = true }

Quiet is Json {
  version = 2

  fn upgrade(take old: Named) -> Quiet { Quiet { name: old.name } }
}

Keen is Json {
  version = 2
  omits_defaults = true

  fn upgrade(take old: Named) -> Keen { Keen { name: old.name } }
}

Payer is Json {
  version = 2

  fn upgrade(take old: Named) -> Payer { Payer { name: old.name, pay: :cash } }
}

Buyer is Json {
  version = 2

  fn upgrade(take _old: Counted) -> Buyer { Buyer { qty: 1 } }
}

test "the users are ones that a store upgrades" {
  text = `{"quiet":{"name":"a"},"keen":{"name":"a"},"payer":{"name":"a"},"buyer":{"qty":"7"}}`
  expect json.decode<Store>(text).buyer == Buyer { qty: 1 }
}

const subscriber: List<Field> = [Field.single("name", :text), Field.checkbox("news")]

test "a box that a later version added can't be unticked by its default" {
  var form = decoded(subscriber, :only(["name"]), "name=a")
  expect form.to<Quiet>() fails json.Error { path: "news", cause: :missing, .. }
}

test "one whose default is true and left out is shown ticked" {
  saved = Saved.of(Schema.new(subscriber), Keen { name: "a" })
  expect saved.first_showing().is_ticked("news")

  var ticked = edited(saved, :all, "name=a&news=on"), unticked = edited(saved, :all, "name=a")
  expect ticked.to<Keen>()?.news == true and unticked.to<Keen>()?.news == false
}

test "a case that the first version lacked can be picked" {
  pay = Field.group("pay", [Field.single("kind", :text), Field.single("number", :text)])
  fields: List<Field> = [Field.single("name", :text), pay]
  body = "name=a&pay.kind=cash&pay.number="
  saved = Saved.of(Schema.new(fields), Payer { name: "a", pay: :card(Number { number: "1" }) })

  var form = decoded(fields, :all, body), changed = edited(saved, :all, body)
  expect form.to<Payer>() == Payer { name: "a", pay: :cash }
  expect changed.to<Payer>() == Payer { name: "a", pay: :cash }
}

test "a value is judged by today's type" {
  fields: List<Field> = [Field.single("qty", :integer)]
  var high = decoded(fields, :all, "qty=100"), low = decoded(fields, :all, "qty=10")
  expect high.to<Buyer>() is none and high.messages("qty") == ["must be 1 to 99"]
  expect low.to<Buyer>() == Buyer { qty: 10 }
}
