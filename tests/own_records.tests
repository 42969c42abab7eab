// Editing a saved record whose type has its own way of writing JSON.
import formpairs { Edit, Field, Saved, Schema }
import json { Json }
import ./orders { edited, problems_of }

type Quantity = Int where 1 <= it <= 99
data Card { number: Text }
type Payment = card(Card) | cash

Payment is Json { tag = :member("kind") }

data First is Json { qty: Text, news: Bool = false }
data Second { qty: Quantity, news: Bool?, pay: Payment }

Second is Json {
  is_saved = true
  version = 2

  fn upgrade(take old: First) -> Second { Second { qty: 1, news: old.news, pay: :cash } }
}

fn edit_second(body: Str) -> Edit {
  pay = Field.group("pay", [Field.single("kind", :text), Field.single("number", :text)])
  schema = Schema.new([Field.single("qty", :integer), Field.checkbox("news"), pay])
  own = Second { qty: 2, news: none, pay: :card(Card { number: "4242" }) }
  edited(Saved.of(schema, own), :only(["qty", "pay.kind"]), body)
}

test "a record is read as the version that it was saved in, and not as the first" {
  var valid = edit_second("qty=3&pay.kind=cash"), invalid = edit_second("qty=100&pay.kind=cash")
  expect valid.to<Second>() == Second { qty: 3, news: none, pay: :cash }
  expect invalid.to<Second>() is none and problems_of(invalid) == ["qty must be 1 to 99"]
}
