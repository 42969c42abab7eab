// The types that record versions, which the tests in this folder share.
import formpairs { Controls, Field, Saved, Schema }
import json { Json }
import ../support/helpers { edited }
import ../support/samples { Payment }

// These were in dollars, and are now in cents.
pub data OldCard is Json { amount: u32 }
pub data Card { amount: Int }
pub data OldItem is Json { id: Int?, price: u32 }
pub data Item { id: Int?, price: Int }

pub Card is Json {
  version = 2

  fn upgrade(take old: OldCard) -> Card { Card { amount: Int(old.amount) * 100 } }
}

pub Item is Json {
  version = 2

  fn upgrade(take old: OldItem) -> Item { Item { id: old.id, price: Int(old.price) * 100 } }
}

pub data Order { pay: Payment<Card> }
pub data Bill { fee: Card? }
pub data Basket { items: List<Item> }

pub Order is Json { is_saved = true }
pub Bill is Json { is_saved = true }
pub Basket is Json { is_saved = true }

pub const amount = Field.single("amount", :integer)
pub const kind = Field.single("kind", :text)
pub const pay = Field.group("pay", [kind, amount])
pub const fee = Field.group("fee", [amount])

pub const items =
  Field.rows("items", [Field.single("id", :integer), Field.single("price", :integer)], key: "id")

pub fn edit_of<T: Json + Owned>(field: Field, own: T, body: Str) -> T? {
  var form = edited(Saved.of(Schema.new([field]), own), :all, body)
  form.to<T>()
}

pub fn edit_json<T: Json + Owned>(
  field: Field,
  text: Str,
  body: Str,
  shown: Controls = :all,
) -> T? {
  var form = edited(Saved.from_json(Schema.new([field]), text), shown, body)
  form.to<T>()
}

pub fn by_card(cents: Int) -> Order { Order { pay: :card(Card { amount: cents }) } }

pub fn prices(basket: Basket?) -> List<Int> {
  (basket else return []).items.map(item => item.price)
}

pub const old_items = `{"items":[{"id":1,"price":7}]}`
