// Something new inside a saved object of an older version, whose `upgrade` is handed it too.
import format { Flat }
import formpairs { Edit, Field, Saved, Schema }
import json { Json }
import ../support/helpers { edited }
import ../support/samples { Payment }
import ./shop {
  Card, Item, OldCard, OldItem, amount, by_card, edit_json, edit_of, fee, items, kind, old_items,
  pay,
}

// Each of these is itself at version 2. The first always had today's items and cases.
data OldCart is Json { items: List<Item>, pay: Payment<Card>? }
data Cart { items: List<Item>, pay: Payment<Card>?, is_open: Bool }

Cart is Json {
  is_saved = true
  version = 2

  fn upgrade(take old: OldCart) -> Cart { Cart { items: old.items, pay: old.pay, is_open: true } }
}

data OldTab is Json {
  items: List<OldItem>,
  fee: OldCard?,
  pay: Payment<OldCard>?,
  how: Flat<Payment<OldCard>>,
}

data Tab { items: List<Item>, fee: Card?, pay: Payment<Card>?, amount: Int }

Tab is Json {
  is_saved = true
  version = 2

  fn upgrade(take old: OldTab) -> Tab {
    Tab {
      items: old.items.map(item => Item { id: item.id, price: Int(item.price) * 100 }),
      fee: old.fee.map(in_cents),
      pay: if old.pay is some(:card(card)) { Payment.card(in_cents(card)) } else { Payment.cash },
      amount: if old.how.value is :card(card) { in_cents(card).amount } else { 0 },
    }
  }
}

fn in_cents(card: OldCard) -> Card { Card { amount: Int(card.amount) * 100 } }

test "something new of today's type isn't upgraded in a record of an older version" {
  cart = edit_json<Cart>(items, old_items, "items[1].price=250")
  expect cart is some(read) and read.items.map(item => item.price) == [700, 250]
  expect edit_json<Cart>(pay, old_items, "pay.kind=card&pay.amount=250")?.pay == by_card(250).pay
}

fn edit_old_tab(body: Str) -> Edit {
  text = `{"items":[{"id":1,"price":7}],"pay":{"kind":"cash"},"kind":"cash"}`
  edited(Saved.from_json(Schema.new([items, fee, pay, kind, amount]), text), :all, body)
}

test "it's a problem if the older version could only read it as a type that gets upgraded" {
  (body, name) = each(
    ("kind=cash&pay.kind=cash&items[4].price=250", "items[4]"),
    ("kind=cash&pay.kind=cash&fee.amount=250", "fee"),
    ("kind=cash&pay.kind=card&pay.amount=250", "pay"),
    ("kind=card&pay.kind=cash&amount=250", ""),
  )

  var form = edit_old_tab(body)
  expect form.to<Tab>() is none and form.problems.size == 1
  expect form.messages(name) == ["can't have anything new until the rest has been saved"]
}

test "the rest of such a record can still be edited" {
  var form = edit_old_tab("kind=cash&pay.kind=cash&items[0].id=1&items[0].price=8")
  expect form.to<Tab>()?.items == [Item { id: 1, price: 800 }]
}

data OldPass { days: Int?, renew: Bool }
data Pass { days: Int?, renew: Bool }
type OldEntry = pass(OldPass) | ticket
type Entry = pass(Pass) | ticket
data OldVisit is Json { entry: OldEntry }
data Visit { entry: Entry }

OldEntry is Json { tag = :member("kind") }
Entry is Json { tag = :member("kind") }

Visit is Json {
  is_saved = true
  version = 2

  fn upgrade(take old: OldVisit) -> Visit {
    :pass(pass) = old.entry else return Visit { entry: :ticket }
    Visit { entry: :pass(Pass { days: pass.days, renew: pass.renew }) }
  }
}

fn pick_a_pass(body: Str) -> Edit {
  entry = Field.group("entry", [kind, Field.single("days", :integer), Field.checkbox("renew")])
  saved = Saved.from_json(Schema.new([entry]), `{"entry":{"kind":"ticket"}}`)
  edited(saved, :all, "entry.kind=pass&{body}")
}

test "a new case that only an older version could read is accepted just if it's left blank" {
  var blank = pick_a_pass("entry.days=")
  expect blank.to<Visit>() == Visit { entry: :pass(Pass { days: none, renew: false }) }

  var filled = pick_a_pass(each("entry.days=3", "entry.renew=on"))
  expect filled.to<Visit>() is none and filled.problems.size == 1
  expect filled.messages("entry") == ["can't have anything new until the rest has been saved"]
}

data OldDoubled is Json { items: List<Item> }
data Doubled { items: List<Item> }

Doubled is Json {
  is_saved = true
  version = 2

  fn upgrade(take old: OldDoubled) -> Doubled {
    Doubled { items: old.items.map(item => Item { id: item.id, price: 2 * item.price }) }
  }
}

test "an older object's own upgrade may change what's new in it, unless it's read as today's first" {
  (text, body) = (`{"items":[{"stet_version":2,"id":1,"price":7}]}`, "items[1].price=250")
  expect edit_json<Doubled>(items, text, body) is some(cart)
    and cart.items.map(item => item.price) == [14, 500]
  expect edit_of(items, json.decode<Doubled>(text), body) is some(cart)
    and cart.items.map(item => item.price) == [14, 250]
}
