// Whatever a form creates is read as today's version, and is never upgraded.
import formpairs { Field, Saved, Schema }
import json { Json }
import ../support/helpers { decoded, edited }
import ./shop {
  Basket, Bill, Card, Item, Order, amount, by_card, edit_json, edit_of, fee, items, kind, pay,
  prices,
}

test "a whole new record isn't upgraded" {
  var form = decoded([pay], :all, "pay.kind=card&pay.amount=250")
  expect form.to<Order>() == by_card(250)
}

test "nor is a newly picked case" {
  saved = each(Order { pay: :cash }, by_card(7))
  expect edit_of(pay, saved, "pay.kind=card&pay.amount=250") == by_card(250)
}

test "a case that has a version can be left for one that has none" {
  expect edit_of(pay, by_card(7), "pay.kind=cash&pay.amount=") == Order { pay: :cash }
}

test "a group that wasn't saved isn't upgraded" {
  expected = Bill { fee: Card { amount: 250 } }
  expect edit_of(fee, Bill { fee: none }, "fee.amount=250") == expected
  expect edit_json<Bill>(fee, `{"fee":null}`, "fee.amount=250") == expected
}

test "nor is a new row" {
  basket = Basket { items: [Item { id: 1, price: 7 }] }
  body = "items[0].id=1&items[0].price=250&items[1].price=250"
  expect prices(edit_of(items, basket, body)) == [250, 250]
}

data Tip { amount: Int }
data Holding<Fee> { amount: Int?, fee: Fee }

type Deal =
  | debit(Card)
  | credit(Card)
  | loan(Holding<Card>)
  | lease(Holding<Card>)
  | gift(Holding<Tip>)
  | waived

data Deals { deal: Deal }

Deal is Json { tag = :member("kind") }
Deals is Json { is_saved = true }

fn edit_deal(saved: Str, body: Str) -> Deal? {
  deal = Field.group("deal", [kind, amount, fee])
  edit_json<Deals>(deal, "\{\"deal\":{saved}}", body)?.deal
}

fn holding(cents: Int) -> Holding<Card> { Holding { amount: none, fee: Card { amount: cents } } }

test "a case is newly picked even if the saved one holds the same type" {
  expect edit_deal(`{"kind":"debit","amount":7}`, "deal.kind=credit&deal.amount=250")
    == :credit(Card { amount: 250 })
}

test "a saved group in a newly picked case keeps its version, unless its type is another" {
  (to_lease, old_fee) = ("deal.kind=lease&deal.fee.amount=7", `","fee":{"amount":7}}`)
  expect edit_deal(`{"kind":"` + each("loan", "waived") + old_fee, to_lease) == :lease(holding(700))
  expect edit_deal(`{"kind":"gift` + old_fee, to_lease) == :lease(holding(7))

  todays = `{"kind":"loan","fee":{"stet_version":2,"amount":7}}`
  expect edit_deal(todays, "deal.kind=gift&deal.fee.amount=7")
    == :gift(Holding { amount: none, fee: Tip { amount: 7 } })
}

test "a group that a newly picked case gives another type isn't upgraded even if it wasn't shown" {
  gift = Deals { deal: :gift(Holding { amount: none, fee: Tip { amount: 7 } }) }
  expect edit_of(Field.group("deal", [kind]), gift, "deal.kind=loan")?.deal == :loan(holding(7))
}

test "`json` gives a newly picked case no version, and leaves the old one's on it" {
  schema = Schema.new([pay])
  to_card = edited(Saved.of(schema, Order { pay: :cash }), :all, "pay.kind=card&pay.amount=250")
  expect to_card.json() == `{"pay":{"kind":"card","amount":250}}`

  var to_cash = edited(Saved.of(schema, by_card(7)), :all, "pay.kind=cash&pay.amount=")
  expect to_cash.to<Order>() == Order { pay: :cash }
  expect to_cash.json() == `{"pay":{"kind":"cash","stet_version":2,"amount":null}}`
}
