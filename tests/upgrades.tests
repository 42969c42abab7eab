// What's upgraded, and what isn't, in a type that records versions.
import format { Flat }
import formpairs { Controls, Edit, Field, Saved, Schema }
import json { Json }
import url
import ./support/helpers { edited }
import ./support/samples { Payment }

// These were in dollars, and are now in cents.
data OldCard is Json { amount: u32 }
data Card { amount: Int }
data OldItem is Json { id: Int?, price: u32 }
data Item { id: Int?, price: Int }

Card is Json {
  version = 2

  fn upgrade(take old: OldCard) -> Card { Card { amount: Int(old.amount) * 100 } }
}

Item is Json {
  version = 2

  fn upgrade(take old: OldItem) -> Item { Item { id: old.id, price: Int(old.price) * 100 } }
}

data Order { pay: Payment<Card> }
data Bill { fee: Card? }
data Basket { items: List<Item> }

Order is Json { is_saved = true }
Bill is Json { is_saved = true }
Basket is Json { is_saved = true }

const amount = Field.single("amount", :integer)
const kind = Field.single("kind", :text)
const pay = Field.group("pay", [kind, amount])
const fee = Field.group("fee", [amount])

const items =
  Field.rows("items", [Field.single("id", :integer), Field.single("price", :integer)], key: "id")

fn edit_of<T: Json + Owned>(field: Field, own: T, body: Str) -> T? {
  var form = edited(Saved.of(Schema.new([field]), own), :all, body)
  form.to<T>()
}

fn edit_json<T: Json + Owned>(field: Field, text: Str, body: Str, shown: Controls = :all) -> T? {
  var form = edited(Saved.from_json(Schema.new([field]), text), shown, body)
  form.to<T>()
}

fn by_card(cents: Int) -> Order { Order { pay: :card(Card { amount: cents }) } }

test "a whole new record isn't upgraded" {
  body = url.parse_query("pay.kind=card&pay.amount=250")
  var form = formpairs.decode(Schema.new([pay]), :all, body)
  expect form.to<Order>() == by_card(250)
}

test "nor is a newly picked case" {
  saved = each(Order { pay: :cash }, by_card(7))
  expect edit_of(pay, saved, "pay.kind=card&pay.amount=250") == by_card(250)
}

test "a case that has a version can be left for one that has none" {
  expect edit_of(pay, by_card(7), "pay.kind=cash&pay.amount=") == Order { pay: :cash }
}

test "a group that wasn't saved isn't upgraded" {
  expected = Bill { fee: Card { amount: 250 } }
  expect edit_of(fee, Bill { fee: none }, "fee.amount=250") == expected
  expect edit_json<Bill>(fee, `{"fee":null}`, "fee.amount=250") == expected
}

fn prices(basket: Basket?) -> List<Int> { (basket else return []).items.map(item => item.price) }

test "nor is a new row" {
  basket = Basket { items: [Item { id: 1, price: 7 }] }
  body = "items[0].id=1&items[0].price=250&items[1].price=250"
  expect prices(edit_of(items, basket, body)) == [250, 250]
}

const old_items = `{"items":[{"id":1,"price":7}]}`

test "any other object is read as the version that it states" {
  body = each("items[0].id=1&items[0].price=7&", "") + "items[1].price=250"
  expect prices(edit_json<Basket>(items, old_items, body)) == [700, 250]

  old_card = `{"pay":{"kind":"card","amount":7}}`
  expect edit_json<Order>(pay, old_card, "pay.kind=card&pay.amount=7") == by_card(700)
}

data Tip { amount: Int }
data Holding<Fee> { amount: Int?, fee: Fee }

type Deal =
  | debit(Card)
  | credit(Card)
  | loan(Holding<Card>)
  | lease(Holding<Card>)
  | gift(Holding<Tip>)
  | waived

data Deals { deal: Deal }

Deal is Json { tag = :member("kind") }
Deals is Json { is_saved = true }

fn edit_deal(saved: Str, body: Str) -> Deal? {
  deal = Field.group("deal", [kind, amount, fee])
  edit_json<Deals>(deal, "\{\"deal\":{saved}}", body)?.deal
}

fn holding(cents: Int) -> Holding<Card> { Holding { amount: none, fee: Card { amount: cents } } }

test "a case is newly picked even if the saved one holds the same type" {
  expect edit_deal(`{"kind":"debit","amount":7}`, "deal.kind=credit&deal.amount=250")
    == :credit(Card { amount: 250 })
}

test "a saved group in a newly picked case keeps its version, unless its type is another" {
  (to_lease, old_fee) = ("deal.kind=lease&deal.fee.amount=7", `","fee":{"amount":7}}`)
  expect edit_deal(`{"kind":"` + each("loan", "waived") + old_fee, to_lease) == :lease(holding(700))
  expect edit_deal(`{"kind":"gift` + old_fee, to_lease) == :lease(holding(7))

  todays = `{"kind":"loan","fee":{"stet_version":2,"amount":7}}`
  expect edit_deal(todays, "deal.kind=gift&deal.fee.amount=7")
    == :gift(Holding { amount: none, fee: Tip { amount: 7 } })
}

data OldMemo is Json { text: Text }
data Memo { words: Text? }
type Remark = memo(Memo) | silent
data Letter { remark: Remark, footer: Memo }

Remark is Json { tag = :member("kind") }
Letter is Json { is_saved = true }

Memo is Json {
  version = 2

  fn upgrade(take old: OldMemo) -> Memo { Memo { words: old.text } }
}

test "a case that wasn't picked has today's fields, and those that it was saved with" {
  remark = Field.group("remark", [kind, Field.single("words", :text)])
  saved = each(`{"kind":"memo","text":"a"}`, `{"kind":"silent"}`)
  text = `{"footer":{"text":"b"},"remark":` + saved + "}"
  expect edit_json<Letter>(remark, text, "remark.kind=silent&remark.words=")
    == Letter { remark: :silent, footer: Memo { words: "b" } }
}

test "a group that the type needs, and that's neither saved nor filled in, is today's" {
  footer = Field.group("footer", [Field.single("words", :text)])
  expect edit_json<Letter>(footer, `{"remark":{"kind":"silent"}}`, "footer.words=")?.footer
    == Memo { words: none }
}

test "a group that a newly picked case gives another type isn't upgraded even if it wasn't shown" {
  gift = Deals { deal: :gift(Holding { amount: none, fee: Tip { amount: 7 } }) }
  expect edit_of(Field.group("deal", [kind]), gift, "deal.kind=loan")?.deal == :loan(holding(7))
}

// Each of these is itself at version 2. The first always had today's items and cases.
data OldCart is Json { items: List<Item>, pay: Payment<Card>? }
data Cart { items: List<Item>, pay: Payment<Card>?, is_open: Bool }

Cart is Json {
  is_saved = true
  version = 2

  fn upgrade(take old: OldCart) -> Cart { Cart { items: old.items, pay: old.pay, is_open: true } }
}

data OldTab is Json {
  items: List<OldItem>,
  fee: OldCard?,
  pay: Payment<OldCard>?,
  how: Flat<Payment<OldCard>>,
}

data Tab { items: List<Item>, fee: Card?, pay: Payment<Card>?, amount: Int }

Tab is Json {
  is_saved = true
  version = 2

  fn upgrade(take old: OldTab) -> Tab {
    Tab {
      items: old.items.map(item => Item { id: item.id, price: Int(item.price) * 100 }),
      fee: old.fee.map(in_cents),
      pay: if old.pay is some(:card(card)) { Payment.card(in_cents(card)) } else { Payment.cash },
      amount: if old.how.value is :card(card) { in_cents(card).amount } else { 0 },
    }
  }
}

fn in_cents(card: OldCard) -> Card { Card { amount: Int(card.amount) * 100 } }

test "something new of today's type isn't upgraded in a record of an older version" {
  cart = edit_json<Cart>(items, old_items, "items[1].price=250")
  expect cart is some(read) and read.items.map(item => item.price) == [700, 250]
  expect edit_json<Cart>(pay, old_items, "pay.kind=card&pay.amount=250")?.pay == by_card(250).pay
}

fn edit_old_tab(body: Str) -> Edit {
  text = `{"items":[{"id":1,"price":7}],"pay":{"kind":"cash"},"kind":"cash"}`
  edited(Saved.from_json(Schema.new([items, fee, pay, kind, amount]), text), :all, body)
}

test "it's a problem if the older version could only read it as a type that gets upgraded" {
  (body, name) = each(
    ("kind=cash&pay.kind=cash&items[4].price=250", "items[4]"),
    ("kind=cash&pay.kind=cash&fee.amount=250", "fee"),
    ("kind=cash&pay.kind=card&pay.amount=250", "pay"),
    ("kind=card&pay.kind=cash&amount=250", ""),
  )

  var form = edit_old_tab(body)
  expect form.to<Tab>() is none and form.problems.size == 1
  expect form.messages(name) == ["can't have anything new until the rest has been saved"]
}

test "the rest of such a record can still be edited" {
  var form = edit_old_tab("kind=cash&pay.kind=cash&items[0].id=1&items[0].price=8")
  expect form.to<Tab>()?.items == [Item { id: 1, price: 800 }]
}

data OldPass { days: Int?, renew: Bool }
data Pass { days: Int?, renew: Bool }
type OldEntry = pass(OldPass) | ticket
type Entry = pass(Pass) | ticket
data OldVisit is Json { entry: OldEntry }
data Visit { entry: Entry }

OldEntry is Json { tag = :member("kind") }
Entry is Json { tag = :member("kind") }

Visit is Json {
  is_saved = true
  version = 2

  fn upgrade(take old: OldVisit) -> Visit {
    :pass(pass) = old.entry else return Visit { entry: :ticket }
    Visit { entry: :pass(Pass { days: pass.days, renew: pass.renew }) }
  }
}

fn pick_a_pass(body: Str) -> Edit {
  entry = Field.group("entry", [kind, Field.single("days", :integer), Field.checkbox("renew")])
  saved = Saved.from_json(Schema.new([entry]), `{"entry":{"kind":"ticket"}}`)
  edited(saved, :all, "entry.kind=pass&{body}")
}

test "a new case that only an older version could read is accepted just if it's left blank" {
  var blank = pick_a_pass("entry.days=")
  expect blank.to<Visit>() == Visit { entry: :pass(Pass { days: none, renew: false }) }

  var filled = pick_a_pass(each("entry.days=3", "entry.renew=on"))
  expect filled.to<Visit>() is none and filled.problems.size == 1
  expect filled.messages("entry") == ["can't have anything new until the rest has been saved"]
}

data OldDoubled is Json { items: List<Item> }
data Doubled { items: List<Item> }

Doubled is Json {
  is_saved = true
  version = 2

  fn upgrade(take old: OldDoubled) -> Doubled {
    Doubled { items: old.items.map(item => Item { id: item.id, price: 2 * item.price }) }
  }
}

test "an older object's own upgrade may change what's new in it, unless it's read as today's first" {
  (text, body) = (`{"items":[{"stet_version":2,"id":1,"price":7}]}`, "items[1].price=250")
  expect edit_json<Doubled>(items, text, body) is some(cart)
    and cart.items.map(item => item.price) == [14, 500]
  expect edit_of(items, json.decode<Doubled>(text), body) is some(cart)
    and cart.items.map(item => item.price) == [14, 250]
}

test "`json` gives a newly picked case no version, and leaves the old one's on it" {
  schema = Schema.new([pay])
  to_card = edited(Saved.of(schema, Order { pay: :cash }), :all, "pay.kind=card&pay.amount=250")
  expect to_card.json() == `{"pay":{"kind":"card","amount":250}}`

  var to_cash = edited(Saved.of(schema, by_card(7)), :all, "pay.kind=cash&pay.amount=")
  expect to_cash.to<Order>() == Order { pay: :cash }
  expect to_cash.json() == `{"pay":{"kind":"cash","stet_version":2,"amount":null}}`
}
