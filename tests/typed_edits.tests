// Reading an updated record as the caller's own type.
import formpairs { Controls, Edit, Field, Saved, Schema }
import json { Json }
import ./support/helpers { edit_refusals, edited }
import ./support/orders { busy_edit, edit_order }
import ./support/samples { Payment }

type Usd = Decimal(2)

data Item<Qty, Price> { id: Int?, sku: Text, qty: Qty, gift: Bool, price: Price? }

data Order<Qty, Price> {
  name: Text,
  note: Text?,
  rush: Bool = false,
  paid: Int,
  items: List<Item<Qty, Price>>,
}

Order<Qty: Json + Owned, Price: Json + Owned> is Json

test "the type gets what was saved and not shown" {
  var form = edit_order(
    ["note", "items[].id", "items[].qty"],
    "note=&rush=0&paid=0&items[4].id=30&items[4].qty=6&items[4].gift=0&items[4].price=0"
      + "&items[9].id=41&items[9].qty=2",
  )

  order = form.to<Order<Int, Usd>>() else panic("there's no problem")
  expect order.rush and order.note is none and order.paid == 20
  expect order.items.map(item => item.qty) == [2, 1, 6]
  expect order.items[2] == Item { id: 30, sku: "figs", qty: 6, gift: true, price: 1.10 }
}

test "the type needs no removal box" {
  var form = busy_edit()
  expect form.to<Order<Int, Usd>>() is some(order)
    and order.items.map(item => item.id) == [17, 30, none]
}

type NotOne = Int where it != 1, "is taken"
type NotTwo = Int where it != 2, "is taken"
type NotFive = Int where it != 5, "is taken"
type Dear = F64 where it > 2.0, "is too low"

test "a refusal has its row's label, or is on the list if the row wasn't sent" {
  expect edit_refusals<Order<NotOne, Usd>>(busy_edit()) == ["items is taken"]
  expect edit_refusals<Order<NotFive, Usd>>(busy_edit()) == ["items[2].qty is taken"]
  expect edit_refusals<Order<NotTwo, Usd>>(busy_edit()) == ["items[8].qty is taken"]
  expect edit_refusals<Order<Int, Dear>>(busy_edit()) == ["items[2].price is too low"]
}

test "a type that can't hold a value is the caller's mistake, in any row and outside the schema" {
  expect edit_refusals<Order<Text, Usd>>(busy_edit()) fails json.Error { path: "items[].qty", .. }
  expect edit_refusals<Order<Int, Text>>(busy_edit()) fails json.Error {
    path: "items[0].price",
    ..,
  }
}

data Unpaid is Json { name: Text, note: Text?, rush: Bool, items: json.Tree }

test "so is a type that would lose a saved member" {
  expect edit_refusals<Unpaid>(busy_edit()) fails json.Error { path: "paid", .. }
}

data Home { city: Text? }

data Profile is Json {
  name: Text,
  nick: Text??,
  title: Text = "Dr",
  tags: List<Text>,
  home: Home,
  work: Home?,
}

fn edit_profile(shown: Controls, body: Str) -> Edit {
  city = [Field.single("city", :text)]
  fields = ["name", "nick", "title"].map(name => Field.single(name, :text))
    + [Field.multiple("tags", :text), Field.group("home", city), Field.group("work", city)]
  edited(Saved.from_json(Schema.new(fields), "\{}"), shown, body)
}

test "what's missing and left blank is read as a blank just if the type needs it" {
  var form = edit_profile(:all, "name=Ann")
  expect form.to<Profile>()
    == Profile { name: "Ann", nick: none, tags: [], home: Home { city: none }, work: none }
  expect form.json() == `{"name":"Ann"}`
  expect edit_refusals<Profile>(edit_profile(:all, "name=")) == ["name is required"]
}

test "a type that needs what's neither saved nor shown is the caller's mistake" {
  expect edit_refusals<Profile>(edit_profile(:only(["tags", "home"]), "")) fails json.Error {
    path: "name",
    cause: :missing,
    ..,
  }
}

data Card { number: Text, token: Text? }
data Checkout is Json { pay: Payment<Card> }
data Part { id: Int?, how: Payment<Card> }
data Split is Json { parts: List<Part> }

const payment: List<Field> = [
  Field.single("kind", :choice(["card", "cash"]), required: true),
  Field.single("number", :text),
]

const by_card = `{"pay":{"kind":"card","number":"4242"}}`

fn edit_pay(text: Str, shown: Controls, body: Str) -> Edit {
  edited(Saved.from_json(Schema.new([Field.group("pay", payment)]), text), shown, body)
}

test "a saved field that wasn't shown is read if its case is picked, and else skipped" {
  var card = edit_pay(by_card, :only(["pay.kind"]), "pay.kind=card")
  expect card.to<Checkout>() == Checkout { pay: :card(Card { number: "4242", token: none }) }

  var cash = edit_pay(by_card, :only(["pay.kind"]), "pay.kind=cash")
  expect cash.to<Checkout>() == Checkout { pay: :cash }
  expect cash.json() == by_card.replace("card", "cash")
}

test "one that was shown has to be left blank" {
  expect edit_refusals<Checkout>(edit_pay(by_card, :all, "pay.kind=cash&pay.number=4242"))
    == ["pay.number must be left blank for this choice"]
  expect edit_refusals<Checkout>(edit_pay(by_card, :all, "pay.kind=cash&pay.number=")) == []
}

test "picking a case whose field was never saved, and leaving that blank, is a problem" {
  form = edit_pay(`{"pay":{"kind":"cash"}}`, :all, "pay.kind=card&pay.number=")
  expect edit_refusals<Checkout>(form) == ["pay.number is required"]
}

test "a saved tag picks its case, and what's skipped may be outside the schema" {
  stale = `{"pay":{"kind":"cash","number":"4242","token":"t"}}`
  var form =
    each(edit_pay(stale, :only([]), ""), edited(Saved.from_json(Schema.new([]), stale), :all, ""))

  expect form.to<Checkout>() == Checkout { pay: :cash }
}

test "a saved member that no case has isn't skipped" {
  form = edit_pay(`{"pay":{"kind":"card","memo":1}}`, :only(["pay.kind"]), "pay.kind=cash")
  expect edit_refusals<Checkout>(form) fails json.Error { path: "pay.memo", .. }
}

type Bill = split(Split) | later

Bill is Json { tag = :member("when") }

fn edit_bill(extra: List<Field>, body: Str) -> Edit {
  part = [Field.single("id", :integer), Field.group("how", payment)] + extra
  schema = Schema.new([Field.single("when", :text), Field.rows("parts", part, key: "id")])
  text = `{"when":"split","parts":[{"id":1,"how":{"kind":"cash","number":"4242"}}]}`
  edited(Saved.from_json(schema, text), :all, body)
}

test "nothing in a row that wasn't sent has to be left blank" {
  expect edit_refusals<Bill>(edit_bill([], "when=" + each("split", "later"))) == []

  row = "parts[3].id=1&parts[3].how.kind=cash"
  expect edit_refusals<Bill>(edit_bill([], "when=later&{row}"))
    == ["parts must be left blank for this choice"]
  expect edit_refusals<Bill>(edit_bill([], "when=split&{row}&parts[3].how.number=4242"))
    == ["parts[3].how.number must be left blank for this choice"]
}

test "a shown field that no case has is the caller's mistake, even if it's missing and blank" {
  body = "when={each("split", "later")}&parts[3].id=1&parts[3].how.kind=cash"
  expect edit_refusals<Bill>(edit_bill([Field.single("memo", :text)], body)) fails json.Error {
    path,
    ..,
  } and path.ends_with("].memo")
}

data Address { street: Text, business: Bool }
data Customer is Json { name: Text, billing: Address? }

test "an optional group that was saved as none is created by a shown box, and not by a blank text" {
  billing = Field.group("billing", [Field.single("street", :text), Field.checkbox("business")])
  customer = Customer { name: "a", billing: none }
  saved = Saved.of(Schema.new([Field.single("name", :text), billing]), customer)
  body = "name=a&billing.street="
  expect edit_refusals<Customer>(edited(saved, :all, body)) == ["billing.street is required"]

  var without_box = edited(saved, :only(["name", "billing.street"]), body)
  expect without_box.to<Customer>() == customer
}
