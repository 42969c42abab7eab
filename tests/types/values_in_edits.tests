// Reading an updated record as the caller's own type.
import json { Json }
import ../support/helpers { edit_refusals }
import ../support/orders { busy_edit, edit_order }

type Usd = Decimal(2)

data Item<Qty, Price> { id: Int?, sku: Text, qty: Qty, gift: Bool, price: Price? }

data Order<Qty, Price> {
  name: Text,
  note: Text?,
  rush: Bool = false,
  paid: Int,
  items: List<Item<Qty, Price>>,
}

Order<Qty: Json + Owned, Price: Json + Owned> is Json

test "the type gets what was saved and not shown" {
  var form = edit_order(
    ["note", "items[].id", "items[].qty"],
    "note=&rush=0&paid=0&items[4].id=30&items[4].qty=6&items[4].gift=0&items[4].price=0"
      + "&items[9].id=41&items[9].qty=2",
  )

  order = form.to<Order<Int, Usd>>() else panic("there's no problem")
  expect order.rush and order.note is none and order.paid == 20
  expect order.items.map(item => item.qty) == [2, 1, 6]
  expect order.items[2] == Item { id: 30, sku: "figs", qty: 6, gift: true, price: 1.10 }
}

test "the type needs no removal box" {
  var form = busy_edit()
  expect form.to<Order<Int, Usd>>() is some(order)
    and order.items.map(item => item.id) == [17, 30, none]
}

type NotOne = Int where it != 1, "is taken"
type NotTwo = Int where it != 2, "is taken"
type NotFive = Int where it != 5, "is taken"
type Dear = F64 where it > 2.0, "is too low"

test "a refusal has its row's label, or is on the list if the row wasn't sent" {
  expect edit_refusals<Order<NotOne, Usd>>(busy_edit()) == ["items is taken"]
  expect edit_refusals<Order<NotFive, Usd>>(busy_edit()) == ["items[2].qty is taken"]
  expect edit_refusals<Order<NotTwo, Usd>>(busy_edit()) == ["items[8].qty is taken"]
  expect edit_refusals<Order<Int, Dear>>(busy_edit()) == ["items[2].price is too low"]
}

test "a type that can't hold a value is the caller's mistake, in any row and outside the schema" {
  expect edit_refusals<Order<Text, Usd>>(busy_edit()) fails json.Error { path: "items[].qty", .. }
  expect edit_refusals<Order<Int, Text>>(busy_edit()) fails json.Error {
    path: "items[0].price",
    ..,
  }
}

data Unpaid is Json { name: Text, note: Text?, rush: Bool, items: json.Tree }

test "so is a type that would lose a saved member" {
  expect edit_refusals<Unpaid>(busy_edit()) fails json.Error { path: "paid", .. }
}
