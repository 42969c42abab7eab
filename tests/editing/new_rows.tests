// Which pages can add a row in an edit.
import formpairs { Edit, Field, Saved, Schema }
import json { Json }
import url
import ../support/helpers { described, edited }

data Item { id: Int?, sku: Text, qty: Int }
data Order is Json { items: List<Item> }

const id = Field.single("id", :integer)
const sku = Field.single("sku", :text, required: true)

fn schema() -> Schema {
  item = [id, sku, Field.single("qty", :integer, required: true), Field.checkbox("remove")]
  Schema.new([Field.rows("items", item, key: "id", removal_box: "remove")])
}

const quantities: List<Text> = ["items[].id", "items[].qty", "items[].remove"]

fn edit_tea(note: List<Text>, body: Str) -> Edit {
  edited(Saved.from_json(schema(), `{"items":[{"id":41,"sku":"tea","qty":2}]}`), :only(note), body)
}

test "a page that lacks a required control can't add a row" {
  var form = edit_tea(quantities, "items[9].qty=4")
  expect form.json() is none and form.to<Order>() is none
  expect described(form.problems) == ["items[9].id is required"]
  expect described(
    edit_tea(["items[0].id", "items[0].qty"], "items[0].id=&items[0].qty=4").problems
  ) == ["items[0].id is required"]
}

test "the row's other checks stay, and its key has only one problem" {
  expect described(edit_tea(quantities, "items[9].qty=lots").problems)
    == ["items[9].id is required", "items[9].qty must be a whole number"]
  expect described(
    edit_tea(quantities, "items[8].id=x&items[8].qty=1&items[9].id=7&items[9].qty=1").problems
  ) == ["items[8].id must be a whole number", "items[9].id doesn't match a saved row"]
}

test "a new row that's untouched or ticked for removal is still dropped" {
  body = "items[0].id=41&items[0].qty=3&items[5].qty=&items[9].qty=4&items[9].remove=on"
  expect edit_tea(quantities, body).json() == `{"items":[{"id":41,"sku":"tea","qty":3}]}`
}

test "a page that has every required control can add one" {
  var form = edit_tea(["items"], "items[9].sku=rye&items[9].qty=4")
  expect form.to<Order>()?.items
    == [Item { id: 41, sku: "tea", qty: 2 }, Item { id: none, sku: "rye", qty: 4 }]
}

test "so can any page without a saved record" {
  form = formpairs.decode(schema(), :only(quantities), url.parse_query("items[9].qty=4"))
  expect form.json() == `{"items":[{"id":null,"qty":4,"remove":false}]}`
}

fn add_crate(inside: Field, note: List<Text>, body: Str = "") -> List<Text> {
  crate = [id, Field.single("name", :text), inside]
  saved = Saved.from_json(Schema.new([Field.rows("crates", crate, key: "id")]), "\{}")
  described(
    edited(saved, :only(note + ["crates[].id", "crates[].name"]), "crates[3].name=a{body}").problems
  )
}

test "it needs the row's required lists and what its groups require, but not what its rows do" {
  required_list = Field.rows("items", [id], required: true, key: "id")
  inside = each(required_list, Field.group("lid", [sku]), Field.group("lid", [required_list]))
  expect add_crate(inside, []) == ["crates[3].id is required"]
  expect add_crate(Field.rows("items", [id, sku], key: "id"), []) == []
}

test "a row inside a row has the same rule" {
  items = Field.rows("items", [id, sku, Field.checkbox("gift")], required: true, key: "id")
  note: List<Text> = ["crates[].items[].id", "crates[].items[].gift"]
  expect add_crate(items, note, "&crates[3].items[5].gift=on")
    == ["crates[3].items[5].id is required"]
}
