// Reading a saved record, and what a page first shows of it.
import formpairs { Field, Saved, Schema }
import json { Json }
import ../support/orders { order, order_schema, saved_order }

test "the first showing labels the rows in their saved order" {
  raw = saved_order(order()).first_showing()
  expect raw.labels("items") == ["0", "1", "2"]
  expect raw.text("items[1].id") == "17" and raw.text("note") == "Ring\nfirst"
  expect raw.texts("items[0].gift") == ["on"] and raw.is_ticked("items[0].gift")
  expect raw.texts("items[1].gift") == [] and not raw.is_ticked("items[1].gift")
  expect raw.texts(each("paid", "items[0].price")) == []
}

test "a repeated key, or a text for a number, is the caller's mistake" {
  expect saved_order(order().replace("17", "41")) fails :repeated_key("items[1].id")
  expect saved_order(order().replace(`"qty":1`, `"qty":"1"`)) fails :wrong_kind("items[1].qty")
}

test "so is a key that's missing, or that no control could send back" {
  expect saved_order(order().replace(`"id":17,`, each("", `"id":null,`))) fails :missing_key(
    "items[1].id"
  )
  expect saved_order(order().replace("17", each("1.5", "1e2", "9".repeat(20)))) fails :wrong_kind(
    "items[1].id"
  )
}

fn profile(text: Str) -> Saved {
  schema = Schema.new([
    Field.single("fee", :decimal(2)),
    Field.single("day", :date),
    Field.multiple("tags", :text),
    Field.checkbox("news"),
    Field.group("home", [Field.single("city", :choice(["Oslo"]))]),
    Field.rows("pets", [Field.single("name", :text)], key: "name"),
    Field.rows("notes", [Field.single("text", :text)]),
  ])

  Saved.from_json(schema, text)
}

test "texts and numbers are shown as they're written, even if their controls would reject them" {
  raw = profile(`{"fee":3.500,"day":"soon","tags":["b"," a\u00e9"],"home":{"city":"Rome"}}`)
    .first_showing()
  expect raw.text("fee") == "3.500" and raw.text("day") == "soon"
  expect raw.texts("tags") == ["b", " aé"] and raw.text("home.city") == "Rome"
}

test "null and missing values show nothing, but a row that has only those keeps its label" {
  nulls = `"fee":null,"tags":null,"news":null,"home":null,"pets":null,`
  raw = profile("\{" + each("", nulls) + `"notes":[{},{"text":null}]}`).first_showing()
  expect raw.texts(each("fee", "tags", "news", "home.city", "notes[1].text")) == []
  expect raw.labels("pets") == [] and raw.labels("notes") == ["0", "1"]
}

test "each field takes one kind of JSON" {
  (text, name) = each(
    ("[]", ""),
    ("null", ""),
    (`{"fee":"1"}`, "fee"),
    (`{"day":false}`, "day"),
    (`{"tags":"a"}`, "tags"),
    (`{"tags":["a",null]}`, "tags"),
    (`{"news":"on"}`, "news"),
    (`{"home":[]}`, "home"),
    (`{"home":{"city":1}}`, "home.city"),
    (`{"notes":{}}`, "notes"),
    (`{"notes":[{},null]}`, "notes[1]"),
  )

  expect profile(text) fails :wrong_kind(found) and found == name
  expect profile(each("", "\{", `{"fee":1,"fee":2}`)) fails :not_json(_)
}

test "text keys have to differ in a way that a form can send" {
  expect profile(`{"pets":[{"name":" "}]}`) fails :missing_key("pets[0].name")
  expect profile(`{"pets":[{"name":"a\n"},{"name":"a\r\n"}]}`) fails :repeated_key("pets[1].name")
  _ = profile(`{"pets":[{"name":"a"},{"name":"a "},{"name":"A"}]}`)
}

test "a removal box is never shown as ticked" {
  raw = saved_order(`{"items":[{"id":1,"remove":true}]}`).first_showing()
  expect not raw.is_ticked("items[0].remove")
}

data Item { id: Int, gift: Bool }
data Order is Json { name: Text, note: Text?, items: List<Item> }

test "the saved record may be the caller's own type" {
  own = Order { name: "Bo", note: none, items: [Item { id: 7, gift: true }] }
  raw = Saved.of(order_schema(), own).first_showing()
  expect raw.text("name") == "Bo" and raw.texts("note") == []
  expect raw.text("items[0].id") == "7" and raw.is_ticked("items[0].gift")
}
