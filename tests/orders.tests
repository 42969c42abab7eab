// The saved order that the tests of editing start from.
import formpairs { Field, Saved, Schema }

pub const tea = `{"id":41,"sku":"tea","qty":2,"gift":true,"price":3.50}`
pub const jam = `{"id":17,"sku":"jam","qty":1,"gift":false,"price":4.25}`
pub const figs = `{"id":30,"sku":"figs","qty":5,"gift":true,"price":1.10}`

pub fn order_with(items: [Str]) -> Text {
  `{"name":"Ann","note":"Ring\nfirst","rush":true,"paid":20,"items":[` + items.join(",") + "]}"
}

pub fn order() -> Text { order_with([tea, jam, figs]) }

pub fn order_schema() -> Schema {
  item = [
    Field.single("id", :integer),
    Field.single("sku", :text, required: true),
    Field.single("qty", :integer, required: true, starts_as: "1"),
    Field.checkbox("gift"),
    Field.checkbox("remove"),
  ]

  Schema.new([
    Field.single("name", :text, required: true),
    Field.single("note", :text),
    Field.checkbox("rush"),
    Field.rows("items", item, required: true, key: "id", removal_box: "remove"),
  ])
}

pub fn saved_order(text: Str) -> Saved { Saved.from_json(order_schema(), text) }
