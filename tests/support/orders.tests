// The saved order that the tests of editing start from.
import formpairs { Controls, Edit, Field, Saved, Schema }
import ./helpers { edited }

pub const tea = `{"id":41,"sku":"tea","qty":2,"gift":true,"price":3.50}`
pub const jam = `{"id":17,"sku":"jam","qty":1,"gift":false,"price":4.25}`
pub const figs = `{"id":30,"sku":"figs","qty":5,"gift":true,"price":1.10}`

pub fn order_with(items: [Str]) -> Text {
  `{"name":"Ann","note":"Ring\nfirst","rush":true,"paid":20,"items":[` + items.join(",") + "]}"
}

pub fn order() -> Text { order_with([tea, jam, figs]) }

pub fn order_schema() -> Schema {
  item = [
    Field.single("id", :integer),
    Field.single("sku", :text, required: true),
    Field.single("qty", :integer, required: true, starts_as: "1"),
    Field.checkbox("gift"),
    Field.checkbox("remove"),
  ]

  Schema.new([
    Field.single("name", :text, required: true),
    Field.single("note", :text),
    Field.checkbox("rush"),
    Field.rows("items", item, required: true, key: "id", removal_box: "remove"),
  ])
}

pub fn saved_order(text: Str) -> Saved { Saved.from_json(order_schema(), text) }

pub fn edit_order(note: List<Text>, body: Str) -> Edit {
  edited(saved_order(order()), :only(note), body)
}

// Removes the tea, leaves the jam unsent, unticks the figs' box, and adds one of three new rows.
pub fn busy_edit() -> Edit {
  edit_order(
    ["items"],
    "items[0].id=41&items[0].sku=&items[0].qty=lots&items[0].remove=on"
      + "&items[2].id=30&items[2].sku=figs&items[2].qty=5&items[5].sku=&items[5].qty=1"
      + "&items[6].sku=oats&items[6].remove=on&items[8].id=&items[8].sku=rye&items[8].qty=2",
  )
}

pub fn teams(text: Str) -> Saved {
  user = [Field.single("id", :integer), Field.checkbox("mail")]
  team = [Field.single("id", :text), Field.checkbox("remove"), Field.rows("users", user, key: "id")]
  Saved.from_json(Schema.new([Field.rows("teams", team, key: "id", removal_box: "remove")]), text)
}

pub const red = `{"id":"red","users":[{"id":1,"mail":true},{"id":2,"mail":true}]}`
pub const blue = `{"id":"blue","users":[{"id":3,"mail":true}]}`

pub fn league_with(rows: [Str]) -> Text { `{"teams":[` + rows.join(",") + "]}" }

pub fn edit_league(shown: Controls, body: Str) -> Edit {
  edited(teams(league_with([red, blue])), shown, body)
}
