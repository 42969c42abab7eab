// What a form changes in a saved record, and what it leaves.
import formpairs { Controls, Edit, Field, Saved, Schema }
import ../support/helpers { described, edited }
import ../support/orders { edit_league, edit_order, figs, jam, order, order_with, saved_order, tea }

const items_as_shown = "items[0].id=41&items[0].sku=tea&items[0].qty=2&items[0].gift=on"
  + "&items[1].id=17&items[1].sku=jam&items[1].qty=1"
  + "&items[2].id=30&items[2].sku=figs&items[2].qty=5&items[2].gift=on"

test "a page that's sent back as it was gives the saved record" {
  (text, note) = each((order(), "Ring%0D%0Afirst"), (order().replace(`Ring\nfirst`, ""), ""))
  form = edited(saved_order(text), :all, "name=Ann&note={note}&rush=on&{items_as_shown}")
  expect form.json() == text
}

test "only what was shown changes, and rows keep their saved order" {
  form = edit_order(
    ["note", "items[].id", "items[].qty"],
    "note=&rush=0&paid=0&items[4].id=30&items[4].qty=6&items[4].gift=0&items[4].price=0"
      + "&items[9].id=41&items[9].qty=2",
  )

  expect form.json() == order().replace(`"Ring\nfirst"`, "null").replace(`"qty":5`, `"qty":6`)
}

test "new rows come last, in the order of their labels, with null keys" {
  form = edit_order(
    ["items[].id", "items[].sku", "items[].qty"],
    "items[10].sku=oil&items[10].qty=1&items[1].sku=rye&items[1].qty=3&items[2].id=&items[2].sku="
      + "&items[3].id=041&items[3].sku=tea&items[3].qty=2",
  )

  expect form.json() == order_with([
    tea,
    jam,
    figs,
    `{"id":null,"sku":"rye","qty":3}`,
    `{"id":null,"sku":"oil","qty":1}`,
  ])
}

test "a key doesn't match if the saved list lacks it, or an earlier label has it" {
  form = edit_order(
    ["items[].id", "items[].qty", "items[].remove"],
    "items[3].id=17&items[3].qty=2&items[10].id=17&items[10].qty=3&items[12].id=99&items[12].qty=1",
  )

  expect form.json() is none
  expect described(form.problems)
    == ["items[10].id doesn't match a saved row", "items[12].id doesn't match a saved row"]
  expect form.messages("items[12].id") == ["doesn't match a saved row"]
}

test "a shown control is checked as it is without a saved record" {
  form = edit_order(["name", "items"], "items[3].id=x&items[3].qty=2&items[4].id=9&items[4].sku=a")
  expect described(form.problems) == [
    "name is required",
    "items[3].id must be a whole number",
    "items[3].sku is required",
    "items[4].id doesn't match a saved row",
    "items[4].qty is required",
  ]
}

test "a key is only looked for in its own list" {
  form = edit_league(:all, "teams[1].id=blue&teams[1].users[0].id=2")
  expect described(form.problems) == ["teams[1].users[0].id doesn't match a saved row"]
}

test "a required list needs a row in the result, whether or not it was sent" {
  note: List<Text> = ["items[].id", "items[].qty", "items[].remove"]
  expect edit_order(note, "").json() == order()

  empty = saved_order(each("\{}", `{"items":[]}`))
  expect described(edited(empty, :only(note), "").problems) == ["items is required"]
  expect edited(empty, :only([]), "").problems == []
}

test "editing fails if a kept row's key wasn't shown" {
  expect edit_order(["items[].qty"], "items[0].qty=3") fails :key_not_shown("items[0].id")
  expect edit_order(["items[].qty"], "items[0].qty=1").json() == order()
}

test "it fails if a shown list has no key, even before a row around it is sent" {
  row = [
    Field.single("id", :text),
    Field.group("log", [Field.rows("lines", [Field.checkbox("ok")])]),
  ]
  saved = Saved.from_json(Schema.new([Field.rows("jobs", row, key: "id")]), "\{}")
  name = each("jobs", "jobs[2]", "jobs[].log", "jobs[].log.lines", "jobs[].log.lines[3].ok")
  expect edited(saved, each(Controls.all, Controls.only([name])), "") fails :no_key(
    "jobs[].log.lines"
  )
  expect edited(saved, :only(["jobs[].id"]), "").json() == "\{}"
}

fn edit_profile(text: Str, body: Str) -> Edit {
  schema = Schema.new([
    Field.single("fee", :decimal(2)),
    Field.single("at", :time),
    Field.multiple("tags", :choice(["a", "b"])),
    Field.group("home", [Field.single("city", :text), Field.single("zip", :text)]),
    Field.rows("pets", [Field.single("id", :text), Field.single("age", :integer)], key: "id"),
  ])

  edited(Saved.from_json(schema, text), :all, body)
}

test "the same answer leaves the saved value exactly as it was written" {
  text = `{"fee":3.5,"at":"09:30","tags":["b","a","b"],"home":{"city":"x\ud83d","zip":" "}}`
  expect edit_profile(text, "fee=3.50&at=09:30:00&tags=a&tags=b&home.city=x%EF%BF%BD").json()
    == text
}

test "a cleared control is null, or an empty list" {
  expect edit_profile(`{"fee":3.5,"tags":["a"],"home":{"zip":"1"}}`, "").json()
    == `{"fee":null,"tags":[],"home":{"zip":null}}`
}

test "what's missing or null stays so until it's filled in" {
  text = each("\{}", `{"fee":null,"tags":null,"home":null,"pets":null}`)
  expect edit_profile(text, "fee=&home.city=&pets[0].age=").json() == text
  expect edit_profile(`{"home":null}`, "home.zip=1&pets[0].age=2").json()
    == `{"home":{"zip":"1"},"pets":[{"id":null,"age":2}]}`
}

test "a shown box is always true or false" {
  saved = saved_order(each("\{}", `{"rush":null}`, `{"rush":true}`))
  expect edited(saved, :only(["rush"]), "").json() == `{"rush":false}`
}

test "a saved value that its control rejects has to be changed" {
  text = `{"tags":["gone"]}`
  expect described(edit_profile(text, "tags=gone").problems) == ["tags must be one of the choices"]
  expect edit_profile(text, "tags=a").json() == `{"tags":["a"]}`
}

test "a text key matches however its line breaks come back" {
  expect edit_profile(`{"pets":[{"id":"a\nb"}]}`, "pets[0].id=a%0D%0Ab&pets[0].age=2").json()
    == `{"pets":[{"id":"a\nb","age":2}]}`
}

test "what's outside the schema is kept, however deep or large" {
  text = `{"a.b":1e400,"deep":` + "[".repeat(5000) + "]".repeat(5000) + "}"
  expect edit_profile(text, "a.b=1&deep=2").json() == text
}
