// The rules on a type's defaults, in an edit.
import formpairs { Field, Saved, Schema }
import json { Json }
import ../support/helpers { edited }
import ../support/unticking { Form, unticked }

fn edit_of(text: Str, note: List<Text>, body: Str = "") -> Form {
  inner = [Field.single("kind", :text), Field.checkbox("news"), Field.multiple("topics", :text)]
  item = [Field.single("id", :integer), Field.checkbox("news"), Field.checkbox("remove")]
  items = Field.rows("items", item, key: "id", removal_box: "remove")
  schema = Schema.new(inner + [Field.group("alerts", inner), items])

  :edited(edited(Saved.from_json(schema, text), :only(note), body))
}

data News is Json { kind: Text?, news: Bool = false }
data Topics is Json { topics: List<Text> = [] }

test "a default only matters for what the result lacks" {
  expect unticked<News>(edit_of(`{"news":true}`, [])) is none
  expect unticked<Topics>(edit_of(`{"topics":[]}`, [])) is none
  expect unticked<News>(edit_of("\{}", [])) == "news"
  expect unticked<Topics>(edit_of("\{}", [])) == "topics"
}

test "and wasn't shown" {
  expect unticked<News>(edit_of("\{}", ["news"])) is none
  expect unticked<Topics>(edit_of("\{}", ["topics"])) is none
}

data Item { id: Int?, news: Bool = false, remove: Bool = false }
data Nested is Json { alerts: News?, items: List<Item> = [] }

test "it matters in a new row, in one that wasn't sent, and in a group that wasn't shown" {
  expect unticked<Nested>(edit_of(`{"alerts":{}}`, [])) == "alerts.news"
  expect unticked<Nested>(edit_of(`{"items":[{"id":1}]}`, ["items"])) == "items[].news"
  expect unticked<Nested>(edit_of(`{"items":[{"id":1}]}`, ["items[].id"], "items[4].id=1"))
    == "items[4].news"
  expect unticked<Nested>(edit_of("\{}", ["items"], "items[4].news=on")) is none
}

test "it doesn't matter for a removal box, or inside a group that's null" {
  expect unticked<Nested>(edit_of(`{"alerts":null,"items":[{"id":1,"news":true}]}`, [])) is none
}

data Alerts { kind: Text?, news: Bool?, topics: List<Text>? }
data Whole is Json { alerts: Alerts = Alerts { kind: none, news: false, topics: none } }

test "a group that's left blank and still missing can't take a default for an unshown box" {
  expect unticked<Whole>(edit_of("\{}", ["alerts.kind"])) == "alerts"
  expect unticked<Nested>(edit_of("\{}", ["alerts.kind"])) == "alerts.news"
  expect unticked<Whole>(edit_of("\{}", ["alerts.kind"], "alerts.kind=a")) is none
}

data Mail { news: Bool = false }
type Tagged = mail(Mail) | never_ask

Tagged is Json { tag = :member("kind") }

test "it still matters in a case that wasn't picked" {
  expect unticked<Tagged>(edit_of(`{"kind":"never_ask"}`, [])) == "news"
  expect unticked<Tagged>(edit_of(`{"kind":"mail","news":true}`, ["kind"], "kind=never_ask"))
    is none
}
