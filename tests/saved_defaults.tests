// The rules on a type's defaults, in an edit.
import formpairs { Field, Saved, Schema }
import json { Json }
import ./orders { edited }

// Where the type would have unticked a box, if `to` says that it would.
fn unticked<T: Json + Owned>(text: Str, note: List<Text>, body: Str = "") -> Text? {
  inner = [Field.single("kind", :text), Field.checkbox("news"), Field.multiple("topics", :text)]
  item = [Field.single("id", :integer), Field.checkbox("news"), Field.checkbox("remove")]
  items = Field.rows("items", item, key: "id", removal_box: "remove")
  schema = Schema.new(inner + [Field.group("alerts", inner), items])

  var form = edited(Saved.from_json(schema, text), :only(note), body)
  typed = form.to<T>() catch error {
    expect "{error}".contains("could untick a box") and form.problems.is_empty()
    return error.path
  }

  expect typed is not none
  none
}

data News is Json { kind: Text?, news: Bool = false }
data Topics is Json { topics: List<Text> = [] }

test "a default only matters for what the result lacks" {
  expect unticked<News>(`{"news":true}`, []) is none
  expect unticked<Topics>(`{"topics":[]}`, []) is none
  expect unticked<News>("\{}", []) == "news"
  expect unticked<Topics>("\{}", []) == "topics"
}

test "and wasn't shown" {
  expect unticked<News>("\{}", ["news"]) is none
  expect unticked<Topics>("\{}", ["topics"]) is none
}

data Item { id: Int?, news: Bool = false, remove: Bool = false }
data Nested is Json { alerts: News?, items: List<Item> = [] }

test "it matters in a new row, in one that wasn't sent, and in a group that wasn't shown" {
  expect unticked<Nested>(`{"alerts":{}}`, []) == "alerts.news"
  expect unticked<Nested>(`{"items":[{"id":1}]}`, ["items"]) == "items[].news"
  expect unticked<Nested>(`{"items":[{"id":1}]}`, ["items[].id"], "items[4].id=1")
    == "items[4].news"
  expect unticked<Nested>("\{}", ["items"], "items[4].news=on") is none
}

test "it doesn't matter for a removal box, or inside a group that's null" {
  expect unticked<Nested>(`{"alerts":null,"items":[{"id":1,"news":true}]}`, []) is none
}

data Alerts { kind: Text?, news: Bool?, topics: List<Text>? }
data Whole is Json { alerts: Alerts = Alerts { kind: none, news: false, topics: none } }

test "a group that's left blank and still missing can't take a default for an unshown box" {
  expect unticked<Whole>("\{}", ["alerts.kind"]) == "alerts"
  expect unticked<Nested>("\{}", ["alerts.kind"]) == "alerts.news"
  expect unticked<Whole>("\{}", ["alerts.kind"], "alerts.kind=a") is none
}

data Mail { news: Bool = false }
type Tagged = mail(Mail) | never_ask

Tagged is Json { tag = :member("kind") }

test "it still matters in a case that wasn't picked" {
  expect unticked<Tagged>(`{"kind":"never_ask"}`, []) == "news"
  expect unticked<Tagged>(`{"kind":"mail","news":true}`, ["kind"], "kind=never_ask") is none
}
