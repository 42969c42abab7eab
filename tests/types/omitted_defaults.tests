// A default that a type leaves out of its JSON counts as saved.
import formpairs { Field, Saved, Schema }
import json { Json }
import ../support/helpers { edited }

type Usd = Decimal(2)

data Line { id: Int = 0, gift: Bool = true }

data Terse {
  news: Bool = true,
  title: Text = "Dr",
  fee: Usd = 1.50,
  tags: List<Text> = [],
  lines: List<Line>,
}

Line is Json { omits_defaults = true }
Terse is Json { omits_defaults = true }

fn saved_terse(own: Terse) -> Saved {
  schema = Schema.new([
    Field.checkbox("news"),
    Field.single("title", :text),
    Field.single("fee", :decimal(2)),
    Field.multiple("tags", :text),
    Field.rows("lines", [Field.single("id", :integer), Field.checkbox("gift")], key: "id"),
  ])

  Saved.of(schema, own)
}

test "a default that the type leaves out of its JSON is still a saved value" {
  own = Terse { lines: [Line {}, Line { id: 1, gift: false }] }
  raw = saved_terse(own).first_showing()
  expect raw.is_ticked("news") and raw.text("title") == "Dr" and raw.text("fee") == "1.50"
  expect raw.text("lines[0].id") == "0" and raw.is_ticked("lines[0].gift")
  expect not raw.is_ticked("lines[1].gift")

  var form = edited(saved_terse(own), :only(["title"]), "title=Dr")
  expect form.to<Terse>() == own
}

data Bare { code: Int }
type Tagged = line(Line) | bare(Bare)

Tagged is Json { tag = :member("kind") }

test "but another case's default isn't" {
  schema = Schema.new([Field.checkbox("gift")])
  expect Saved.of(schema, Tagged.line(Line {})).first_showing().is_ticked("gift")
  expect not Saved.of(schema, Tagged.bare(Bare { code: 1 })).first_showing().is_ticked("gift")
}
