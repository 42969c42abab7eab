test "a field's name can't look like a nested one" {
  name = each("", "a.b", "tags[]", "a]")
  expect Schema.new([Field.checkbox(name)]) fails :invalid_name(_)
}

test "two fields can share a name only in different groups" {
  city = Field.single("city", :text)
  _ = Schema.new([city, Field.group("home", [city]), Field.group("work", [city])])
  expect Schema.new([Field.group("home", [city, city])]) fails :duplicate_name("home.city")
  expect Schema.new([Field.rows("stops", [city, city])]) fails :duplicate_name("stops[].city")
}

test "a field can't start as a value that it would reject" {
  expect Schema.new([Field.single("qty", :integer, starts_as: "one")]) fails :invalid_start("qty")
}

fn has(schema: Schema, name: Str) -> Bool {
  names.parse(name) is some(steps) and schema.target(steps) == :control
}

test "only a control's whole name leads to it" {
  schema = Schema.new([Field.checkbox("news"), Field.group("home", [Field.single("city", :text)])])
  expect has(schema, each("news", "home.city"))
  expect not has(schema, each("home", "city", "news.x", "news[0]", "home[0].city", "home.city.x"))
}
