test "a field's name can't look like a nested one" {
  name = each("", "a.b", "tags[]", "a]")
  expect Schema.new([Field.checkbox(name)]) fails :invalid_name(_)
}

test "two fields can share a name only in different groups" {
  city = Field.single("city", :text)
  _ = Schema.new([city, Field.group("home", [city]), Field.group("work", [city])])
  expect Schema.new([Field.group("home", [city, city])]) fails :duplicate_name("home.city")
  expect Schema.new([Field.rows("stops", [city, city])]) fails :duplicate_name("stops[].city")
}

test "a field can't start as a value that it would reject" {
  expect Schema.new([Field.single("qty", :integer, starts_as: "one")]) fails :invalid_start("qty")
}

fn has(schema: Schema, name: Str) -> Bool {
  names.parse(name) is some(steps) and schema.target(steps) == :control
}

test "only a control's whole name leads to it" {
  schema = Schema.new([Field.checkbox("news"), Field.group("home", [Field.single("city", :text)])])
  expect has(schema, each("news", "home.city"))
  expect not has(schema, each("home", "city", "news.x", "news[0]", "home[0].city", "home.city.x"))
}

fn keyed(fields: List<Field>, key: Text?, removal_box: Text? = none) -> Schema {
  Schema.new([
    Field.group("cart", [Field.rows("items", fields, key: key, removal_box: removal_box)]),
  ])
}

test "a key is a single text or integer that's optional and starts blank" {
  _ = keyed([Field.single("id", each(Format.text, Format.integer), starts_as: each("", " "))], "id")

  wrong = each(
    Field.single("other", :text),
    Field.single("id", :text, required: true),
    Field.single("id", :integer, starts_as: "0"),
    Field.single("id", :decimal(0)),
    Field.single("id", :choice(["a"])),
    Field.multiple("id", :text),
    Field.checkbox("id"),
    Field.group("id", [Field.single("id", :text)]),
  )

  expect keyed([wrong], "id") fails :invalid_key("cart.items[].id")
}

test "a key can't be a secret" {
  expect keyed([Field.secret("id")], "id") fails :secret_key("cart.items[].id")
}

test "a removal box is an optional box that starts unticked, beside a key" {
  id = Field.single("id", :text)
  _ = keyed([id, Field.checkbox("drop")], "id", "drop")
  expect keyed([id, Field.checkbox("drop")], none, "drop") fails :invalid_removal_box(_)

  wrong = each(
    Field.checkbox("other"),
    Field.checkbox("drop", required: true),
    Field.checkbox("drop", starts_ticked: true),
    Field.single("drop", :text),
  )

  expect keyed([id, wrong], "id", "drop") fails :invalid_removal_box("cart.items[].drop")
}
