import ./schemas { Field }

fn gathered(body: Str) -> Raw {
  schema = Schema.new([Field.single("age", :integer), Field.checkbox("news")])
  gather(schema, Note.new(schema, :all), url.parse_query(body))
}

test "text is kept as it was typed, even if it isn't valid" {
  raw = gathered("age=&news=0&age=+4O%0D%0A&news=1")
  expect raw.texts("age") == ["", " 4O\r\n"]
  expect raw.text("age") == " 4O\r\n"
  expect raw.is_ticked("news")
}

test "a blank text doesn't hide the one that counts" {
  expect gathered("age=+&age=4&age=+++").text("age") == "4"
  expect gathered("age=&age=+").text("age") == " "
}

test "a control that wasn't sent is empty" {
  raw = gathered("")
  expect raw.texts("age").is_empty() and raw.text("age") == "" and not raw.is_ticked("news")
}

test "other names are listed, and their text isn't kept" {
  raw = gathered("csrf=x&age.x=1&csrf=y&=z")
  expect raw.ignored.keys() == ["csrf", "age.x", ""]
  expect raw.texts("csrf").is_empty()
}

test "a box that was only sent its hidden 0 comes back unticked" {
  expect not gathered(each("news=0", "news=", "news=maybe")).is_ticked("news")
}
