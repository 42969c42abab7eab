// A browser sends a text area's line breaks as CR LF, however the page wrote them.
import formpairs { Field, Schema, Submission }
import url

fn order(body: Str) -> Submission {
  item = [
    Field.single("sku", :text, required: true),
    Field.single("note", :text, starts_as: "Size:\nColour:"),
  ]

  formpairs.decode(Schema.new([Field.rows("items", item)]), :all, url.parse_query(body))
}

test "a row is dropped if its text area only came back with CR LF" {
  submission = order("items[3].sku=&items[3].note=Size:%0D%0AColour:")
  expect submission.problems == [] and submission.json() == `{"items":[]}`
  expect submission.raw.text("items[3].note") == "Size:\r\nColour:"
}

test "a row that's kept has the line breaks that were sent" {
  expect order("items[3].sku=tea&items[3].note=Size:%0D%0AColour:").json()
    == `{"items":[{"sku":"tea","note":"Size:\r\nColour:"}]}`
}

test "one more line break is a change" {
  submission = order("items[3].sku=&items[3].note=Size:%0D%0A%0D%0AColour:")
  expect submission.problems.map(problem => "{problem}") == ["items[3].sku is required"]
}
