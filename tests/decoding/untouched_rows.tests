// A row that's as it started is dropped.
import formpairs { Controls, Field, Submission }
import ../support/helpers { decoded, described, names_of }

fn order(body: Str, shown: Controls = :all) -> Submission {
  item = [
    Field.single("sku", :text, required: true),
    Field.single("qty", :decimal(2), starts_as: "1"),
    Field.checkbox("gift"),
    Field.checkbox("insured", starts_ticked: true),
    Field.multiple("wrap", :choice(["bow", "box"]), starts_as: ["box", "bow"]),
    Field.group("card", [Field.single("words", :text)]),
    Field.rows("parts", [Field.single("size", :integer)], required: true),
  ]

  decoded([Field.rows("items", item)], shown, body)
}

const new_row = "items[3].sku=&items[3].qty=1&items[3].gift=0&items[3].insured=on"
  + "&items[3].wrap=bow&items[3].wrap=box&items[3].card.words=&items[3].parts[0].size="

fn is_dropped(submission: Submission) -> Bool {
  submission.record() is some(record) and record.get("items") is some(:rows([]))
}

// The row has no parts or no sku, so keeping it is a problem.
fn is_kept(submission: Submission) -> Bool {
  submission.problems.any(problem => problem.name.starts_with("items[3]."))
}

test "an untouched row is dropped, with nothing required of it, but can still be shown again" {
  submission = order(new_row)
  expect is_dropped(submission)
  expect submission.raw.labels("items") == ["3"]
}

test "spaces, a cleared text or another spelling of the same number don't keep a row" {
  (before, after) = each(("sku=", "sku=+%09"), ("qty=1", "qty="), ("qty=1", "qty=1.00"))
  expect is_dropped(order(new_row.replace(before, after)))
}

test "any answer or mistake keeps a row" {
  (before, after) = each(
    ("sku=", "sku=a"),
    ("qty=1", "qty=0"),
    ("qty=1", "qty=one"),
    ("gift=0", "gift=1"),
    ("&items[3].insured=on", ""),
    ("&items[3].wrap=bow", ""),
    ("words=", "words=hi"),
    ("size=", "size=2"),
  )

  expect is_kept(order(new_row.replace(before, after)))
}

test "a box that starts ticked doesn't look unticked when it wasn't shown" {
  expect is_dropped(order("items[3].sku=", :only(["items[].sku"])))
  expect is_kept(order("items[3].sku=", :only(["items[].sku", "items[].insured"])))
}

test "a dropped row doesn't shift the labels in problems" {
  submission = order("{new_row}&items[8].sku=a&items[8].parts[1].size=&items[8].parts[6].size=x")
  expect names_of(submission.problems) == ["items[8].parts[6].size"]
}

test "untouched rows don't satisfy a required list" {
  submission = order("items[8].sku=a&items[8].parts[1].size=")
  expect described(submission.problems) == ["items[8].parts is required"]
}

fn keeps_sizes(start: List<Text>, sent: [Text]) -> Bool {
  row = [Field.single("sku", :text), Field.multiple("sizes", :text, starts_as: start)]
  body = "items[0].sku=" + sent.map(size => "&items[0].sizes={size}").join("")
  not is_dropped(decoded([Field.rows("items", row)], :all, body))
}

test "repeated values are untouched only if each comes as often as it started" {
  expect keeps_sizes(["a", "b"], ["a", "a"])
  expect keeps_sizes(["a", "a"], ["a", "b"])
  expect keeps_sizes(["a", "a", "b"], ["a", "b", "b"])
  expect keeps_sizes(["a", "a"], ["a"])
  expect keeps_sizes(["a"], [])
  expect not keeps_sizes(["a", "a", "b"], ["b", "a", "", "a"])
}
