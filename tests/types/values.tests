// Reading a submission as the caller's own type.
import formpairs { Controls, Field, Submission }
import json { Json }
import time
import url
import ../support/helpers { decoded, described }

type Usd = Decimal(2)
type Quantity = Int where 1 <= it <= 99
type Wrap = bow | box

data Item { qty: Quantity, price: Usd?, wrap: List<Wrap> } where wrap.size <= qty

data Order is Json {
  note: Text??,
  news: Bool?,
  day: time.Date?,
  at: time.TimeOfDay?,
  items: List<Item>,
}

fn order(body: Str, shown: Controls = :all) -> Submission {
  item = [
    Field.single("qty", :integer),
    Field.single("price", :decimal(2)),
    Field.multiple("wrap", :text),
  ]

  fields: List<Field> = [
    Field.single("note", :text),
    Field.checkbox("news"),
    Field.single("day", :date),
    Field.single("at", :time),
    Field.rows("items", item),
  ]

  decoded(fields, shown, body)
}

test "a form is read into the caller's own types" {
  var submission =
    order("day=2027-01-31&at=09:30&items[5].qty=2&items[5].price=.5&items[5].wrap=bow")
  expect submission.to<Order>() == Order {
    note: some(none),
    news: false,
    day: time.Date.of(2027, 1, 31),
    at: time.TimeOfDay.of(9, 30, 0),
    items: [Item { qty: 2, price: 0.50, wrap: [:bow] }],
  }
}

test "what wasn't shown is absent, and what was blank is null" {
  var submission = order("", :only(["day", "items"]))
  expect submission.json() == `{"day":null,"items":[]}`
  expect submission.to<Order>() is some(Order { note: none, news: none, .. })
}

test "any text comes through unchanged" (text: Text) {
  var submission = order(url.build_query([url.Param { name: "note", value: "x{text}" }]))
  expect submission.to<Order>() is some(read) and read.note == some(some("x{text}"))
}

test "a form with a problem gives no typed data" {
  var submission = order("day=soon")
  expect submission.to<Order>() is none and submission.json() is none
  expect submission.problems.size == 1
}

test "what the type refuses is a problem with the label that was submitted" {
  (row, problem) = each(
    ("items[9].qty=100", "items[9].qty must be 1 to 99"),
    ("items[9].price=1", "items[9].qty is required"),
    ("items[9].qty=2&items[9].wrap=bow&items[9].wrap=bag", "items[9].wrap must be bow or box"),
    (
      "items[9].qty=1&items[9].wrap=bow&items[9].wrap=box",
      `items[9] breaks a rule on "qty" and "wrap"`,
    ),
  )

  var submission = order("items[2].qty=&items[4].qty=1&{row}&items[12].qty=1")
  expect submission.to<Order>() is none
  expect described(submission.problems) == [problem]
  expect submission.record() is none
}

data Measured is Json { note: F64?, at: time.TimeOfDay? }

test "a NaN can't be typed into a float, where it would pass any range check" {
  var submission = order("note=NaN", :only(["note"]))
  expect submission.to<Measured>() fails json.Error { path: "note", cause: :invalid, .. }
}

test "a time keeps its milliseconds" {
  var submission = order("at=09:30:05.250", :only(["at"]))
  expect submission.to<Measured>() is some(Measured { at: some(at), .. }) and at.ms == 250
}

data OnlyNews is Json { news: Bool }

test "a type that doesn't fit the form is the caller's mistake" {
  var with_more = order("", :only(["news", "note"])), with_less = order("", :only([]))
  expect with_more.to<OnlyNews>() fails json.Error { path: "note", .. }
  expect with_less.to<OnlyNews>() fails json.Error { path: "news", cause: :missing, .. }
  expect with_more.problems.is_empty() and with_less.problems.is_empty()
}
