// The order of rows, their labels, and what was shown of them.
import formpairs { Controls, Field, Problem, Record, Schema, Submission, Value }
import url
import ../support/helpers { decoded, names_of }

fn order(body: Str, shown: Controls = :all) -> Submission {
  fields: List<Field> = [
    Field.rows(
      "items",
      fields: [
        Field.single("sku", :text, required: true),
        Field.checkbox("gift"),
        Field.rows("parts", [Field.single("size", :integer), Field.checkbox("spare")]),
      ],
      required: true,
    ),
  ]

  decoded(fields, shown, body)
}

fn rows_of(record: Record, field: Str) -> List<Record> {
  some(:rows(rows)) = record.get(field) else panic("that's a list of rows")
  rows
}

fn items(submission: Submission) -> List<Record> {
  rows_of(submission.record() else panic("the form is valid"), "items")
}

fn column(rows: [Record], field: Str) -> List<Value> {
  rows.map(row => row.get(field) else panic("the schema has that field"))
}

test "rows are put in numeric order, and their gaps are closed" {
  rows = items(order("items[10].sku=c&items[2].sku=a&items[9].sku=b&items[2].gift=on"))
  expect rows.map(row => row.name) == ["items[2]", "items[9]", "items[10]"]
  expect column(rows, "sku") == [:single(:text("a")), :single(:text("b")), :single(:text("c"))]
  expect column(rows, "gift") == [:bool(true), :bool(false), :bool(false)]
}

test "a huge label costs one row, and a padded one is a row of its own" {
  rows = items(order("items[99999999999999999999].sku=c&items[07].sku=b&items[7].sku=a"))
  expect rows.map(row => row.name) == ["items[7]", "items[07]", "items[99999999999999999999]"]
}

test "a problem has the labels that were submitted, at every depth" {
  submission = order("items[4].sku=a&items[9].parts[30].size=big&items[9].parts[5].size=1")
  expect names_of(submission.problems) == ["items[9].sku", "items[9].parts[30].size"]
  expect submission.raw.labels("items") == ["4", "9"]
  expect submission.raw.labels("items[9].parts") == ["5", "30"]
  expect submission.raw.text(submission.problems[1].name) == "big"
}

test "a name outside the schema doesn't make a row" {
  name = each("items[1].price", "items[1]", "items[].sku", "items[new].sku", "items.sku", "items")
  submission = order("{name}=x")
  expect submission.raw.labels("items").is_empty() and submission.raw.ignored.has(name)
  expect submission.problems == [Problem { name: "items", reason: :required }]
}

test "a list that wasn't shown isn't emptied" {
  submission = order("items[0].sku=a", :only([]))
  expect submission.record() is some(record) and record.get("items") is some(:not_shown)
}

test "a box can be shown in some rows and not in others" {
  body = "items[1].sku=a&items[2].sku=b&items[3].sku=c&items[3].gift=on"
  rows = items(order(body, :only(["items[].sku", "items[2].gift"])))
  expect column(rows, "gift") == [:not_shown, :bool(false), :not_shown]
}

test "a note can mix one row with every row" {
  body = "items[1].parts[5].size=1&items[2].parts[5].size=2"
  rows = items(order(body, :only(["items[].parts[5].size", "items[2].parts[].spare"])))
  expect column(rows_of(rows[0], "parts"), "spare") == [:not_shown]
  expect column(rows_of(rows[1], "parts"), "spare") == [:bool(false)]
}

test "a row that wasn't shown can't be added" {
  rows = items(order("items[1].sku=a&items[2].sku=b", :only(["items[1]"])))
  expect rows.map(row => row.name) == ["items[1]"]
}

test "without a saved record, a key and a removal box are ordinary controls" {
  item = [Field.single("id", :integer), Field.checkbox("remove")]
  schema = Schema.new([Field.rows("items", item, key: "id", removal_box: "remove")])
  pairs = url.parse_query("items[0].id=7&items[0].remove=on&items[1].id=7")
  expect formpairs.decode(schema, :all, pairs).json()
    == `{"items":[{"id":7,"remove":true},{"id":7,"remove":false}]}`
}
