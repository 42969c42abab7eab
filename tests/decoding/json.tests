// The JSON of a submission's record.
import formpairs { Field, Schema }
import json
import url
import ../support/helpers { decoded }

test "every kind of value is parted from the member after it" {
  inner = [Field.single("n", :integer)]
  (field, body, written) = each(
    (Field.checkbox("a"), "", "false"),
    (Field.single("a", :text), "", "null"),
    (Field.single("a", :text), "a=%7B", `"{"`),
    (Field.single("a", :decimal(2)), "a=-.5", "-0.50"),
    (Field.single("a", :date), "a=2027-01-31", `"2027-01-31"`),
    (Field.single("a", :time), "a=09:30:05.250", `"09:30:05.250"`),
    (Field.multiple("a", :integer), "", "[]"),
    (Field.multiple("a", :integer), "a=2&a=1", "[2,1]"),
    (Field.group("a", []), "", `{}`),
    (Field.group("a", inner), "a.n=1", `{"n":1}`),
    (Field.rows("a", inner), "", "[]"),
    (Field.rows("a", inner), "a[4].n=1&a[9].n=2", `[{"n":1},{"n":2}]`),
  )

  expect decoded([field, Field.checkbox("b")], :all, body).json()
    == `{"a":` + written + `,"b":false}`
}

test "a field's name is escaped" {
  submission = decoded([Field.checkbox(`5" \ nail`), Field.checkbox("a\nb")], :all, "")
  expect submission.json() == `{"5\" \\ nail":false,"a\nb":false}`
}

test "any name and any text read back from the JSON" (word: Text, text: Text) {
  name = "x" + word.replace(".", "").replace("[", "").replace("]", "")
  schema = Schema.new([Field.single(name, :text)])
  submission = formpairs.decode(schema, :all, [url.Param { name, value: "x{text}" }])
  document = json.parse(submission.json() else panic("the form is valid"))
  expect document.at(name).text() == "x{text}"
}
