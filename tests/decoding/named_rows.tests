// A row that the note names by its label counts as sent, even if it sends no pair.
import formpairs { Controls, Field, Submission }
import ../support/helpers { decoded, described, names_of }

const users = Field.rows("users", [Field.checkbox("mail", starts_ticked: true)])
const teams = Field.rows("teams", [Field.single("name", :text), users])

test "unticking a named row's only box keeps the row" {
  var submission = decoded([users], :only(["users[4]", "users[9].mail"]), "users[4].mail=on")
  expect submission.json() == `{"users":[{"mail":false}]}`
  expect submission.raw.labels("users") == ["4", "9"]

  submission.reject("users[0].mail", "is needed")
  expect names_of(submission.problems) == ["users[9].mail"]
}

test "a row that sends nothing is absent if the note doesn't give its label" {
  shown = each(Controls.all, Controls.only(["users"]), Controls.only(["users[]"]))
  submission = decoded([users], shown, "users[4].mail=on")
  expect submission.json() == `{"users":[]}` and submission.raw.labels("users") == ["4"]
}

test "a label counts beside a name that covers its whole list" {
  submission = decoded([users], :only([each("users", "users[]"), "users[9]"]), "users[10].mail=on")
  expect submission.json() == `{"users":[{"mail":false}]}`
  expect submission.raw.labels("users") == ["9", "10"]
}

fn silent_item(starts_ticked: Bool) -> Submission {
  item = [Field.single("sku", :text, required: true), Field.checkbox("gift", false, starts_ticked)]
  decoded([Field.rows("items", item)], :only(["items[3]"]), "")
}

test "a named row is dropped unless it was touched, and is shown again either way" {
  (untouched, touched) = (silent_item(false), silent_item(true))
  expect untouched.json() == `{"items":[]}` and untouched.problems == []
  expect described(touched.problems) == ["items[3].sku is required"]
  expect untouched.raw.labels("items") == ["3"] and touched.raw.labels("items") == ["3"]
}

test "a label after [] names a row in each row that was sent or named, and in no other" {
  note: List<Text> = ["teams[].name", "teams[].users[9]", "teams[2].users[1]"]
  body = "teams[6].name=Red&teams[6].users[9].mail=on"
  submission = decoded([teams], :only(each(note, note.reversed())), body)
  expect submission.json()
    == `{"teams":[{"name":null,"users":[{"mail":false},{"mail":false}]},{"name":"Red","users":[]}]}`

  expect submission.raw.labels("teams") == ["2", "6"]
  expect submission.raw.labels("teams[2].users") == ["1", "9"]
  expect submission.raw.labels("teams[6].users") == ["9"]
  expect submission.raw.labels(each("teams[7].users", "teams[].users")).is_empty()
}
