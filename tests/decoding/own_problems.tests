// Where a problem goes that the caller gives by its position in the record.
import formpairs { Field, Submission, UnknownName }
import ../support/helpers { decoded, names_of }

fn profile(body: Str) -> Submission {
  home = Field.group("home", [Field.single("floor", :integer)])
  decoded([Field.single("name", :text, required: true), home], :all, body)
}

fn order(body: Str) -> Submission {
  parts = Field.rows("parts", [Field.single("size", :integer), Field.checkbox("spare")])
  item = [Field.single("sku", :text, required: true), Field.checkbox("gift"), parts]
  decoded([Field.rows("items", item, required: true)], :all, body)
}

test "the caller can reject a control in a group" {
  var submission = profile("name=Ann&home.floor=13")
  submission.reject("home.floor", "doesn't exist")
  expect submission.messages("home.floor") == ["doesn't exist"]
}

test "a name keeps all of its messages, in order" {
  var submission = profile("home.floor=third")
  submission.reject("home.floor", "is too high")
  submission.reject("name", "is taken")
  submission.reject("home.floor", "is too high")
  expect submission.messages("name") == ["is required", "is taken"]
  expect submission.messages("home.floor")
    == ["must be a whole number", "is too high", "is too high"]
}

const with_gaps = "items[2].sku=&items[4].sku=a&items[9].sku=b&items[9].parts[30].size=1"

test "the caller's own problem is given by position, and reported by label" {
  var submission = order(with_gaps)
  submission.reject("items[1].parts[0].size", "is out of stock")
  submission.reject("items[0]", "is discontinued")
  submission.reject("items", "are too heavy")
  submission.reject("", "has expired")

  expect submission.record() is none
  expect names_of(submission.problems) == ["items[9].parts[30].size", "items[4]", "items", ""]
  expect submission.messages("items[4]") == ["is discontinued"]
  expect submission.messages("items[4].sku").is_empty()
  expect "{submission.problems[3]}" == "the form has expired"
}

test "a problem can't be put where the record has nothing" {
  var submission = order(with_gaps)
  path = each("items[2].sku", "items[].sku", "items.sku", "items[0].price", "items[0].sku.x", "[")
  expect submission.reject(path, "is wrong") fails UnknownName { .. }
  expect submission.problems.is_empty()
}
