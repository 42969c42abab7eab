// What `to` does when the caller's type refuses part of a valid form.
import formpairs { Field, Schema }
import json { Json }
import url

data One<T> { a: T }

One<T: Json + Owned> is Json

// The problems from reading a form that has just this field, which is named `a`.
fn problems<T: Json + Owned>(field: Field, body: Str) -> List<Text> {
  var submission = formpairs.decode(Schema.new([field]), :all, url.parse_query(body))
  _ = submission.to<One<T>>()
  submission.problems.map(problem => "{problem}")
}

data Line { qty: Int }

const lines = Field.rows("a", [Field.single("qty", :integer)])

test "a value that's repeated in a Set is a problem with the form" {
  expect problems<Set<Text>>(Field.multiple("a", :text), "a=x&a=x") == ["a appears twice"]
  expect problems<Set<Line>>(lines, "a[3].qty=1&a[8].qty=1") == ["a[8] appears twice"]
}
