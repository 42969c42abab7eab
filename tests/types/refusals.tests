// What `to` does when the caller's type refuses part of a valid form.
import formpairs { Field }
import json { Json }
import time
import ../support/helpers { decoded, refusals }
import ../support/samples { One }

// The problems from reading a form that has just this field, which is named `a`.
fn problems<T: Json + Owned>(field: Field, body: Str) -> List<Text> {
  refusals<One<T>>(decoded([field], :all, body))
}

data Line { qty: Int }

const lines = Field.rows("a", [Field.single("qty", :integer)])

test "a value that's repeated in a Set is a problem with the form" {
  expect problems<Set<Text>>(Field.multiple("a", :text), "a=x&a=x") == ["a appears twice"]
  expect problems<Set<Line>>(lines, "a[3].qty=1&a[8].qty=1") == ["a[8] appears twice"]
}

type Digit = Int where 0 <= it <= 3
type Positive = Int where it > 0
type Few = List<Int> where it.size <= 2
type FewLines = List<Line> where it.size <= 2

fn as_values(numbers: [Digit]) -> Text { numbers.map(number => "a={number}").join("&") }

fn as_lines(numbers: [Digit]) -> Text {
  List.filled_by(numbers.size, at => "a[{at}5].qty={numbers[at]}").join("&")
}

test "nothing that's sent makes `to` fail, whichever collection it's read into" (
  sent: List<Digit>,
) {
  (field, body) = (Field.multiple("a", :integer), as_values(sent))
  are_different = Set.of(sent).size == sent.size
  expect problems<List<Positive>>(field, body).is_empty() == not sent.has(0)
  expect problems<Set<Int>>(field, body).is_empty() == are_different
  expect problems<[Int; 2]>(field, body).is_empty() == (sent.size == 2)
  expect problems<(Int, Int)>(field, body).is_empty() == (sent.size == 2)
  expect problems<Few>(field, body).is_empty() == (sent.size <= 2)
  expect problems<Set<Line>>(lines, as_lines(sent)).is_empty() == are_different
  expect problems<FewLines>(lines, as_lines(sent)).is_empty() == (sent.size <= 2)
}

test "having too many rows is a problem with the list, and not with one of them" {
  expect problems<FewLines>(lines, as_lines([0, 1, 2, 3])) == ["a must have at most 2 items"]
}

data FullLine { qty: Int } where qty * qty > 0

type SomeLines = List<Line> where it.size >= 2
type Worded = List<Line> where it.size <= 2, "has too many"

// The same lines are read in a list of their own, and in one that's inside a row.
fn blamed<T: Json + Owned>(sent: [Digit]) -> Text? {
  outer = problems<T>(lines, as_lines(sent))
  if sent.size > 0 {
    body = as_lines(sent).replace("a[", "a[9].a[")
    expect problems<List<One<T>>>(Field.rows("a", [lines]), body)
      == outer.map(text => "a[9].{text}")
  }

  (try outer.first()).cut(' ').0
}

fn list_if(is_wrong: Bool) -> Text? {
  if is_wrong { "a" } else { none }
}

test "a rule on a list blames the list, and a rule on a row blames that row" (sent: List<Digit>) {
  expect blamed<FewLines>(sent) == list_if(sent.size > 2)
  expect blamed<Worded>(sent) == list_if(sent.size > 2)
  expect blamed<SomeLines>(sent) == list_if(sent.size < 2)
  expect blamed<[Line; 2]>(sent) == list_if(sent.size != 2)
  expect blamed<(Line, Line)>(sent) == list_if(sent.size != 2)
  expect blamed<List<FullLine>>(sent) == sent.find(0).map(at => "a[{at}5]")
}

test "a type that can't hold its field is the caller's mistake" {
  expect problems<Int>(Field.single("a", :text), "a=5") fails json.Error { path: "a", .. }
  expect problems<Int>(Field.single("a", :decimal(2)), "a=5") fails json.Error { path: "a", .. }
  expect problems<List<Line>>(
    Field.rows("a", [Field.checkbox("qty")]),
    "a[7].qty=on",
  ) fails json.Error { .. }
}

type Wrap = bow | box
type Either = line(Line) | count(Int) | words(List<Text>)
type Sized = qty(Int, Int) | bow

Either is Json { tag = :untagged }

// Each kind of field, with answers that between them suit every type below that can hold it.
fn answers() -> List<(Field, List<Text>)> {
  [
    (Field.single("a", :text), ["a=x", "a=5", "a=bow", "a=2027-01-31", "a=2027-01-31T10:00:00Z"]),
    (Field.single("a", :integer), ["a=0", "a=500"]),
    (Field.single("a", :decimal(0)), ["a=0", "a=500"]),
    (Field.single("a", :decimal(2)), ["a=5", "a=5.55"]),
    (Field.single("a", :date), ["a=2027-01-31"]),
    (Field.checkbox("a"), ["a=on", ""]),
    (Field.multiple("a", :text), ["a=bow", "a=x&a=y"]),
    (Field.multiple("a", :integer), ["a=1", "a=0&a=1"]),
    (Field.group("a", [Field.single("qty", :integer)]), ["a.qty=0", "a.qty=1"]),
    (Field.group("a", [Field.multiple("qty", :integer)]), ["a.qty=1", "a.qty=1&a.qty=2"]),
    (lines, ["a[3].qty=0", "a[3].qty=1"]),
  ]
}

// Nobody is asked to mend what no answer could, and if some answer suits, no other one fails.
fn expect_fair<T: Json + Owned>() {
  for (field, bodies) in answers() {
    counts = bodies.map(body => some(problems<T>(field, body).size) catch json.Error(_) { none })
    can_hold = counts.has(some(0))
    for at, body in bodies { expect (body, counts[at] is not none) == (body, can_hold) }
  }
}

type Tenths = Decimal(1)

test "`to` fails just when no answer would suit the type" {
  expect_fair<Text>()
  expect_fair<Char>()
  expect_fair<Bool?>()
  expect_fair<Positive>()
  expect_fair<u8>()
  expect_fair<F64>()
  expect_fair<Tenths>()
  expect_fair<time.Date>()
  expect_fair<Moment>()
  expect_fair<Wrap>()
  expect_fair<Either>()
  expect_fair<Sized>()
  expect_fair<List<Wrap>>()
  expect_fair<Set<Positive>>()
  expect_fair<(Int, Int)>()
  expect_fair<Box<FullLine>>()
  expect_fair<List<FullLine>>()
  expect_fair<Map<Text, Positive>>()
  expect_fair<json.Tree>()
}
