const box = Control { input: :checkbox }
const number = Control { input: :single(:integer) }
const numbers = Control { input: :multiple(:integer) }
const colors = Control { input: :multiple(:choice(["red", "green"])) }

test "a box is ticked if any of its texts says so" {
  expect box.read([]) == :bool(false)
  expect box.read(["0"]) == :bool(false)
  expect box.read(["0", "1"]) == :bool(true)
  expect box.read(["true", "false"]) == :bool(true)
  expect box.read(["on", "maybe"]) fails :not_a_tick
}

test "a single value may be repeated or come with blanks, but can't have a rival" {
  expect number.read([]) == :blank
  expect number.read([" "]) == :blank
  expect number.read(["", "4", "4"]) == :single(:integer(4))
  expect number.read(["4", "5"]) fails :conflicting
  expect number.read(["four"]) fails :malformed(:integer)
}

test "choices are gathered in the order that they came, once each" {
  expect colors.read([]) == :multiple([])
  expect colors.read(["", "green", "red", "green"]) == :multiple([:text("green"), :text("red")])
  expect colors.read(["red", "blue"]) fails :not_a_choice
}

test "other repeated values are all kept" {
  expect numbers.read(["2", "", "2"]) == :multiple([:integer(2), :integer(2)])
}

test "a required control can't be left empty" {
  control = Control { ..each(box, number, numbers), is_required: true }
  expect control.read([]) fails :required
  expect control.read([""]) fails :required
  expect not is_empty(control.read(["1"]))
}
