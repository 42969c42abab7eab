test "a problem is printed with its control's name" {
  problem = Problem { name: "items[7].qty", reason: :malformed(:integer) }
  expect "{problem}" == "items[7].qty must be a whole number"
}
