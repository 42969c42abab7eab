expect parse("email") == some([:field("email")])
expect parse("a.b[07].c[]") == some([:field("a"), :field("b"), :row("07"), :field("c"), :row("")])

test "a badly spelled name is refused" {
  name = each("", ".a", "a.", "a..b", "[1]", "a[", "a]", "a[1", "a[1]b", "a[1][2]", "a[x]", "a[-1]")
  expect parse(name) is none
}

test "a name has only one spelling" (pieces: List<u8>) {
  alphabet = ["a", "é", ".", "[", "]", "0", "[7]", ".b"]
  name = pieces.map(piece => alphabet[Int(piece) % alphabet.size]).join("")
  steps = parse(name) else return

  var rebuilt = ""
  for step in steps { rebuilt = of_step(rebuilt, step) }
  expect rebuilt == name
}

test "labels are ordered as numbers" (numbers: List<u64>) {
  expect in_order(numbers.map(n => "{n}")) == numbers.sorted().map(n => "{n}")
}

test "a label may have leading zeros, or be too large for any integer" {
  huge = "9".repeat(40)
  expect in_order([huge, "10", "007", "7", "00", "0"]) == ["0", "00", "7", "007", "10", huge]
}
