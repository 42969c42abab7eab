test "free text is kept exactly" (text: Text) { expect Format.text.read(text) == some(:text(text)) }

test "an integer reads back, with or without space around it" (number: Int) {
  expect Format.integer.read("{each("", " ", "\u{a0}")}{number} ") == some(:integer(number))
}

test "what isn't a whole number that fits is refused" {
  expect Format.integer.read(each("1.5", "1,000", "1 2", "x", "9223372036854775808")) is none
}

test "a decimal is exact, and is never rounded" {
  expect Format.decimal(2).read("12.5") == some(:decimal(1250, 2))
  expect Format.decimal(2).read(" -.05") == some(:decimal(-5, 2))
  expect Format.decimal(2).read(each("0.125", "60.000", "1,50", "NaN", "1e400")) is none
}

test "dates and times are read as browsers send them" {
  expect Format.date.read("2028-02-29") == some(:date(time.Date { year: 2028, month: 2, day: 29 }))
  expect Format.date.read(each("2027-02-29", "31/01/2027")) is none

  expect Format.time.read(each("14:30", "14:30:00")) is some(:time(read)) and read.minute == 30
  expect Format.time.read(each("25:00", "2pm", "14:30:00.0005")) is none
}

test "a choice has to be exactly one that was offered" {
  size = Format.choice(["small", "large"])
  expect size.read("large") == some(:text("large"))
  expect size.read(each("Large", "large ", "huge")) is none
}

expect Format.decimal(1).description() == "a number with at most 1 decimal place"
expect Format.decimal(0).description() == "a whole number"
expect Format.date.description() == "a date, such as 2027-01-31"
expect Format.time.description() == "a time, such as 14:30"
expect is_blank(" \r\n\u{3000}") and not is_blank(" 0")

test "a checkbox's text is a known word, or is refused" {
  expect read_tick(each("on", "1", "True", "yes")) == true
  expect read_tick(each("off", "0", "False", "no", "", " ")) == false
  expect read_tick(each("n", "2", "subscribe")) is none
}
