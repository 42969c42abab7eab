// Reads one submitted text as a typed value.

import decimal
import json
import time
import unicode

// What a control's text has to be.
pub type Format =
  | text
  | integer
  | decimal(places: decimal.Places)
  | date
  | time
  | choice(options: List<Text>)

// What a text of each format is read as. A decimal of 2 places has 1250 units for 12.50.
pub type Scalar =
  | text(Text)
  | integer(Int)
  | decimal(units: Int, places: decimal.Places)
  | date(time.Date)
  | time(time.TimeOfDay)

// Returns none if the text doesn't have this format. Free text keeps the space around it, which
// may be part of a password, and a choice has to match exactly, since nobody types one.
internal fn Format.read(self, text: Str) -> Scalar? {
  claim if self is :choice(options) { (result is not none) == options.has(text) }
  claim if self is :text | :choice(_) and result is some(scalar) {
    scalar is :text(kept) and kept == text
  }

  trimmed = unicode.trim(text)
  match self {
    :text => :text(text)
    :integer => :integer(try trimmed.to_int())
    :decimal(places) => :decimal(try decimal.read_entered(trimmed, places), places)
    :date => :date(try time.Date.parse(trimmed))
    :time => {
      // The parser would drop any digits after the milliseconds.
      if trimmed.size > "14:30:00.000".size { return none }
      :time(try time.TimeOfDay.parse(trimmed))
    }
    :choice(options) => if options.has(text) { :text(text) } else { none }
  }
}

// What a value is compared by, to tell whether it's still as it started. A browser sends a text
// area's line breaks as CR LF, however the page wrote them.
internal fn Format.comparable(self, scalar: Scalar) -> Scalar {
  if self is :text and scalar is :text(text) {
    :text(text.replace("\r\n", "\n").replace("\r", "\n"))
  } else {
    scalar
  }
}

internal fn add_scalar_json(edit out: Text, scalar: Scalar) {
  match scalar {
    :text(text) => json.quote_into(edit out, text)
    :integer(number) => out.add_int(number)
    :decimal(units, places) => out.add(decimal.text(units, places))
    :date(date) => json.quote_into(edit out, "{date}")
    :time(time) => json.quote_into(edit out, "{time}")
  }
}

internal fn scalar_json(scalar: Scalar) -> Text {
  var written = ""
  add_scalar_json(edit written, scalar)
  written
}

// Finishes a sentence that begins with "must be".
internal fn Format.description(self) -> Text {
  match self {
    :text => "text"
    :integer | :decimal(0) => "a whole number"
    :decimal(places) =>
      "a number with at most {Int(places).with_noun("decimal place", "decimal places")}"
    :date => "a date, such as 2027-01-31"
    :time => "a time, such as 14:30"
    :choice(_) => "one of the choices"
  }
}

internal fn is_blank(text: Str) -> Bool { unicode.trim(text).is_empty() }

// Whether a checkbox's text means that it was ticked. Many pages put a hidden "0" or "false" before
// each box. Any other word is refused, since a guess could record a consent that wasn't given.
internal fn read_tick(text: Str) -> Bool? {
  match unicode.trim(text).lower_ascii() {
    "on" | "1" | "true" | "yes" => true
    "off" | "0" | "false" | "no" | "" => false
    else => none
  }
}
