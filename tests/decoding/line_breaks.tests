// A browser sends a text area's line breaks as CR LF, however the page wrote them.
import formpairs { Field, Pair, Schema, Submission }
import json
import ../support/helpers { decoded, described }

fn order(body: Str) -> Submission {
  item = [
    Field.single("sku", :text, required: true),
    Field.single("note", :text, starts_as: "Size:\nColour:"),
  ]

  decoded([Field.rows("items", item)], :all, body)
}

test "a row is dropped if its text area only came back with CR LF" {
  submission = order("items[3].sku=&items[3].note=Size:%0D%0AColour:")
  expect submission.problems == [] and submission.json() == `{"items":[]}`
  expect submission.raw.text("items[3].note") == "Size:\r\nColour:"
}

test "a row that's kept has the line breaks that were sent" {
  expect order("items[3].sku=tea&items[3].note=Size:%0D%0AColour:").json()
    == `{"items":[{"sku":"tea","note":"Size:\r\nColour:"}]}`
}

test "one more line break is a change" {
  submission = order("items[3].sku=&items[3].note=Size:%0D%0A%0D%0AColour:")
  expect described(submission.problems) == ["items[3].sku is required"]
}

table Break | text: Str {
  lf        | "\n"
  cr        | "\r"
  cr_lf     | "\r\n"
}

table Line | text: Str {
  empty    | ""
  space    | " "
  word     | "é"
}

// The text is never blank. Its breaks are spelled as given, and then as LF.
fn written(lines: [Line], breaks: [Break]) -> Text {
  var text = "x"
  for at, line in lines {
    spelling = breaks.get(at) else Break.lf

    // An LF straight after a CR would be the end of the same break.
    text += if spelling is :lf and text.ends_with("\r") { "\r\n" } else { spelling.text }
    text += line.text
  }

  text
}

// A form with one row, whose only field is named `note`.
fn one_row(field: Field, sent: [Text]) -> Submission {
  pairs = sent.map(value => Pair { name: "items[3].note", value })
  submission = formpairs.decode(Schema.new([Field.rows("items", [field])]), :all, pairs)
  expect submission.raw.texts("items[3].note") == sent
  submission
}

fn items_json(note: Str, is_kept: Bool) -> Text {
  if is_kept { `{"items":[{"note":` + note + "}]}" } else { `{"items":[]}` }
}

test "free text keeps its row just when its lines changed, however their breaks are spelled" (
  lines: List<Line>,
  other_lines: List<Line>,
  start_breaks: List<Break>,
  sent_breaks: List<Break>,
) {
  start = written(lines, start_breaks)
  single = Field.single("note", :text, starts_as: start)
  multiple = Field.multiple("note", :text, starts_as: [start, start, "y"])

  for typed in [lines, other_lines, lines + [Line.empty], lines.reversed()] {
    sent = written(typed, sent_breaks)
    several: List<Text> = ["y", sent, start]
    expect one_row(single, [sent]).json() == items_json(json.quote(sent), typed != lines)
    expect one_row(multiple, several).json() == items_json(json.encode(several), typed != lines)
  }
}

test "line breaks still tell two choices apart, and two texts for one control" {
  options: List<Text> = ["a\nb", "a\r\nb"]
  single = Field.single("note", :choice(options), starts_as: "a\nb")
  multiple = Field.multiple("note", :choice(options), starts_as: ["a\nb"])
  expect one_row(single, ["a\r\nb"]).json() == items_json(`"a\r\nb"`, true)
  expect one_row(multiple, ["a\r\nb"]).json() == items_json(`["a\r\nb"]`, true)

  text = Field.single("note", :text, starts_as: "a\nb")
  expect one_row(text, options).messages("items[3].note") == ["was sent with different values"]
}
