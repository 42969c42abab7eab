// A slow model of decoding, which is written from the words of the spec and the notes, and uses
// none of the package's code. It only knows the labels and the words that the tests send.
import formpairs { Controls, Field, Pair, Schema, Submission }

// These are in numeric order, which isn't their order as text.
pub table Label | text: Str {
  two           | "2"
  nine          | "9"
  padded        | "09"
  ten           | "10"
}

pub type Sort = box | number | words | numbers | choices

// Only words can be secret, and that makes no difference without a saved record.
pub data Control {
  sort: Sort,
  is_required: Bool = false,
  start: List<Text> = [],
  is_secret: Bool = false,
}

pub type Kind = control(Control) | group(List<Spec>) | rows(List<Spec>, is_required: Bool)

pub data Spec { name: Text, kind: Kind }

pub fn schema_of(specs: [Spec]) -> Schema { Schema.new(fields_of(specs)) }

fn fields_of(specs: [Spec]) -> List<Field> {
  specs.map(one => match one.kind {
    :control(control) => control.field(one.name)
    :group(inner) => Field.group(one.name, fields_of(inner))
    :rows(inner, is_required) => Field.rows(one.name, fields_of(inner), is_required)
  })
}

pub fn Control.field(self, name: Str) -> Field {
  match @sort {
    :box => Field.checkbox(name, @is_required, starts_ticked: @start.has("1"))
    :number => Field.single(name, :integer, @is_required, @start.first() else "")
    :words if @is_secret => Field.secret(name, @is_required, @start.first() else "")
    :words => Field.single(name, :text, @is_required, @start.first() else "")
    :numbers => Field.multiple(name, :integer, @is_required, @start)
    :choices => Field.multiple(name, :choice(["0", "1"]), @is_required, @start)
  }
}

// What the texts say, each as JSON. A box that isn't ticked says nothing.
pub fn Control.answers(self, texts: [Text]) -> List<Text> {
  typed = texts.filter(text => not text.is_blank())
  match @sort {
    :box => if typed.has("1") { ["true"] } else { [] }
    :number => Set.of(typed).keys()
    :numbers => typed
    :words | :choices => Set.of(typed).keys().map(quoted)
  }
}

fn Control.mistake(self, texts: [Text]) -> Text? {
  if @sort is :number | :words and @answers(texts).size > 1 {
    return "was sent with different values"
  }

  if not texts.has("x") { return none }
  match @sort {
    :box => "must be ticked or left unticked"
    :number | :numbers => "must be a whole number"
    :words => none
    :choices => "must be one of the choices"
  }
}

pub fn Control.expected(self, name: Str, texts: [Text]) -> Expected {
  if @mistake(texts) is some(message) {
    return Expected { json: "", problems: [(name, message)], is_touched: true }
  }

  answers = @answers(texts)
  is_cleared = @sort is :number | :words and answers.is_empty()
  Expected {
    json: match @sort {
      :box => answers.first() else "false"
      :number | :words => answers.first() else "null"
      :numbers | :choices => "[{answers.join(",")}]"
    },
    problems: if @is_required and answers.is_empty() { [(name, "is required")] } else { [] },
    is_touched: not is_cleared and compared(answers) != compared(@answers(@start)),
  }
}

// Neither the order of answers nor the spelling of a line break is a change. Only words have those.
pub fn compared(answers: [Text]) -> List<Text> {
  answers.map(answer => answer.replace(`\r\n`, "¶").replace(`\r`, "¶").replace(`\n`, "¶")).sorted()
}

fn quoted(text: Str) -> Text {
  escaped = text.replace(`\`, `\\`).replace(`"`, `\"`).replace("\r", `\r`).replace("\n", `\n`)
  "\"{escaped}\""
}

// Whether a name in the note is this name or that of something around it. [] matches any label.
pub fn covers(listed: [u8], name: [u8]) -> Bool {
  if listed.is_empty() { return name.is_empty() or name[0] is '.' | '[' }
  if listed.starts_with("[]") and name.starts_with("[") {
    return covers(listed[2..], name[name.find_or_end(']') + 1..])
  }

  name.first() == listed[0] and covers(listed[1..], name[1..])
}

pub data Model { fields: List<Spec>, shown: Controls, pairs: List<Pair> }

fn Model.is_shown(self, name: Str) -> Bool {
  :only(note) = @shown else return true
  note.any(listed => covers(listed, name))
}

// Whether a name in the note goes through this row, and gives the row's own label.
fn Model.is_named(self, row: Str, label: Label) -> Bool {
  :only(note) = @shown else return false
  note.any(listed => {
    start = listed.split('.').list().first_items(row.count(".") + 1).join(".")
    start.count(".") == row.count(".") and start.ends_with("[{label.text}]") and covers(start, row)
  })
}

fn Model.is_partly_shown(self, name: Str, kind: Kind) -> Bool {
  @is_shown(name) or match kind {
    :control(_) => false
    :group(inner) => inner.any(field => @is_partly_shown("{name}.{field.name}", field.kind))
    :rows(inner, _) =>
      Label.all.any(label => { @is_partly_shown("{name}[{label.text}]", :group(inner)) })
  }
}

// A value that's in the record. Its `path` has rows' positions, where its `name` has their labels.
pub data Place { path: Text, name: Text, json: Text }

// `json` is only right if there are no problems, each of which is a name and a message. `controls`
// and `lists` have the names of those that were shown, even in a row that's dropped. The fields in
// `not_shown` have their full names. `rows` has those that were sent or named, even if dropped.
pub data Expected {
  json: Text,
  problems: List<(Text, Text)> = [],
  is_touched: Bool = false,
  controls: List<Text> = [],
  lists: List<Text> = [],
  rows: List<Text> = [],
  places: List<Place> = [],
  not_shown: List<Spec> = [],
}

fn Expected.include(edit self, part: Expected) {
  @problems += part.problems
  @is_touched = @is_touched or part.is_touched
  @controls += part.controls
  @lists += part.lists
  @rows += part.rows
  @places += part.places
  @not_shown += part.not_shown
}

fn Model.sent_for(self, name: Str) -> List<Text> {
  @pairs.filter(pair => pair.name == name).map(pair => pair.value)
}

fn Model.value(self, name: Str, path: Str, kind: Kind) -> Expected {
  match kind {
    :control(control) => Expected { ..control.expected(name, @sent_for(name)), controls: [name] }
    :group(inner) => @record("{name}.", "{path}.", inner)
    :rows(inner, is_required) => @rows(name, path, inner, is_required)
  }
}

fn Model.record(self, prefix: Str, path: Str, fields: [Spec]) -> Expected {
  var record = Expected { json: "" }, members = List<Text>()
  for field in fields {
    name = prefix + field.name
    if not @is_partly_shown(name, field.kind) {
      record.not_shown.push(Spec { name, kind: field.kind })
      continue
    }

    value = @value(name, path + field.name, field.kind)
    record.places.push(Place { path: path + field.name, name, json: value.json })
    record.include(value)
    members.push("{quoted(field.name)}:{value.json}")
  }

  Expected { ..record, json: "\{{members.join(",")}}" }
}

fn Model.rows(self, name: Str, path: Str, fields: [Spec], is_required: Bool) -> Expected {
  var list = Expected { json: "", lists: [name] }, kept = List<Text>()
  for label in Label.all {
    (row_name, row_path) = ("{name}[{label.text}]", "{path}[{kept.size}]")
    row = @record("{row_name}.", "{row_path}.", fields)
    is_there = @pairs.any(pair => row.controls.has(pair.name)) or @is_named(row_name, label)
    if is_there { list.rows.push(row_name) }
    if is_there and row.is_touched {
      list.places.push(Place { path: row_path, name: row_name, json: row.json })
      list.include(row)
      kept.push(row.json)
    } else {
      list.controls += row.controls
      list.lists += row.lists
      if is_there { list.rows += row.rows }
    }
  }

  if is_required and kept.is_empty() { list.problems.push((name, "is required")) }
  Expected { ..list, json: "[{kept.join(",")}]" }
}

pub fn Model.expected(self) -> Expected { @record("", "", @fields) }

pub fn Model.decoded(self) -> Submission { formpairs.decode(schema_of(@fields), @shown, @pairs) }

pub fn Model.compare(self) {
  submission = @decoded()
  expected = @expected()

  expect submission.json() == if expected.problems.is_empty() { some(expected.json) } else { none }
  expect submission.problems.map(found => (found.name, found.reason.message())) == expected.problems
  for name in expected.controls + expected.lists {
    messages = expected.problems.filter(problem => problem.0 == name).map(problem => problem.1)
    expect submission.messages(name) == messages
  }

  for pair in @pairs {
    is_used = expected.controls.has(pair.name)
    expect submission.raw.ignored.has(pair.name) == not is_used
    expect submission.raw.texts(pair.name) == if is_used { @sent_for(pair.name) } else { [] }
  }

  for name in expected.controls {
    texts = @sent_for(name)
    expect submission.raw.is_ticked(name) == texts.any(text => text.trim() == "1")
    expect submission.raw.text(name)
      == (texts.first_where(text => not text.is_blank()) else texts.max() else "")
  }

  for list in expected.lists {
    labels = Label.all.filter(label => expected.rows.has("{list}[{label.text}]"))
    expect submission.raw.labels(list) == labels.map(label => "{label.text}")
  }
}
