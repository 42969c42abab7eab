// Compares the package with the model on generated schemas, notes and forms. They're drawn from a
// seed, since a form has to fit its schema, and most of them have to be valid.
import formpairs { Controls, Pair }
import json { Json }
import random { Rng }
import ../support/drawing { NoteStyle, draw_fields, draw_texts, pick }
import ../support/helpers { names_of }
import ../support/model { Expected, Kind, Label, Model }

const forms_per_seed = 4

// Adds what a page would send, where each control has that chance of being changed. Some of the
// pairs are stray ones, which may be mistakes or have names outside the schema.
fn add_pairs(edit rng: Rng, name: Str, kind: Kind, changes: F64, edit pairs: List<Pair>) {
  if rng.chance(0.04) {
    stray = name + pick(edit rng, ["", "", "", ".box", "[2]", "[].box", "[2].box", "x"])
    pairs.push(Pair { name: stray, value: pick(edit rng, ["0", "1", "x"]) })
  }

  match kind {
    :control(control) => {
      texts = if rng.chance(changes) { draw_texts(edit rng, control.sort) } else { control.start }
      for value in texts { pairs.push(Pair { name, value }) }
      if rng.chance(0.3) { pairs.push(Pair { name, value: pick(edit rng, ["", " "]) }) }
    }
    :group(inner) => for field in inner {
      add_pairs(edit rng, "{name}.{field.name}", field.kind, changes, edit pairs)
    }
    :rows(inner, _) => for label in Label.all {
      if rng.chance(0.5) { continue }
      row_changes = pick(edit rng, [0.0, 0.3, 1.0])
      add_pairs(edit rng, "{name}[{label.text}]", :group(inner), row_changes, edit pairs)
    }
  }
}

const notes = NoteStyle { labels: [("", 0.3), ("2", 0.3), ("9", 0.3), ("09", 0.3), ("10", 0.3)] }

fn draw_model(edit rng: Rng) -> Model {
  fields = draw_fields(edit rng, rng.between(1, 3))
  var pairs = List<Pair>(), note = List<Text>()
  for field in fields {
    add_pairs(edit rng, field.name, field.kind, 0.7, edit pairs)
    notes.add_listed(edit rng, field.name, field.kind, edit note)
  }

  rng.shuffle(edit pairs)
  rng.shuffle(edit note)
  shown: Controls = if rng.chance(0.3) { :all } else { :only(note) }
  Model { fields, shown, pairs }
}

fn models(seed: u64) -> List<Model> {
  var rng = random.new(seed), drawn = List<Model>()
  for _ in 0..forms_per_seed { drawn.push(draw_model(edit rng)) }
  drawn
}

test "it agrees with the model for any schema" (seed: u64) {
  set_time_limit(120s)
  for form in models(seed) { form.compare() }
}

test "the generated forms are a mix of valid and rejected ones, with rows inside rows" {
  var expected = List<Expected>()
  for seed in 0..25 { expected += models(u64(seed)).map(form => form.expected()) }
  valid = expected.filter(form => form.problems.is_empty())
  expect 30 <= valid.size <= 80
  expect valid.any(form => form.json.count(`"rows":[{`) > 1)
}

// This can hold any generated form, and is written back as the JSON that it was read from.
data Level<Number> {
  box: Bool?,
  qty: Number??,
  words: Text??,
  qtys: List<Int>?,
  boxes: List<Text>?,
  row: Box<Level<Number>>?,
  rows: List<Level<Number>>?,
}

Level<Number: Json + Owned> is Json { words as `é "\{` }

test "`to` gives the model's values, and none for what wasn't shown" (seed: u64) {
  set_time_limit(120s)
  for form in models(seed) {
    var submission = form.decoded()
    expected = form.expected()
    typed = submission.to<Level<Int>>()
    expect (typed is none) == (expected.problems.size > 0)
    expect submission.problems.size == expected.problems.size
    if typed is some(level) { expect json.equals(json.encode_deep(level), expected.json) }
  }
}

data Unticking {
  box: Bool = false,
  row: Box<Unticking>?,
  rows: List<Unticking>?,
  rest: json.Unknown,
}

Unticking is Json

test "`to` fails just when a default would untick a box" (seed: u64) {
  set_time_limit(120s)
  for form in models(seed) {
    var submission = form.decoded()
    expected = form.expected()
    if expected.problems.size > 0 { continue }

    if expected.not_shown.first_where(field => field.name.ends_with("box")) is some(box) {
      expect submission.to<Unticking>() fails json.Error { path, .. } and path == box.name
    } else {
      expect submission.to<Unticking>() is not none
    }
  }
}

// This has a default for every field, and no field's type tells whether it's a box.
data Defaulting {
  box: json.Tree = json.Tree.bool(false),
  qty: json.Tree = json.Tree.null,
  qtys: List<Int> = [],
  boxes: Set<Text> = Set(),
  row: Map<Text, json.Tree> = Map(),
  rows: List<Defaulting> = [],
  rest: json.Unknown,
}

Defaulting is Json

fn may_be_ticked(kind: Kind) -> Bool {
  match kind {
    :control(control) => control.sort is :box | :numbers | :choices
    :group(inner) => inner.any(field => may_be_ticked(field.kind))
    :rows(_, _) => false
  }
}

test "no box that wasn't shown takes a default, whatever type it's read as" (seed: u64) {
  set_time_limit(120s)
  for form in models(seed) {
    var submission = form.decoded()
    expected = form.expected()
    if expected.problems.size > 0 { continue }

    // What's inside `row` goes in a Map, and so has no default.
    defaulted = expected.not_shown.filter(field => not field.name.contains("row."))
    if defaulted.first_where(field => may_be_ticked(field.kind)) is some(box) {
      expect submission.to<Defaulting>() fails json.Error { path, .. } and path == box.name
    } else {
      expect submission.to<Defaulting>() is not none
    }
  }
}

type Positive = Int where it > 0

test "what the type refuses is reported under the name that sent it" (seed: u64) {
  set_time_limit(120s)
  for form in models(seed) {
    var submission = form.decoded()
    expected = form.expected()
    if expected.problems.size > 0 { continue }

    zero = expected.places.first_where(place => place.name.ends_with("qty") and place.json == "0")
    expect (submission.to<Level<Positive>>() is none) == (zero is not none)
    expect names_of(submission.problems) == if zero is some(place) { [place.name] } else { [] }
  }
}

test "`reject` finds each value's label from its position" (seed: u64) {
  set_time_limit(120s)
  for form in models(seed) {
    var submission = form.decoded()
    for place in form.expected().places {
      submission.reject(place.path, "is wrong")
      expect submission.problems.last()?.name == place.name
      expect submission.messages(place.name).last() == "is wrong"
    }
  }
}
