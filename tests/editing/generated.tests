// Edits generated records, with generated schemas, notes and forms.
import formpairs { Controls, Pair, Raw }
import json { Json, Tree }
import random { Rng }
import ../support/drawing { NoteStyle, draw_fields, draw_texts, pick }
import ../support/edit_model { EditModel, Outcome, first_texts, items, labels, member, row_fields }
import ../support/helpers { described }
import ../support/model { Control, Kind, Spec }

const edits_per_seed = 3

fn draw_record(edit rng: Rng, fields: [Spec]) -> Tree {
  var members: List<(Text, Tree)> = [("outside", json.from_int(rng.below(100)))]
  for field in fields {
    is_needed = field.kind is :control(Control { is_required: true, .. }) | :rows(_, true)
    if is_needed or rng.chance(0.8) {
      members.push((field.name, draw_value(edit rng, field.kind)))
    } else if rng.chance(0.5) {
      members.push((field.name, :null))
    }
  }

  rng.shuffle(edit members)
  json.from_members(members.map(((name, value)) => (name[..], value)))
}

fn draw_value(edit rng: Rng, kind: Kind) -> Tree {
  match kind {
    :control(control) => {
      texts = draw_texts(edit rng, control.sort)
      match control.sort {
        :box => :bool(control.is_required or rng.chance(0.5))
        :number => json.from_int(rng.below(2))
        :words => :text(texts.first() else "")
        :numbers => :list(texts.map(text => json.from_int(if text == "1" { 1 } else { 0 })))
        :choices => :list(texts.map(text => Tree.text(text)))
      }
    }
    :group(inner) => draw_record(edit rng, inner)
    :rows(inner, _) => {
      var ids: List<Int> = [5, 6, 7], rows = List<Tree>()
      rng.shuffle(edit ids)
      for id in ids.first_items(rng.below(4)) {
        var row = draw_record(edit rng, inner)
        _ = row.put("id", json.from_int(id))
        rows.push(row)
      }

      :list(rows)
    }
  }
}

// Adds what a page would send for a saved value, with changes, moved and forged rows, and mistakes.
fn add_pairs(edit rng: Rng, name: Str, kind: Kind, saved: Tree, edit pairs: List<Pair>) {
  match kind {
    :control(control) => {
      var texts = if rng.chance(0.2) {
        draw_texts(edit rng, control.sort)
      } else if control.is_secret and rng.chance(0.6) {
        List.filled_by(rng.below(3), spaces => " ".repeat(spaces))
      } else {
        first_texts(saved)
      }

      if rng.chance(0.01) { texts.push("x") }
      for text in texts {
        pairs.push(Pair { name, value: text.replace("\n", pick(edit rng, ["\n", "\r\n"])) })
      }
    }
    :group(inner) => for field in inner {
      add_pairs(edit rng, "{name}.{field.name}", field.kind, member(saved, field.name), edit pairs)
    }
    :rows(inner, _) => for label in labels {
      position = if rng.chance(0.05) {
        rng.below(3)
      } else if label == "01" {
        9
      } else {
        label.to_int() else 9
      }

      row = items(saved).get(position) else Tree.null
      if rng.chance(if row is :null { 0.75 } else { 0.2 }) { continue }

      keys = if rng.chance(0.04) {
        [pick(edit rng, ["8", "8", "x"])][..].map(key => "{key}")
      } else {
        first_texts(member(row, "id"))
      }

      for value in keys { pairs.push(Pair { name: "{name}[{label}].id", value }) }
      if rng.chance(0.2) {
        pairs.push(Pair { name: "{name}[{label}].remove", value: "1" })
      }

      add_pairs(edit rng, "{name}[{label}]", :group(inner), row, edit pairs)
    }
  }
}

const notes = NoteStyle {
  labels: [("", 0.7), ("0", 0.15), ("1", 0.15), ("10", 0.15)],
  has_keys: true,
}

fn draw_edit(edit rng: Rng) -> EditModel {
  fields = draw_fields(edit rng, rng.between(1, 3))
  saved = draw_record(edit rng, fields)
  var pairs = List<Pair>(), note = List<Text>()
  for field in fields {
    add_pairs(edit rng, field.name, field.kind, member(saved, field.name), edit pairs)
    notes.add_listed(edit rng, field.name, field.kind, edit note)
  }

  rng.shuffle(edit pairs)
  shown: Controls = if rng.chance(0.3) { :all } else { :only(note) }
  EditModel { fields, saved, shown, pairs }
}

fn edits(seed: u64) -> List<EditModel> {
  var rng = random.new(seed), drawn = List<EditModel>()
  for _ in 0..edits_per_seed { drawn.push(draw_edit(edit rng)) }
  drawn
}

// This can hold any updated record, and is written back as the JSON that it was read from.
data Level {
  outside: Int?,
  id: Int??,
  box: Bool??,
  qty: Int??,
  words: Text??,
  qtys: List<Int>??,
  boxes: List<Text>??,
  row: Box<Level>??,
  rows: List<Level>??,
}

Level is Json { words as `é "\{` }

fn compare(model: EditModel) {
  expected = model.expected() catch edit_model.KeyNotShown(_) {
    expect model.decoded() fails :key_not_shown(_)
    return
  }

  var form = model.decoded()
  expect described(form.problems) == expected.problems
  if expected.problems.size > 0 {
    expect form.json() is none
    return
  }

  result = (expected.value else Tree.null).json()
  expect json.equals(form.json() else "", result)

  read = (EditModel { ..model, is_typed: true }.expected().value else Tree.null).json()
  expect form.to<Tree>() is some(typed) and json.equals(typed.json(), read)
  expect form.to<Level>() is some(level) and json.equals(json.encode_deep(level), read)
  for (path, name) in expected.places {
    form.reject(path.trim_prefix("."), "is wrong")
    expect form.problems.last()?.name == name
  }
}

test "editing agrees with the model for any schema" (seed: u64) {
  set_time_limit(120s)
  for model in edits(seed) { compare(model) }
}

test "the generated edits are a mix of valid and rejected ones, with new rows and unmatched keys" {
  var outcomes = List<Outcome>()
  for seed in 0..34 {
    outcomes += edits(u64(seed)).filter_map(model => model.expected() catch _ { none })
  }

  valid = outcomes.filter(outcome => outcome.problems.is_empty())
  expect 30 <= valid.size <= 80
  expect valid.any(outcome => (outcome.value else Tree.null).json().contains(`"id":null`))
  expect outcomes.any(
    outcome => outcome.problems.any(
      problem => problem.count("].") > 1 and problem.ends_with("saved row")
    )
  )
}

// Whether a new row in this value lacks a required one. Each saved row has a key.
fn has_half_a_row(kind: Kind, value: Tree, is_in_new_row: Bool) -> Bool {
  match kind {
    :control(control) =>
      is_in_new_row and control.is_required and control.answers(first_texts(value)).is_empty()
    :group(inner) =>
      inner.any(field => has_half_a_row(field.kind, member(value, field.name), is_in_new_row))
    :rows(inner, is_required) => (is_in_new_row and is_required and items(value).is_empty())
      or items(value).any(row => has_half_a_row(:group(inner), row, member(row, "id") is :null))
  }
}

// Shows most controls, and fills in all of them, with one new row in each list.
fn fill_in(
  edit rng: Rng,
  prefix: Str,
  fields: [Spec],
  edit note: List<Text>,
  edit pairs: List<Pair>,
) {
  for field in fields {
    if rng.chance(0.3) { continue }
    name = prefix + field.name
    match field.kind {
      :control(_) => {
        note.push(name)
        pairs.push(Pair { name, value: "1" })
      }
      :group(inner) => fill_in(edit rng, "{name}.", inner, edit note, edit pairs)
      :rows(inner, _) => {
        note.push("{name}[{pick(edit rng, ["", "2"])}].id")
        fill_in(edit rng, "{name}[2].", inner, edit note, edit pairs)
      }
    }
  }
}

test "an edit never adds a row that lacks a required value" (seed: u64) {
  set_time_limit(120s)
  var rng = random.new(seed)
  for drawn in edits(seed) {
    var note = List<Text>(), pairs = List<Pair>()
    fill_in(edit rng, "", drawn.fields, edit note, edit pairs)
    for model in [drawn, EditModel { ..drawn, shown: :only(note), pairs }] {
      text = (model.decoded() catch :key_not_shown(_) { continue }).json() else continue
      expect not has_half_a_row(:group(model.fields), json.parse(text).tree(), is_in_new_row: false)
    }
  }
}

fn check_first_showing(raw: Raw, name: Str, kind: Kind, saved: Tree) {
  match kind {
    :control(control) => {
      texts: List<Text> = if saved is :bool(true) { ["on"] } else { first_texts(saved) }
      expect raw.texts(name) == if control.is_secret { [] } else { texts }
    }
    :group(inner) => for field in inner {
      check_first_showing(raw, "{name}.{field.name}", field.kind, member(saved, field.name))
    }
    :rows(inner, _) => {
      expect raw.labels(name) == List.filled_by(items(saved).size, position => "{position}")
      for position, row in items(saved) {
        check_first_showing(raw, "{name}[{position}]", :group(row_fields(inner)), row)
      }
    }
  }
}

test "the first showing has each saved value and row, at any depth, but no secret" (seed: u64) {
  set_time_limit(120s)
  for model in edits(seed) {
    raw = model.saved_record().first_showing()
    for field in model.fields {
      check_first_showing(raw, field.name, field.kind, member(model.saved, field.name))
    }
  }
}

// Adds what a browser sends for a page that's drawn from this raw text and left alone. Returns the
// saved value with false for each shown box that had none.
fn leave_alone(
  model: EditModel,
  raw: Raw,
  name: Str,
  kind: Kind,
  saved: Tree,
  edit pairs: List<Pair>,
) -> Tree {
  match kind {
    :control(control) => {
      if not model.is_shown(name) { return saved }
      for text in raw.texts(name).reversed() {
        lines = text.replace("\r\n", "\n").replace("\r", "\n")
        pairs.push(Pair { name, value: lines.replace("\n", "\r\n") })
      }

      if control.sort is :box and saved is :null { :bool(false) } else { saved }
    }
    :group(inner) => {
      var record = copy saved
      for field in inner {
        before = member(saved, field.name)
        inner_name = if name.is_empty() { field.name } else { "{name}.{field.name}" }
        after = leave_alone(model, raw, inner_name, field.kind, before, edit pairs)
        if after == before or field.name == "remove" { continue }
        if record is :null { record = json.from_members([]) }
        _ = record.put(field.name, after)
      }

      record
    }
    :rows(inner, _) => {
      var rows = items(saved)
      for at, label in raw.labels(name) {
        row = "{name}[{label}]"
        if not model.is_shown("{row}.id") { continue }
        rows[at] = leave_alone(model, raw, row, :group(row_fields(inner)), rows[at], edit pairs)
      }

      if saved is :null { saved } else { :list(rows) }
    }
  }
}

test "a page that's left alone changes no saved value, but for a shown box that had none" (
  seed: u64,
) {
  set_time_limit(120s)
  for drawn in edits(seed) {
    // A label in the note says that the page has that row, and this page has just the saved ones.
    shown: Controls = if drawn.shown is :only(note) {
      :only(note.filter(name => not name.bytes.any(byte => byte.is_digit())))
    } else {
      :all
    }

    var model = EditModel { ..drawn, shown, pairs: [] }, pairs = List<Pair>()
    raw = model.saved_record().first_showing()
    result = leave_alone(model, raw, "", :group(model.fields), model.saved, edit pairs)
    model.pairs = pairs

    form = model.decoded()
    expect form.problems.all(problem => problem.reason is :required)
    if form.json() is some(text) { expect json.equals(text, result.json()) }
  }
}
