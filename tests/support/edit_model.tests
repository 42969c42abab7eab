// A slow model of editing, which is written from the words of the ticket and the notes, and uses
// none of the package's code. Each list's rows get the key `id` and the removal box `remove`.
import formpairs { Controls, Edit, Field, Pair, Saved, Schema }
import json { Tree }
import ./model { Control, Kind, Spec, compared, covers }

// These are in numeric order.
pub const labels: List<Text> = ["0", "1", "01", "2", "10"]

const id = Spec { name: "id", kind: :control(Control { sort: :number }) }
const remove = Spec { name: "remove", kind: :control(Control { sort: :box }) }

pub fn row_fields(fields: [Spec]) -> List<Spec> { [remove] + fields + [id] }

fn fields_of(specs: [Spec]) -> List<Field> {
  specs.map(one => match one.kind {
    :control(control) => control.field(one.name)
    :group(inner) => Field.group(one.name, fields_of(inner))
    :rows(inner, is_required) =>
      Field.rows(one.name, fields_of(row_fields(inner)), is_required, "id", "remove")
  })
}

// `is_typed` asks for the record as the caller's type gets it, and not as JSON.
pub data EditModel {
  fields: List<Spec>,
  saved: Tree,
  shown: Controls,
  pairs: List<Pair>,
  is_typed: Bool = false,
}

pub fn EditModel.saved_record(self) -> Saved {
  Saved.from_json(Schema.new(fields_of(@fields)), @saved.json())
}

pub fn EditModel.decoded(self) -> Edit { formpairs.decode_edit(@saved_record(), @shown, @pairs) }

pub fn EditModel.is_shown(self, name: Str) -> Bool {
  :only(note) = @shown else return true
  note.any(listed => covers(listed, name))
}

// The first parts of a name in the note, as many as this name has.
fn start_of(listed: Str, name: Str) -> Text {
  listed.split('.').list().first_items(name.count(".") + 1).join(".")
}

fn without_label(name: Str) -> Str {
  if name.ends_with("]") { name.cut_last('[').0 } else { name }
}

pub fn EditModel.is_partly_shown(self, name: Str) -> Bool {
  :only(note) = @shown else return true
  @is_shown(name) or note.any(listed => {
    listed.count(".") >= name.count(".") and covers(without_label(start_of(listed, name)), name)
  })
}

fn EditModel.is_named(self, list: Str, label: Str) -> Bool {
  :only(note) = @shown else return false
  note.any(listed => {
    start = start_of(listed, list)
    start.count(".") == list.count(".")
      and start.ends_with("[{label}]")
      and covers(start, "{list}[{label}]")
  })
}

fn EditModel.sent_for(self, name: Str) -> List<Text> {
  if not @is_shown(name) { return [] }
  @pairs.filter(pair => pair.name == name).map(pair => pair.value)
}

fn EditModel.is_touched(self, name: Str, kind: Kind) -> Bool {
  match kind {
    :control(control) => @is_shown(name) and control.expected(name, @sent_for(name)).is_touched
    :group(inner) => inner.any(field => @is_touched("{name}.{field.name}", field.kind))
    :rows(inner, _) => labels.any(label => @is_kept(name, label, inner))
  }
}

fn EditModel.is_kept(self, list: Str, label: Str, fields: [Spec]) -> Bool {
  row = "{list}[{label}]"
  is_sent = @pairs.any(pair => pair.name.starts_with(row) and @is_shown(pair.name))
  (is_sent or @is_named(list, label)) and @is_touched(row, :group(row_fields(fields)))
}

pub fn first_texts(saved: Tree) -> List<Text> {
  match saved {
    :bool(true) => ["1"]
    :text(text) => [text]
    :number(number) => [number.source]
    :list(items) => items.flat_map(first_texts)
    else => []
  }
}

pub fn member(object: Tree, name: Str) -> Tree { object.get(name) else Tree.null }

pub fn items(list: Tree) -> List<Tree> {
  if list is :list(rows) { rows } else { [] }
}

// `value` is none for what's missing. Each of `places` is a path in the result, which starts from
// the value, and where a problem with it goes.
pub data Outcome { value: Tree?, problems: List<Text> = [], places: List<(Text, Text)> = [] }

pub data KeyNotShown {}

fn EditModel.value(self, name: Str, kind: Kind, saved: Tree?, is_new: Bool) -> Outcome {
  if not @is_partly_shown(name) { return Outcome { value: saved } }
  match kind {
    :control(control) => {
      saved_answers = control.answers(first_texts(saved else Tree.null))
      is_blank = control.answers(@sent_for(name)).is_empty()
      if control.is_secret and is_blank and saved_answers.size > 0 {
        return Outcome { value: saved }
      }

      read = control.expected(name, @sent_for(name))
      if read.problems is [(_, message)] {
        return Outcome { value: none, problems: ["{name} {message}"] }
      }

      first_shown: List<Text> = if control.is_secret { [] } else { saved_answers }
      is_as_shown = compared(control.answers(@sent_for(name))) == compared(first_shown)
      stays = is_as_shown and not is_new and control.sort is not :box
      Outcome { value: if stays { saved } else { json.parse(read.json).tree() } }
    }
    :group(inner) => @record("{name}.", inner, saved, is_new)
    :rows(inner, is_required) => @list(name, inner, is_required, saved, is_new)
  }
}

fn EditModel.record(self, prefix: Str, fields: [Spec], saved: Tree?, is_new: Bool) -> Outcome {
  var object = if saved is some(:object(_)) {
    copy saved else Tree.null
  } else {
    json.from_members([])
  }

  var outcome = Outcome { value: saved }
  for field in fields {
    name = prefix + field.name
    inner = @value(name, field.kind, (saved else Tree.null).get(field.name), is_new)
    if inner.value is some(value) and field.name != "remove" { _ = object.put(field.name, value) }
    outcome.problems += inner.problems
    outcome.places.push((".{field.name}", name))
    outcome.places += inner.places.map(((path, to)) => (".{field.name}{path}", to))
  }

  is_created = saved is not some(:object(_)) and not is_new and object.json() != "\{}"
  if @is_typed and is_created { @add_blanks(prefix, fields, edit object) }
  if is_new or object.json() != "\{}" { outcome.value = object }
  outcome
}

// What's shown and left blank in a group that the edit creates is as it is without a saved record.
fn EditModel.add_blanks(self, prefix: Str, fields: [Spec], edit group: Tree) {
  for field in fields {
    if group.get(field.name) is not none or not @is_partly_shown(prefix + field.name) { continue }
    match field.kind {
      :control(control) =>
        _ = group.put(field.name, json.parse(control.expected("", []).json).tree())
      :rows(_, _) => _ = group.put(field.name, :list([]))
      :group(_) => {}
    }
  }
}

fn EditModel.key(self, list: Str, label: Str) -> Text? {
  name = "{list}[{label}].id"
  read = Control { sort: :number }.expected(name, @sent_for(name))
  if read.problems.is_empty() and read.json != "null" { read.json } else { none }
}

// Whether the page showed every required control and list of a row, and of the row's groups.
fn EditModel.can_add(self, row: Str, fields: [Spec]) -> Bool {
  fields.all(field => match field.kind {
    :control(control) => not control.is_required or @is_shown("{row}.{field.name}")
    :group(inner) => @can_add("{row}.{field.name}", inner)
    :rows(_, is_required) => not is_required or @is_partly_shown("{row}.{field.name}")
  })
}

fn EditModel.list(
  self,
  name: Str,
  fields: [Spec],
  is_required: Bool,
  saved: Tree?,
  is_new: Bool,
) -> Outcome {
  saved_rows = items(saved else Tree.null)
  is_labeled = labels.any(label => @is_named(name, label))
  var problems = List<Text>()
  var sent = Map<Int, Outcome>()
  var removed = Set<Int>()
  var added = List<Outcome>()
  for at, label in labels {
    row = "{name}[{label}]"
    if not @is_kept(name, label, fields) { continue }
    if not @is_shown("{row}.id") { fail KeyNotShown {} }

    key = @key(name, label)
    position = saved_rows.find_where(saved_row => key == member(saved_row, "id").json())
    is_ticked = @sent_for("{row}.remove").has("1") and not @sent_for("{row}.remove").has("x")
    is_unmatched = key is not none
      and (labels[..at].any(earlier => @key(name, earlier) == key)
        or if position is some(found) { is_labeled and label != "{found}" } else { not is_ticked })
    matched = if is_unmatched { none } else { position }

    if is_ticked {
      problems += @value("{row}.id", id.kind, none, is_new: true).problems
      if matched is some(found) { removed.add(found) }
    } else {
      before = matched.map(found => saved_rows[found])
      var outcome = @record("{row}.", row_fields(fields), before, matched is none)
      outcome.places.push(("", row))
      problems += outcome.problems
      is_blank = @sent_for("{row}.id").all(text => text.is_blank())
      if is_blank and not @can_add(row, fields) { problems.push("{row}.id is required") }
      if matched is some(found) { sent[found] = outcome } else { added.push(outcome) }
    }

    if is_unmatched { problems.push("{row}.id doesn't match a saved row") }
  }

  var rows = List<Outcome>(), places = List<(Text, Text)>()
  for position, row in saved_rows {
    unsent = Outcome { value: row, places: [("", name), (".id", name)] }
    if not removed.has(position) { rows.push(sent.get(position) else unsent) }
  }

  rows += added
  for position, row in rows {
    places += row.places.map(((path, to)) => ("[{position}]{path}", to))
  }

  if is_required and rows.is_empty() { problems.push("{name} is required") }

  is_empty = rows.is_empty() and saved_rows.is_empty() and not is_new
  value = if is_empty { saved } else { Tree.list(rows.filter_map(row => row.value)) }
  Outcome { value, problems, places }
}

pub fn EditModel.expected(self) -> Outcome { @record("", @fields, @saved, is_new: false) }
