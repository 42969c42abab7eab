// Builds the record by walking the schema and looking up each control's text. No submitted name is
// ever copied into it.

import ./controls { Control }
import ./names { Step, is_path, is_step, spelled }
import ./notes { Cover, Note }
import ./problems { Problem }
import ./raw { Raw }
import ./records { Member, Record, Value }
import ./schemas { Field, Kind, are_valid, is_valid }

internal data Assembly { note: read Note, raw: read Raw }

// Where something is in the form, and how much of it was shown.
internal data Place { name: Text, cover: Cover, path: ProofOnly<List<Step>> }

spec fn Assembly.has_place(self, place: Place) -> Bool {
  place.name == spelled(place.path) and @note.shown.is_cover(place.cover, place.path)
}

internal fn Assembly.top(self) -> Place {
  claim @has_place(result) and result.path == []

  Place { name: "", cover: @note.of_form(), path: proof_only([]) }
}

fn Assembly.enter(self, outer: Place, step: Step) -> Place {
  proved require @has_place(outer) and is_step(step)
  claim @has_place(result) and result.path == outer.path + [step]

  Place {
    name: names.of_step(outer.name, step),
    cover: @note.enter(outer.cover, step, outer.path),
    path: proof_only(outer.path + [step]),
  }
}

// The record is only right if no problem was added.
internal fn Assembly.record(
  self,
  fields: [Field],
  place: Place,
  edit problems: List<Problem>,
) -> Record {
  proved require @has_place(place) and are_valid(fields)
  claim result.name == place.name and has_fields(result, fields)
  claim every at, member in result.members {
    member.name == names.of_field(place.name, fields[at].name)
      and (member.value is :not_shown)
        == not @note.shown.shows_part_of(place.path + [:field(fields[at].name)])
  }

  // A missing box is false if it was shown.
  claim every at, member in result.members {
    if @is_missing_box(fields[at].kind, member.name) { member.value is :not_shown | :bool(false) }
  }

  claim only_added_inside(place.name, old problems, problems)

  var members = List<Member>()
  for field in fields {
    inner = @enter(place, :field(field.name))
    value = @value(field.kind, inner, edit problems)
    members.push(Member { field: field.name, name: inner.name, value })
  }

  Record { name: place.name, members }
}

fn Assembly.value(self, kind: Kind, place: Place, edit problems: List<Problem>) -> Value {
  proved require @has_place(place) and is_valid(kind)
  claim has_kind(result, kind)
  claim (result is :not_shown) == (place.cover is :nothing)
  claim if place.cover is :nothing { problems == old problems }
  claim only_added_inside(place.name, old problems, problems)

  // A control that was shown has the value of its own texts, or else a problem under its own name.
  claim if place.cover is not :nothing and kind is :control(control) {
    (control.read(@raw.texts(place.name)) returns read
        and result == read
        and problems == old problems)
      or (problems.size == (old problems).size + 1
        and problems[problems.size - 1].name == place.name)
  }

  claim if place.cover is not :nothing and @is_missing_box(kind, place.name) {
    result is :bool(false)
  }

  if place.cover is :nothing { return :not_shown }

  name = place.name
  match kind {
    :control(control) => control.read(@raw.texts(name)) catch reason {
      problems.push(Problem { name, reason })
      :blank
    }
    :group(fields) => :group(@record(fields, place, edit problems))
    :rows(fields, is_required) => {
      rows = @rows(fields, place, edit problems)
      if is_required and rows.is_empty() { problems.push(Problem { name, reason: :required }) }
      :rows(rows)
    }
  }
}

// A row is named by its label, and its position in the result plays no part.
fn Assembly.rows(self, fields: [Field], list: Place, edit problems: List<Problem>) -> List<Record> {
  proved require @has_place(list) and are_valid(fields)
  claim every row in result { has_fields(row, fields) }
  claim only_added_inside(list.name, old problems, problems)

  // Each new problem is inside a row that was submitted and kept.
  claim every problem in problems[(old problems).size..] {
    any row in result { problem.name.starts_with(row.name) }
  }

  var rows = List<Record>()
  for label in @raw.labels(list.name) {
    row = @enter(list, :row(label))
    if @is_touched(fields, row) { rows.push(@record(fields, row, edit problems)) }
  }

  rows
}

// Whether any control that was shown in a row or a group, at any depth, was touched.
fn Assembly.is_touched(self, fields: [Field], outer: Place) -> Bool {
  proved require @has_place(outer) and are_valid(fields)

  fields.any(field => {
    place = @enter(outer, :field(field.name))
    place.cover is not :nothing and match field.kind {
      :control(control) => control.is_touched(@raw.texts(place.name))
      :group(inner) => @is_touched(inner, place)
      :rows(inner, _) =>
        @raw.labels(place.name).any(label => @is_touched(inner, @enter(place, :row(label))))
    }
  })
}

// A record has the schema's fields and no others, at every depth.
internal spec fn has_fields(record: Record, fields: [Field]) -> Bool {
  record.members.size == fields.size and every at, member in record.members {
    member.field == fields[at].name and has_kind(member.value, fields[at].kind)
  }
}

spec fn has_kind(value: Value, kind: Kind) -> Bool {
  match value {
    :not_shown => true
    :blank | :bool(_) | :single(_) | :multiple(_) => kind is :control(_)
    :group(record) => kind is :group(fields) and has_fields(record, fields)
    :rows(rows) => kind is :rows(fields, _) and every row in rows { has_fields(row, fields) }
  }
}

// A required box is left out, since it's a problem when it's missing.
spec fn Assembly.is_missing_box(self, kind: Kind, name: Str) -> Bool {
  kind is :control(Control { input: :checkbox, is_required: false, .. })
    and @raw.texts(name).is_empty()
}

// No problem was removed, and the name of each new one begins with `name`.
spec fn only_added_inside(name: Str, before: [Problem], after: [Problem]) -> Bool {
  after.size >= before.size
    and after[..before.size] == before
    and every at in before.size..after.size { after[at].name.starts_with(name) }
}
