// Builds the record by walking the schema and looking up each control's text. No submitted name is
// ever copied into it.

import ./controls { Control }
import ./names
import ./notes { Cover, Note }
import ./problems { Problem }
import ./raw { Raw }
import ./records { Member, Record, Value }
import ./schemas { Field, Kind }

internal data Assembly { note: read Note, raw: read Raw }

// The record is only right if no problem was added.
internal fn Assembly.record(
  self,
  fields: [Field],
  name: Str,
  cover: Cover,
  edit problems: List<Problem>,
) -> Record {
  claim result.name == name and has_fields(result, fields)
  claim every at, member in result.members {
    member.name == names.of_field(name, fields[at].name)
      and (member.value is :not_shown) == (@note.enter(cover, :field(fields[at].name)) is :nothing)
  }

  // A missing box is false if it was shown.
  claim every at, member in result.members {
    if @is_missing_box(fields[at].kind, member.name) { member.value is :not_shown | :bool(false) }
  }

  claim only_added_inside(name, old problems, problems)

  var members = List<Member>()
  for field in fields {
    member_name = names.of_field(name, field.name)
    value = @value(field.kind, member_name, @note.enter(cover, :field(field.name)), edit problems)
    members.push(Member { field: field.name, name: member_name, value })
  }

  Record { name, members }
}

fn Assembly.value(
  self,
  kind: Kind,
  name: Str,
  cover: Cover,
  edit problems: List<Problem>,
) -> Value {
  claim has_kind(result, kind)
  claim (result is :not_shown) == (cover is :nothing)
  claim if cover is :nothing { problems == old problems }
  claim only_added_inside(name, old problems, problems)

  // A control that was shown has the value of its own texts, or else a problem under its own name.
  claim if cover is not :nothing and kind is :control(control) {
    (control.read(@raw.texts(name)) returns read and result == read and problems == old problems)
      or (problems.size == (old problems).size + 1 and problems[problems.size - 1].name == name)
  }

  claim if cover is not :nothing and @is_missing_box(kind, name) { result is :bool(false) }

  if cover is :nothing { return :not_shown }

  match kind {
    :control(control) => control.read(@raw.texts(name)) catch reason {
      problems.push(Problem { name, reason })
      :blank
    }
    :group(fields) => :group(@record(fields, name, cover, edit problems))
    :rows(fields, is_required) => {
      rows = @rows(fields, name, cover, edit problems)
      if is_required and rows.is_empty() { problems.push(Problem { name, reason: :required }) }
      :rows(rows)
    }
  }
}

// A row is named by its label, and its position in the result plays no part.
fn Assembly.rows(
  self,
  fields: [Field],
  list: Str,
  cover: Cover,
  edit problems: List<Problem>,
) -> List<Record> {
  claim every row in result { has_fields(row, fields) }
  claim only_added_inside(list, old problems, problems)

  // The rows are the touched ones, in the order of their labels.
  claim result.map(row => row.name) == @touched_rows(fields, list, cover, @raw.labels(list))

  // Each new problem is inside a row that was submitted and kept.
  claim every problem in problems[(old problems).size..] {
    any row in result { problem.name.starts_with(row.name) }
  }

  var rows = List<Record>()
  labels = @raw.labels(list)
  for at, label in labels {
    invariant rows.map(row => row.name) == @touched_rows(fields, list, cover, labels[..at])

    name = names.of_row(list, label)
    row_cover = @note.enter(cover, :row(label))
    if @is_touched(fields, name, row_cover) {
      rows.push(@record(fields, name, row_cover, edit problems))
    }
  }

  rows
}

// Whether any control that was shown in a row or a group, at any depth, was touched.
fn Assembly.is_touched(self, fields: [Field], parent: Str, outer: Cover) -> Bool {
  fields.any(field => {
    name = names.of_field(parent, field.name)
    cover = @note.enter(outer, :field(field.name))
    cover is not :nothing and match field.kind {
      :control(control) => control.is_touched(@raw.texts(name))
      :group(inner) => @is_touched(inner, name, cover)
      :rows(inner, _) => @raw.labels(name).any(label => {
        @is_touched(inner, names.of_row(name, label), @note.enter(cover, :row(label)))
      })
    }
  })
}

// A record has the schema's fields and no others, at every depth.
internal spec fn has_fields(record: Record, fields: [Field]) -> Bool {
  record.members.size == fields.size and every at, member in record.members {
    member.field == fields[at].name and has_kind(member.value, fields[at].kind)
  }
}

spec fn has_kind(value: Value, kind: Kind) -> Bool {
  match value {
    :not_shown => true
    :blank | :bool(_) | :single(_) | :multiple(_) => kind is :control(_)
    :group(record) => kind is :group(fields) and has_fields(record, fields)
    :rows(rows) => kind is :rows(fields, _) and every row in rows { has_fields(row, fields) }
  }
}

// A required box is left out, since it's a problem when it's missing.
spec fn Assembly.is_missing_box(self, kind: Kind, name: Str) -> Bool {
  kind is :control(Control { input: :checkbox, is_required: false, .. })
    and @raw.texts(name).is_empty()
}

spec fn Assembly.touched_rows(
  self,
  fields: [Field],
  list: Str,
  cover: Cover,
  labels: [Text],
) -> [Text] {
  labels
    .filter(
      label => @is_touched(fields, names.of_row(list, label), @note.enter(cover, :row(label)))
    )
    .map(label => names.of_row(list, label))
}

// No problem was removed, and the name of each new one begins with `name`.
spec fn only_added_inside(name: Str, before: [Problem], after: [Problem]) -> Bool {
  after.size >= before.size
    and after[..before.size] == before
    and every at in before.size..after.size { after[at].name.starts_with(name) }
}
