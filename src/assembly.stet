// Builds the record by walking the schema and looking up each control's text. No submitted name is
// ever copied into it.

import ./names
import ./notes { Cover, Note }
import ./problems { Problem }
import ./raw { Raw }
import ./records { Member, Record, Value }
import ./schemas { Field, Kind }

internal data Assembly { note: read Note, raw: read Raw }

// The record is only right if no problem was added.
internal fn Assembly.record(
  self,
  fields: [Field],
  name: Str,
  cover: Cover,
  edit problems: List<Problem>,
) -> Record {
  var members = List<Member>()
  for field in fields {
    member_name = names.of_field(name, field.name)
    value = @value(field.kind, member_name, @note.enter(cover, :field(field.name)), edit problems)
    members.push(Member { field: field.name, name: member_name, value })
  }

  Record { name, members }
}

fn Assembly.value(
  self,
  kind: Kind,
  name: Str,
  cover: Cover,
  edit problems: List<Problem>,
) -> Value {
  if cover is :nothing { return :not_shown }

  match kind {
    :control(control) => control.read(@raw.texts(name)) catch reason {
      problems.push(Problem { name, reason })
      :blank
    }
    :group(fields) => :group(@record(fields, name, cover, edit problems))
    :rows(fields, is_required) => {
      rows = @rows(fields, name, cover, edit problems)
      if is_required and rows.is_empty() { problems.push(Problem { name, reason: :required }) }
      :rows(rows)
    }
  }
}

// A row is named by its label, and its position in the result plays no part.
fn Assembly.rows(
  self,
  fields: [Field],
  list: Str,
  cover: Cover,
  edit problems: List<Problem>,
) -> List<Record> {
  var rows = List<Record>()
  for label in @raw.labels(list) {
    name = names.of_row(list, label)
    row_cover = @note.enter(cover, :row(label))
    if @is_touched(fields, name, row_cover) {
      rows.push(@record(fields, name, row_cover, edit problems))
    }
  }

  rows
}

// Whether any control that was shown in a row or a group, at any depth, was touched.
fn Assembly.is_touched(self, fields: [Field], parent: Str, outer: Cover) -> Bool {
  fields.any(field => {
    name = names.of_field(parent, field.name)
    cover = @note.enter(outer, :field(field.name))
    cover is not :nothing and match field.kind {
      :control(control) => control.is_touched(@raw.texts(name))
      :group(inner) => @is_touched(inner, name, cover)
      :rows(inner, _) => @raw.labels(name).any(label => {
        @is_touched(inner, names.of_row(name, label), @note.enter(cover, :row(label)))
      })
    }
  })
}
