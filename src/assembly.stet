// Builds the record by walking the schema and looking up each control's text. No submitted name is
// ever copied into it.

import ./names
import ./problems { Problem }
import ./raw { Raw }
import ./records { Member, Record, Value }
import ./schemas { Field, Kind }

// The record is only right if no problem was added.
internal fn assemble(fields: [Field], name: Str, raw: Raw, edit problems: List<Problem>) -> Record {
  var members = List<Member>()
  for field in fields {
    member_name = names.of_field(name, field.name)
    value = value_of(field.kind, member_name, raw, edit problems)
    members.push(Member { field: field.name, name: member_name, value })
  }

  Record { name, members }
}

fn value_of(kind: Kind, name: Str, raw: Raw, edit problems: List<Problem>) -> Value {
  match kind {
    :control(control) => control.read(raw.texts(name)) catch reason {
      problems.push(Problem { name, reason })
      :blank
    }
    :group(fields) => :group(assemble(fields, name, raw, edit problems))
  }
}
