// Builds the record by walking the schema and looking up each control's text. No submitted name is
// ever copied into it.

import ./forms { Form, names_of }
import ./names { Step, is_step, spelled }
import ./notes { Cover, Note }
import ./problems { Problem }
import ./raw { Raw }
import ./records { Member, Record, Value }
import ./schemas { Field, Kind, RowRules }

internal data Assembly { note: read Note, raw: read Raw, form: ProofOnly<Form> }

// Where something is in the form, and how much of it was shown.
internal data Place { name: Text, cover: Cover, path: ProofOnly<List<Step>> }

internal fn Assembly.top(self) -> Place {
  claim @has_place(result) and result.path == []

  Place { name: "", cover: @note.of_form(), path: proof_only([]) }
}

internal fn Assembly.enter(self, outer: Place, step: Step) -> Place {
  proved require @has_place(outer) and is_step(step)
  claim @has_place(result) and result.path == outer.path + [step]

  Place {
    name: names.of_step(outer.name, step),
    cover: @note.enter(outer.cover, step, outer.path),
    path: proof_only(outer.path + [step]),
  }
}

// The record is only right if no problem was added.
internal fn Assembly.record(
  self,
  fields: List<Field>,
  place: Place,
  edit problems: List<Problem>,
) -> Record {
  proved require @is_at(place, :group(fields))
  claim @form.gives_record(fields, place.path, result)
  claim names_of(problems) == names_of(old problems) + @form.faults(fields, place.path)
  claim has_fields(result, fields)

  var members = List<Member>()
  for at, field in fields {
    invariant names_of(problems) == names_of(old problems) + @form.faults(fields[..at], place.path)

    proof forms.leads_to_field(@form, place.path, fields, field)
    inner = @enter(place, :field(field.name))
    value = @value(field.kind, inner, edit problems)
    members.push(Member { field: field.name, name: inner.name, value })
  }

  Record { name: place.name, members }
}

fn Assembly.value(self, kind: Kind, place: Place, edit problems: List<Problem>) -> Value {
  proved require @is_at(place, kind) and place.path.size > 0
  claim @form.gives_value(kind, place.path, result)
  claim names_of(problems) == names_of(old problems) + @form.faults_of(kind, place.path)
  claim has_kind(result, kind)

  if place.cover is :nothing { return :not_shown }

  proof finds_what_was_sent(self, place, kind)
  name = place.name
  match kind {
    :control(control) => control.read(@raw.texts(name)) catch reason {
      problems.push(Problem { name, reason })
      :blank
    }
    :group(fields) => :group(@record(fields, place, edit problems))
    :rows(fields, rules) => @rows(fields, rules, place, edit problems)
  }
}

// A row is named by its label, and its position in the result plays no part.
fn Assembly.rows(
  self,
  fields: List<Field>,
  rules: RowRules,
  list: Place,
  edit problems: List<Problem>,
) -> Value {
  spec kind = Kind.rows(fields, rules)
  proved require @is_at(list, kind) and @form.shown.shows_part_of(list.path)
  claim @form.gives_value(kind, list.path, result)
  claim names_of(problems) == names_of(old problems) + @form.faults_of(kind, list.path)
  claim has_kind(result, kind)

  proof finds_what_was_sent(self, list, kind)
  var rows = List<Record>()
  labels = @raw.labels(list.name)
  spec var kept: [Text] = []
  for at, label in labels {
    invariant kept
      == labels[..at].filter(each => @form.is_touched(fields, list.path + [:row(each)]))
    invariant rows.size == kept.size and every i, each in kept {
      @form.gives_record(fields, list.path + [:row(each)], rows[i])
    }

    invariant names_of(problems)
      == names_of(old problems) + @form.faults_in_rows(fields, list.path, kept)

    proof forms.leads_to_row(@form, list.path, fields, rules, label)
    row = @enter(list, :row(label))
    if @is_touched(fields, row) {
      rows.push(@record(fields, row, edit problems))
      spec kept = kept + [label]
    }
  }

  if rules.is_required and rows.is_empty() {
    problems.push(Problem { name: list.name, reason: :required })
  }

  :rows(rows)
}

// Whether any control that was shown in a row or a group, at any depth, was touched.
internal fn Assembly.is_touched(self, fields: List<Field>, outer: Place) -> Bool {
  proved require @is_at(outer, :group(fields))
  claim result == @form.is_touched(fields, outer.path)

  for field in fields {
    proof forms.leads_to_field(@form, outer.path, fields, field)
    if @is_changed(field.kind, @enter(outer, :field(field.name))) { return true }
  }

  false
}

fn Assembly.is_changed(self, kind: Kind, place: Place) -> Bool {
  proved require @is_at(place, kind) and place.path.size > 0
  claim result == @form.is_changed(kind, place.path)

  if place.cover is :nothing { return false }

  proof finds_what_was_sent(self, place, kind)
  match kind {
    :control(control) => control.is_touched(@raw.texts(place.name))
    :group(fields) => @is_touched(fields, place)
    :rows(fields, rules) => {
      for label in @raw.labels(place.name) {
        proof forms.leads_to_row(@form, place.path, fields, rules, label)
        if @is_touched(fields, @enter(place, :row(label))) { return true }
      }

      false
    }
  }
}

spec fn Assembly.has_place(self, place: Place) -> Bool {
  place.name == spelled(place.path) and @note.shown.is_cover(place.cover, place.path)
}

internal spec fn Assembly.is_at(self, place: Place, kind: Kind) -> Bool {
  @note.shown == @form.shown
    and @form.shown.fits(@form.schema)
    and @raw.has_texts_of(@form)
    and @raw.has_labels_of(@form)
    and @has_place(place)
    and @form.leads_to(place.path, kind)
}

internal proof fn finds_what_was_sent(assembly: Assembly, place: Place, kind: Kind) {
  spec form = assembly.form

  require assembly.is_at(place, kind), place.path.size > 0

  claim if kind is :control(_) and form.shown.shows_part_of(place.path) {
    assembly.raw.texts(place.name) == form.texts(place.path)
  }

  claim assembly.raw.labels(place.name) == form.labels(place.path)
  claim every label in form.labels(place.path) { names.is_digits(label) and label.size > 0 }

  names.parses_back(place.name, place.path)
  if kind is :control(_) { forms.shows_control_whole(form, place.path) }

  forms.has_its_labels(form, place.path)

  forms.one_rising_order(assembly.raw.labels(place.name), form.labels(place.path))
}

// A record has the schema's fields and no others, at every depth.
internal spec fn has_fields(record: Record, fields: [Field]) -> Bool {
  record.members.size == fields.size and every at, member in record.members {
    member.field == fields[at].name and has_kind(member.value, fields[at].kind)
  }
}

spec fn has_kind(value: Value, kind: Kind) -> Bool {
  match value {
    :not_shown => true
    :blank | :bool(_) | :single(_) | :multiple(_) => kind is :control(_)
    :group(record) => kind is :group(fields) and has_fields(record, fields)
    :rows(rows) => kind is :rows(fields, _) and every row in rows { has_fields(row, fields) }
  }
}
