// Why the record and the faults that a form gives keep each promise. Each proof follows one path.

part of promises

internal proof fn record_keeps_them(form: Form, record: Record) {
  require form.shown.fits(form.schema), form.gives_record(form.schema.fields, [], record)
  require form.faults(form.schema.fields, []).size == 0
  claim every name: Text { invents_nothing(form, record, name) }
  claim every pair in form.pairs { loses_nothing(form, record, pair.name) }
  claim every name: Text {
    if form.has_rows(path_of(name)) { loses_nothing(form, record, name) }
  }

  prove every name: Text { invents_nothing(form, record, name) } by {
    path = path_of(name)
    finds_just_what_is_reached(form, record, path)
    if reaches(form, path) {
      reached_is_in_schema(form, path)
      if kind_of(form, path) is :control(_) { forms.shows_control_whole(form, path) }
      if faults_at(form, path).has(name.bytes) { reports_what_is_reached(form, path, name) }
    }
  }

  prove every name: Text {
    if form.has_rows(path_of(name)) { loses_nothing(form, record, name) }
  } by {
    if form.uses(name) and form.has_rows(path_of(name)) {
      changed_control_is_reached(form, name)
      finds_just_what_is_reached(form, record, path_of(name))
    }
  }

  prove every pair in form.pairs { loses_nothing(form, record, pair.name) } by {
    if form.uses(pair.name) { prove form.has_rows(path_of(pair.name)) }
  }
}

internal proof fn problems_keep_them(form: Form, problems: [Problem]) {
  require names_of(problems) == form.faults(form.schema.fields, [])
  claim every pair in form.pairs { hides_no_mistake(form, problems, pair.name) }
  claim every problem in problems { points_to_my_form(form, problem.name) }

  prove every pair in form.pairs { hides_no_mistake(form, problems, pair.name) } by {
    path = path_of(pair.name)
    if form.uses(pair.name)
        and kind_of(form, path) is :control(control)
        and not control.input.can_read(sent_for(pair.name, form.pairs)) {
      changed_control_is_reached(form, pair.name)
      reports_what_is_reached(form, path, pair.name)
    }
  }

  prove every problem in problems { points_to_my_form(form, problem.name) } by {
    fields_point_to_form(form, form.schema.fields, [], problem.name)
  }
}

spec fn kind_of(form: Form, path: [Step]) -> Kind { form.schema.kind_at(path) else Kind.group([]) }

// Whether the walk through the schema comes to this path.
spec fn reaches(form: Form, path: [Step]) -> Bool {
  last = path.last() else return true
  start = path[..path.size - 1]
  reaches(form, start)
    and (start.size == 0 or start[start.size - 1] is :row(_) or form.shown.shows_part_of(start))
    and match (kind_of(form, start), last) {
      (:group(fields), :field(name)) => any field in fields { field.name == name }
      (:rows(fields, _), :row(label)) => form.kept_labels(fields, start).has(label)
      else => false
    }
}

spec fn is_record_path(path: [Step]) -> Bool { path.size == 0 or path[path.size - 1] is :row(_) }

spec fn gives(form: Form, path: [Step], value: Value) -> Bool {
  if is_record_path(path) {
    kind_of(form, path) is :group(fields)
      and value is :group(record)
      and form.gives_record(fields, path, record)
  } else {
    form.gives_value(kind_of(form, path), path, value)
  }
}

spec fn faults_at(form: Form, path: [Step]) -> [[u8]] {
  if is_record_path(path) and kind_of(form, path) is :group(fields) {
    form.faults(fields, path)
  } else {
    form.faults_of(kind_of(form, path), path)
  }
}

proof fn reached_is_in_schema(form: Form, path: [Step]) {
  require reaches(form, path)
  claim form.leads_to(path, kind_of(form, path))
  claim if is_record_path(path) { kind_of(form, path) is :group(_) }
  claim form.has_rows(path)
  decreases path.size

  if path.last() is some(last) {
    start = path[..path.size - 1]
    reached_is_in_schema(form, start)
    match (kind_of(form, start), last) {
      (:group(fields), :field(name)) => if fields.first_where(field => field.name == name)
          is some(field) {
        forms.leads_to_field(form, start, fields, field)
      }
      (:rows(fields, rules), :row(label)) => {
        forms.has_its_labels(form, start)
        prove form.labels(start).has(label)
        forms.leads_to_row(form, start, fields, rules, label)
      }
      else => {}
    }
  }
}

proof fn finds_just_what_is_reached(form: Form, record: Record, path: [Step]) {
  require form.gives_record(form.schema.fields, [], record), is_path(path)
  claim (value_at(record, path) is not none) == reaches(form, path)
  claim if value_at(record, path) is some(value) { gives(form, path, value) }
  decreases path.size

  if path.last() is some(last) {
    start = path[..path.size - 1]
    finds_just_what_is_reached(form, record, start)
    if value_at(record, start) is some(outer) {
      reached_is_in_schema(form, start)
      match (kind_of(form, start), outer, last) {
        (:group(fields), :group(inner), :field(name)) =>
          finds_member(form, fields, start, inner, name)
        (:rows(fields, rules), :rows(rows), :row(label)) =>
          finds_row(form, fields, rules, start, rows, label)
        else => {}
      }
    }
  }
}

proof fn finds_member(form: Form, fields: List<Field>, start: [Step], record: Record, name: Str) {
  require form.leads_to(start, :group(fields)), form.gives_record(fields, start, record)

  spec found = record.members.first_where(member => member.field == name)
  claim (found is not none) == any field in fields { field.name == name }
  claim if found is some(member) { gives(form, start + [:field(name)], member.value) }

  if record.members.find_where(member => member.field == name) is some(at) {
    forms.leads_to_field(form, start, fields, fields[at])
  }
}

proof fn finds_row(
  form: Form,
  fields: List<Field>,
  rules: RowRules,
  start: [Step],
  rows: List<Record>,
  label: Str,
) {
  require form.leads_to(start, :rows(fields, rules)),
    form.gives_value(:rows(fields, rules), start, :rows(rows)),
    names.is_digits(label)

  spec found = rows.first_where(row => row.name == spelled(start + [:row(label)]))
  claim (found is not none) == form.kept_labels(fields, start).has(label)
  claim if found is some(row) { gives(form, start + [:row(label)], :group(row)) }

  kept = form.kept_labels(fields, start)
  forms.has_its_labels(form, start)
  prove every at, other in kept { rows[at].name == names.extended(spelled(start), :row(other)) }
  if rows.find_where(row => row.name == spelled(start + [:row(label)])) is some(at) {
    forms.leads_to_row(form, start, fields, rules, label)
  }
}

// A fault at a path that's reached is one of the form's.
proof fn reports_what_is_reached(form: Form, path: [Step], name: [u8]) {
  require reaches(form, path), faults_at(form, path).has(name)
  claim form.faults(form.schema.fields, []).has(name)
  decreases path.size

  if path.last() is some(last) {
    start = path[..path.size - 1]
    reached_is_in_schema(form, start)
    reached_is_in_schema(form, path)
    prove path == start + [last]
    match (kind_of(form, start), last) {
      (:group(fields), :field(field_name)) => if fields.first_where(
        field => field.name == field_name
      ) is some(field) {
        forms.leads_to_field(form, start, fields, field)
        prove form.faults_of(field.kind, start + [:field(field.name)]).has(name)
        prove form.faults(fields, start).has(name)
      }
      (:rows(fields, rules), :row(label)) => {
        forms.leads_to_row(form, start, fields, rules, label)
        faults_of_each_row(form, fields, start, form.kept_labels(fields, start), name)
      }
      else => {}
    }

    reports_what_is_reached(form, start, name)
  }
}

proof fn faults_of_each_row(form: Form, fields: [Field], list: [Step], labels: [Text], name: [u8]) {
  claim form.faults_in_rows(fields, list, labels).has(name)
    == any label in labels { form.faults(fields, list + [:row(label)]).has(name) }
  decreases labels.size

  if labels.size > 0 {
    faults_of_each_row(form, fields, list, labels[..labels.size - 1], name)
  }
}

spec fn is_changed_at(form: Form, path: [Step]) -> Bool {
  if is_record_path(path) and kind_of(form, path) is :group(fields) {
    form.is_touched(fields, path)
  } else {
    form.is_changed(kind_of(form, path), path)
  }
}

// A change keeps each row that it's in, from the inside out.
proof fn change_is_reached(form: Form, path: [Step]) {
  require is_path(path), form.schema.kind_at(path) is not none, form.has_rows(path)
  require form.shown.shows_part_of(path), is_changed_at(form, path)
  claim reaches(form, path)
  decreases path.size

  if path.last() is some(last) {
    start = path[..path.size - 1]
    prove path == start + [last]
    follows_in_two_parts(:group(form.schema.fields), start, [last])
    match (kind_of(form, start), last) {
      (:group(fields), :field(name)) => if fields.first_where(field => field.name == name)
          is some(field) {
        prove form.is_changed(field.kind, start + [:field(field.name)])
        prove form.is_touched(fields, start)
      }
      (:rows(fields, _), :row(label)) => {
        forms.has_its_labels(form, start)
        prove form.kept_labels(fields, start).has(label)
      }
      else => {}
    }

    change_is_reached(form, start)
  }
}

proof fn changed_control_is_reached(form: Form, name: Str) {
  require form.uses(name), form.has_rows(path_of(name))

  spec path = path_of(name)
  claim spelled(path) == name
    and is_path(path)
    and not is_record_path(path)
    and form.shown.shows_part_of(path)
  claim if kind_of(form, path) is :control(control) and control.is_changed(form.texts(path)) {
    reaches(form, path)
  }

  follows_in_two_parts(:group(form.schema.fields), path[..path.size - 1], [path[path.size - 1]])

  if kind_of(form, path) is :control(control) and control.is_changed(form.texts(path)) {
    change_is_reached(form, path)
  }
}

proof fn fields_point_to_form(form: Form, fields: List<Field>, path: [Step], name: Str) {
  require form.leads_to(path, :group(fields)), form.has_rows(path), name.size <= Size.max_items()
  claim if form.faults(fields, path).has(name.bytes) { points_to_my_form(form, name) }

  prove every field in fields {
    if form.faults_of(field.kind, path + [:field(field.name)]).has(name.bytes) {
      points_to_my_form(form, name)
    }
  } by {
    forms.leads_to_field(form, path, fields, field)
    kind_points_to_form(form, field.kind, path + [:field(field.name)], name)
  }
}

proof fn kind_points_to_form(form: Form, kind: Kind, path: [Step], name: Str) {
  require form.leads_to(path, kind),
    path.size > 0,
    form.has_rows(path),
    name.size <= Size.max_items()
  claim if form.faults_of(kind, path).has(name.bytes) { points_to_my_form(form, name) }

  if spelled(path) == name { names.parses_back(name, path) }
  match kind {
    :control(_) => {}
    :group(fields) => fields_point_to_form(form, fields, path, name)
    :rows(fields, rules) => {
      kept = form.kept_labels(fields, path)
      faults_of_each_row(form, fields, path, kept, name)
      if kept.first_where(label => form.faults(fields, path + [:row(label)]).has(name.bytes))
          is some(label) {
        forms.has_its_labels(form, path)
        forms.leads_to_row(form, path, fields, rules, label)
        fields_point_to_form(form, fields, path + [:row(label)], name)
      }
    }
  }
}
