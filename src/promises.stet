// The harm that decoding must never do, from the side of whoever filled in the form. These speak of
// one name at a time, and not of the walk through the schema that forms.stet describes.

part lemmas/promises

import ./forms { Form, has_labels, names_of, sent_for }
import ./names { Step, is_path, path_of, spelled }
import ./problems { Problem }
import ./records { Record, Value }
import ./schemas { Field, Kind, RowRules, follows_in_two_parts, kind_in, step_into }

// What's at a path, whose rows are given by their labels. A row counts as a group.
internal spec fn value_at(record: Record, path: [Step]) -> Value? {
  last = path.last() else return Value.group(record)
  match (try value_at(record, path[..path.size - 1]), last) {
    (:group(inner), :field(field)) =>
      (try inner.members.first_where(member => member.field == field)).value
    (:rows(rows), :row(_)) => Value.group(try rows.first_where(row => row.name == spelled(path)))
    else => none
  }
}

// A box is only true or false if I was shown it, and then it's as I left it. Nothing is in the
// record that the schema lacks, and no control has a value unless I was shown it and sent that
// value.
internal spec fn invents_nothing(form: Form, record: Record, name: Str) -> Bool {
  path = path_of(name)
  value = value_at(record, path) else return true
  match form.schema.kind_at(path) {
    none => false
    some(:control(control)) => if form.shown.shows(path) {
      control.accepts(sent_for(name, form.pairs))
        and control.input.means(sent_for(name, form.pairs), value)
    } else {
      value is :not_shown
    }
    some(_) => value is :not_shown | :group(_) | :rows(_)
  }
}

// If I changed a control, then it's in the record with all of the rows around it.
internal spec fn loses_nothing(form: Form, record: Record, name: Str) -> Bool {
  if form.uses(name)
      and form.schema.kind_at(path_of(name)) is some(:control(control))
      and control.is_changed(sent_for(name, form.pairs)) {
    value_at(record, path_of(name)) is not none
  } else {
    true
  }
}

// If I sent a control something that it can't read, there's a problem under that very name.
internal spec fn hides_no_mistake(form: Form, problems: [Problem], name: Str) -> Bool {
  if form.uses(name)
      and form.schema.kind_at(path_of(name)) is some(:control(control))
      and not control.input.can_read(sent_for(name, form.pairs)) {
    any problem in problems { problem.name == name }
  } else {
    true
  }
}

// A problem is about something that I was shown, and each row in its name is one that I sent, or
// that the note names.
internal spec fn points_to_my_form(form: Form, name: Str) -> Bool {
  path = path_of(name)
  path.size > 0
    and form.schema.kind_at(path) is not none
    and form.shown.shows_part_of(path)
    and form.has_rows(path)
}
