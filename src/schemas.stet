// The fields that a form may have.

import ./controls { Control }
import ./formats { Format }
import ./names

pub type Field { internal name: Text, internal kind: Kind }

internal type Kind =
  | control(Control)
  | group(List<Field>)
  | rows(fields: List<Field>, is_required: Bool)

// An input, a text area, a select or a set of radio buttons.
//
// If the page fills it in for each new row, as a select with no blank option does, give that text
// as `starts_as`, or an untouched row won't be dropped. It's never used in place of a missing
// value.
pub fn Field.single(
  name: Str,
  take format: Format,
  required: Bool = false,
  starts_as: Str = "",
) -> Field {
  control = Control { input: :single(format), is_required: required, start: [starts_as] }
  Field { name, kind: :control(control) }
}

// A select with `multiple`, or several boxes or inputs that share a name. If it's required, it
// needs at least one value.
pub fn Field.multiple(
  name: Str,
  take format: Format,
  required: Bool = false,
  take starts_as: List<Text> = [],
) -> Field {
  control = Control { input: :multiple(format), is_required: required, start: starts_as }
  Field { name, kind: :control(control) }
}

// If it's required, it has to be ticked.
pub fn Field.checkbox(name: Str, required: Bool = false, starts_ticked: Bool = false) -> Field {
  start: List<Text> = if starts_ticked { ["on"] } else { [] }
  Field { name, kind: :control(Control { input: :checkbox, is_required: required, start }) }
}

// A nested record, whose controls have names such as `address.city`.
pub fn Field.group(name: Str, take fields: List<Field>) -> Field {
  Field { name, kind: :group(fields) }
}

// A list of records, whose controls have names such as `items[7].qty`. If it's required, at least
// one row has to be filled in.
pub fn Field.rows(name: Str, take fields: List<Field>, required: Bool = false) -> Field {
  Field { name, kind: :rows(fields, required) }
}

pub type Schema { internal readonly fields: List<Field> }

// Each case holds the field's full name.
pub type BadSchema = invalid_name(Text) | duplicate_name(Text) | invalid_start(Text)

pub BadSchema is Shown {
  fn text(self) -> Text {
    match self {
      :invalid_name(name) => "the name of the field '{name}' is empty, or has a dot or a bracket"
      :duplicate_name(name) => "two fields are named '{name}'"
      :invalid_start(name) => "the field '{name}' starts as a value that it would reject"
    }
  }
}

pub fn Schema.new(take fields: List<Field>) -> Schema fails BadSchema {
  check_fields(fields, "")
  Schema { fields }
}

// A bad name would let one submitted name stand for two controls, or for none.
fn check_fields(fields: [Field], parent: Str) fails BadSchema {
  var seen = Set<Str>()
  for field in fields {
    name = names.of_field(parent, field.name)
    if not names.is_field_name(field.name) { fail :invalid_name(name) }
    if seen.has(field.name) { fail :duplicate_name(name) }
    seen.add(field.name)

    match field.kind {
      :control(control) => _ = control.input.read(control.start) catch _ {
        fail BadSchema.invalid_start(name)
      }
      :group(inner) => check_fields(inner, name)
      :rows(inner, _) => check_fields(inner, names.of_row(name, ""))
    }
  }
}

internal type Target = control | container

// What a name's steps lead to, if they lead to anything.
internal fn Schema.target(self, steps: [names.Step]) -> Target? { target_in(@fields, steps) }

fn target_in(fields: [Field], steps: [names.Step]) -> Target? {
  first = steps.first() else return :container
  field = try fields.first_where(field => first is :field(name) and field.name == name)
  match field.kind {
    :control(_) => if steps.size == 1 { :control } else { none }
    :group(inner) => target_in(inner, steps[1..])
    :rows(inner, _) => match steps {
      [_] => :container
      [_, :row(_), ..] => target_in(inner, steps[2..])
      else => none
    }
  }
}
