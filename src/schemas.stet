// The fields that a form may have.

import ./controls { Control, Input }
import ./formats { Format }
import ./names { Step, is_word }

pub type Field { internal name: Text, internal kind: Kind }

internal type Kind =
  | control(Control)
  | group(List<Field>)
  | rows(fields: List<Field>, rules: RowRules)

// `key` and `removal_box` each name a field of the rows, and only matter in an edit.
internal data RowRules { is_required: Bool = false, key: Text? = none, removal_box: Text? = none }

// The fields of a group, or of each row.
internal fn Kind.fields(self) -> [Field] {
  match self {
    :control(_) => []
    :group(fields) | :rows(fields, _) => fields
  }
}

// Whether this is a list, and that's the field that removes its rows. A saved record never has it.
internal fn Kind.is_removed_by(self, field: Field) -> Bool {
  self is :rows(_, rules) and rules.removal_box == field.name
}

// An input, a text area, a select or a set of radio buttons.
//
// If the page fills it in for each new row, as a select with no blank option does, give that text
// as `starts_as`, or an untouched row won't be dropped. It's never used in place of a missing
// value.
pub fn Field.single(
  name: Str,
  take format: Format,
  required: Bool = false,
  starts_as: Str = "",
) -> Field {
  control = Control { input: :single(format), is_required: required, start: [starts_as] }
  Field { name, kind: :control(control) }
}

// A single free text, such as a password, whose saved value is never shown. In an edit, what's
// typed replaces that value and a blank keeps it, so one that's required needn't be typed again.
// Without a saved record, it's an ordinary text.
pub fn Field.secret(name: Str, required: Bool = false, starts_as: Str = "") -> Field {
  control = Control {
    input: :single(:text),
    is_required: required,
    start: [starts_as],
    is_secret: true,
  }

  Field { name, kind: :control(control) }
}

// A select with `multiple`, or several boxes or inputs that share a name. If it's required, it
// needs at least one value.
pub fn Field.multiple(
  name: Str,
  take format: Format,
  required: Bool = false,
  take starts_as: List<Text> = [],
) -> Field {
  control = Control { input: :multiple(format), is_required: required, start: starts_as }
  Field { name, kind: :control(control) }
}

// If it's required, it has to be ticked.
pub fn Field.checkbox(name: Str, required: Bool = false, starts_ticked: Bool = false) -> Field {
  start: List<Text> = if starts_ticked { ["on"] } else { [] }
  Field { name, kind: :control(Control { input: :checkbox, is_required: required, start }) }
}

// A nested record, whose controls have names such as `address.city`.
pub fn Field.group(name: Str, take fields: List<Field>) -> Field {
  Field { name, kind: :group(fields) }
}

// A list of records, whose controls have names such as `items[7].qty`. If it's required, at least
// one row has to be filled in.
//
// To edit a saved list, name the field that tells its rows apart as `key`. That's a single text or
// integer, and not a secret. With it you may name a checkbox as `removal_box`, which removes the
// row that it's ticked in. Neither may be required or start filled. Without a saved record, both
// are ordinary controls.
pub fn Field.rows(
  name: Str,
  take fields: List<Field>,
  required: Bool = false,
  take key: Text? = none,
  take removal_box: Text? = none,
) -> Field {
  Field { name, kind: :rows(fields, RowRules { is_required: required, key, removal_box }) }
}

pub type Schema { internal readonly fields: List<Field> }
  claim are_valid(@fields)

// Each case holds the field's full name.
pub type BadSchema =
  | invalid_name(Text)
  | duplicate_name(Text)
  | invalid_start(Text)
  | invalid_key(Text)
  | secret_key(Text)
  | invalid_removal_box(Text)

pub BadSchema is Shown {
  fn text(self) -> Text {
    match self {
      :invalid_name(name) => "the name of the field '{name}' is empty, or has a dot or a bracket"
      :duplicate_name(name) => "two fields are named '{name}'"
      :invalid_start(name) => "the field '{name}' starts as a value that it would reject"
      :invalid_key(name) =>
        "the key '{name}' has to be a single text or integer that's optional and starts blank"
      :secret_key(name) => "the key '{name}' can't be a secret, since its page has to send it back"
      :invalid_removal_box(name) =>
        "the removal box '{name}' needs a key, and has to be a box that's optional and unticked"
    }
  }
}

pub fn Schema.new(take fields: List<Field>) -> Schema fails BadSchema {
  claim succeeds == are_valid(old fields)
  claim if succeeds { identical(result.fields, old fields) }

  check_fields(fields, "")
  Schema { fields }
}

// A bad name would let one submitted name stand for two controls, or for none.
fn check_fields(fields: [Field], parent: Str) fails BadSchema {
  claim succeeds == are_valid(fields)

  var seen = Set<Str>()
  for at, field in fields {
    invariant every earlier in fields[..at] { seen.has(earlier.name) }
    invariant every known in seen {
      any earlier in fields[..at] { earlier.name == known }
    }

    name = names.of_field(parent, field.name)
    if not names.is_field_name(field.name) { fail :invalid_name(name) }
    if seen.has(field.name) { fail :duplicate_name(name) }
    seen.add(field.name)

    match field.kind {
      :control(control) => _ = control.input.read(control.start) catch _ {
        fail BadSchema.invalid_start(name)
      }
      :group(inner) => check_fields(inner, name)
      :rows(inner, rules) => {
        row = names.of_row(name, "")
        check_fields(inner, row)
        check_rules(inner, rules, row)
      }
    }
  }
}

// A new row has a blank key and an unticked box, so neither can need an answer or start with one.
fn check_rules(fields: [Field], rules: RowRules, row: Str) fails BadSchema {
  claim succeeds == rules.suit(fields)

  // With no key on its page, each saved row would come back as a new one.
  if rules.key is some(key)
      and kind_of(fields, key) is some(:control(control))
      and control.is_secret {
    fail :secret_key(names.of_field(row, key))
  }

  if rules.key is some(key) and optional_input(fields, key) is not some(:single(:text | :integer)) {
    fail :invalid_key(names.of_field(row, key))
  }

  if rules.removal_box is some(box)
      and (rules.key is none or optional_input(fields, box) is not some(:checkbox)) {
    fail :invalid_removal_box(names.of_field(row, box))
  }
}

// The input of the control that has this name, unless it's required or starts filled.
fn optional_input(fields: [Field], name: Str) -> Input? {
  some(:control(control)) = kind_of(fields, name) else return none
  start = control.input.read(control.start) catch _ { return none }
  if not control.is_required and controls.is_empty(start) { control.input } else { none }
}

// The kind of the field that has this name.
internal fn kind_of(fields: [Field], name: Str) -> read Kind? {
  (try fields.first_where(field => field.name == name)).kind
}

internal type Target = control | container

// What a name's steps lead to, if they lead to anything.
internal fn Schema.target(self, steps: [Step]) -> Target? {
  claim (result is none) == (@kind_at(steps) is none)
  claim (result == :control) == (@kind_at(steps) is some(:control(_)))

  target_in(@fields, steps)
}

fn target_in(fields: [Field], steps: [Step]) -> Target? {
  claim (result is none) == (kind_in(:group(fields), steps) is none)
  claim (result == :control) == (kind_in(:group(fields), steps) is some(:control(_)))

  first = steps.first() else return :container
  field = try fields.first_where(field => first is :field(name) and field.name == name)
  match field.kind {
    :control(_) => if steps.size == 1 { :control } else { none }
    :group(inner) => target_in(inner, steps[1..])
    :rows(inner, _) => match steps {
      [_] => :container
      [_, :row(_), ..] => target_in(inner, steps[2..])
      else => none
    }
  }
}

// At every depth, each field has a word of its own for a name, and starts as a value that it reads.
internal spec fn are_valid(fields: [Field]) -> Bool {
  every at, field in fields {
    is_word(field.name)
      and is_valid(field.kind)
      and every before in 0..at { fields[before].name != field.name }
  }
}

internal spec fn is_valid(kind: Kind) -> Bool {
  match kind {
    :control(control) => control.input.can_read(control.start)
    :group(fields) => are_valid(fields)
    :rows(fields, rules) => are_valid(fields) and rules.suit(fields)
  }
}

// A key is a single text or integer that isn't secret, and a removal box is a checkbox in a list
// that has a key.
internal spec fn RowRules.suit(self, fields: [Field]) -> Bool {
  (@key is not some(key) or unfilled_input(fields, key) is some(:single(:text | :integer)))
    and (@key is not some(key) or not has_secret(fields, key))
    and (@removal_box is not some(box)
      or (@key is not none and unfilled_input(fields, box) is some(:checkbox)))
}

spec fn has_secret(fields: [Field], name: Str) -> Bool {
  fields.first_where(field => field.name == name)?.kind is some(:control(control))
    and control.is_secret
}

spec fn unfilled_input(fields: [Field], name: Str) -> Input? {
  :control(control) = (try fields.first_where(field => field.name == name)).kind else return none
  is_unfilled =
    control.input.can_read(control.start) and not control.input.is_answered(control.start)
  if is_unfilled and not control.is_required { control.input } else { none }
}

// What the schema has at a path. The form and each row count as groups.
internal spec fn Schema.kind_at(self, path: [Step]) -> Kind? { kind_in(:group(@fields), path) }

internal spec fn kind_in(outer: Kind, path: [Step]) -> Kind? {
  first = path.first() else return outer
  kind_in(try step_into(outer, first), path[1..])
}

internal spec fn step_into(outer: Kind, step: Step) -> Kind? {
  match (outer, step) {
    (:group(fields), :field(name)) => (try fields.first_where(field => field.name == name)).kind
    (:rows(fields, _), :row(_)) => Kind.group(fields)
    else => none
  }
}

internal proof fn follows_in_two_parts(outer: Kind, start: [Step], rest: [Step]) {
  claim identical(
    kind_in(outer, start + rest),
    if kind_in(outer, start) is some(inner) { kind_in(inner, rest) } else { none },
  )
  decreases start.size

  if start.first() is some(first) and step_into(outer, first) is some(inner) {
    follows_in_two_parts(inner, start[1..], rest)
  }
}
