// The harm that an edit must never do to a saved record, whatever is submitted. These only say what
// has to stay as it is or off the page, and not what the changes are.

import ./controls { Input, is_filled }
import ./formats { Scalar }
import ./forms { Form }
import ./keys { has_key, is_label_of }
import ./names { Step, path_of }
import ./nodes { Item, Node, texts_of }
import ./raw { Raw }
import ./schemas { Field, Kind, RowRules, Schema }

// Nobody at my screen can read a saved secret, under its own name or any other. Whatever text a
// name has is what's saved for a control of that name, which isn't a secret.
internal spec fn hides_secrets(schema: Schema, record: Node, raw: Raw) -> Bool {
  every name: Text {
    raw.texts(name).size == 0
      or (schema.kind_at(path_of(name)) is some(:control(control))
        and not control.is_secret
        and saved_at(record, path_of(name)) is some(node)
        and raw.texts(name) == texts_of(node))
  }
}

// What's saved at a path, whose rows are given by their positions.
internal spec fn saved_at(record: Node, path: [Step]) -> Node? {
  last = path.last() else return record
  outer = try saved_at(record, path[..path.size - 1])
  match last {
    :field(name) => outer.member(name)
    :row(label) => (try outer.items().get(try parsed_int(label))).node
  }
}

// What's outside the schema stays as it was saved, and so does each field, unless I changed it.
internal spec fn keeps_record(
  form: Form,
  fields: [Field],
  path: [Step],
  before: Node,
  after: Node,
) -> Bool {
  decreases (weight_of(fields), 2)

  (every name: Text {
    (any field in fields { field.name == name })
      or identical(after.member(name), before.member(name))
  }) and every field in fields { keeps_field(form, field, path, before, after) }
}

// I can only change what I was shown.
internal spec fn keeps_field(
  form: Form,
  field: Field,
  path: [Step],
  before: Node,
  after: Node,
) -> Bool {
  decreases (weight(field.kind), 1)

  inner = path + [:field(field.name)]
  identical(after.member(field.name), before.member(field.name))
    or (form.shown.shows_part_of(inner)
      and after.member(field.name) is some(node)
      and may_become(form, field.kind, inner, before.member(field.name) else Node.null, node))
}

// A box only becomes what I left it as, a secret only changes if I typed one, and any other control
// only changes if its answer did.
internal spec fn may_become(
  form: Form,
  kind: Kind,
  path: [Step],
  before: Node,
  after: Node,
) -> Bool {
  decreases (weight(kind), 0)

  match kind {
    :control(control) => if control.input is :checkbox {
      after is :bool(is_ticked) and is_ticked == control.input.is_answered(form.texts(path))
    } else if control.is_secret {
      any text in form.texts(path) { is_filled(text) }
    } else {
      not control.input.gives_same_answer(form.texts(path), texts_of(before))
    }
    :group(fields) => keeps_record(form, fields, path, before, after)
    :rows(fields, rules) => keeps_rows(form, fields, rules, path, before.items(), after.items())
  }
}

internal spec fn keeps_rows(
  form: Form,
  fields: [Field],
  rules: RowRules,
  list: [Step],
  before: [Item],
  after: [Item],
) -> Bool {
  decreases (weight_of(fields), 5)

  every position in 0..before.size {
    is_accounted_for(form, fields, rules, list, position, before[position], after)
  }
}

internal spec fn is_accounted_for(
  form: Form,
  fields: [Field],
  rules: RowRules,
  list: [Step],
  position: Int,
  saved: Item,
  after: [Item],
) -> Bool {
  decreases (weight_of(fields), 4)

  is_removed(form, fields, rules, list, position, saved)
    or any item in after { is_kept(form, fields, rules, list, position, saved, item) }
}

// A row only goes if I sent it with its removal box shown and ticked.
internal spec fn is_removed(
  form: Form,
  fields: [Field],
  rules: RowRules,
  list: [Step],
  position: Int,
  saved: Item,
) -> Bool {
  opaque

  any label in form.labels(list) {
    stands_for(form, fields, rules, list, label, position, saved)
      and is_ticked_to_remove(form, rules, list + [:row(label)])
  }
}

internal spec fn is_ticked_to_remove(form: Form, rules: RowRules, row: [Step]) -> Bool {
  rules.removal_box is some(box)
    and form.shown.shows_part_of(row + [:field(box)])
    and Input.checkbox.is_answered(form.texts(row + [:field(box)]))
}

// Otherwise it's as it was saved, or has only the changes of the row that I sent for it. It then
// has that row's label.
internal spec fn is_kept(
  form: Form,
  fields: [Field],
  rules: RowRules,
  list: [Step],
  position: Int,
  saved: Item,
  item: Item,
) -> Bool {
  decreases (weight_of(fields), 3)

  identical(item, saved)
    or (item.label is some(label)
      and form.labels(list).has(label)
      and stands_for(form, fields, rules, list, label, position, saved)
      and keeps_record(form, fields, list + [:row(label)], saved.node, item.node))
}

// A row that I sent stands for a saved one if it has its key. If the page picks out rows by their
// labels, it has to have that one's label too.
internal spec fn stands_for(
  form: Form,
  fields: [Field],
  rules: RowRules,
  list: [Step],
  label: Text,
  position: Int,
  saved: Item,
) -> Bool {
  opaque

  if label.size > Size.max_items() { return false }
  key = rules.key else return false
  field = fields.first_where(field => field.name == key) else return false
  :control(control) = field.kind else return false
  sent = list + [:row(label)] + [:field(key)]
  form.shown.shows_part_of(sent)
    and (any value: Scalar {
      has_key(control.input, form.texts(sent), value)
        and has_key(control.input, texts_of(saved.node.member(key) else Node.null), value)
    })
    and (is_label_of(label, position) or not form.shown.names_a_row_of(list))
}

// These count a schema's groups and lists, to show that the recursion above ends.
spec fn weight(kind: Kind) -> Int {
  claim result >= 0

  match kind {
    :control(_) => 0
    :group(fields) | :rows(fields, _) => 1 + weight_of(fields)
  }
}

spec fn weight_of(fields: [Field]) -> Int {
  claim result >= 0 and every field in fields { weight(field.kind) <= result }

  fields.sum(field => weight(field.kind))
}
