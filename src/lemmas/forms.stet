// Facts about the labels that a form has, and about the paths that its schema has.

part of forms

internal proof fn has_its_labels(form: Form, list: [Step]) {
  claim are_rising(form.labels(list))
  claim every label in form.labels(list) { is_digits(label) and label.size > 0 }
  claim every label in form.labels(list) { label.size <= Size.max_items() }
  claim every label: Text {
    form.labels(list).has(label)
      == (form.sends_row(spelled(list), label) or form.names_row(list, label))
  }

  has_sent_labels(form, list)
  has_named_labels(form, list)
  keeps_each_label(form.sent_labels(list) + form.named_labels(list))
}

spec fn is_label(label: [u8]) -> Bool { is_digits(label) and 0 < label.size <= Size.max_items() }

proof fn has_named_labels(form: Form, list: [Step]) {
  claim every label in form.named_labels(list) { is_label(label) }
  claim every label: Text {
    form.named_labels(list).has(label) == form.names_row(list, label)
  }
}

proof fn has_sent_labels(form: Form, list: [Step]) {
  claim every label in form.sent_labels(list) { is_label(label) }
  claim every label: Text {
    form.sent_labels(list).has(label) == form.sends_row(spelled(list), label)
  }

  prove every pair in form.pairs {
    every label: Text {
      labels_in(path_of(pair.name), spelled(list)).has(label)
        == is_in_row(path_of(pair.name), spelled(list), label)
    }
  } by {
    finds_label(path_of(pair.name), spelled(list), label)
  }

  used = form.pairs.filter(pair => form.uses(pair.name))
  sent = used.flat_map(pair => labels_in(path_of(pair.name), spelled(list)))

  // This step keeps the search short.
  prove every pair in used {
    every label: Text {
      if labels_in(path_of(pair.name), spelled(list)).has(label) {
        form.sends_row(spelled(list), label)
      }
    }
  }

  prove every label: Text {
    if sent.has(label) { form.sends_row(spelled(list), label) }
  }

  prove every label: Text {
    if form.sends_row(spelled(list), label) { sent.has(label) }
  }

  prove every label in sent { label.size <= Size.max_items() }
  prove every label in sent { form.sends_row(spelled(list), label) }
  prove every label in sent { is_digits(label) and label.size > 0 } by {
    row_has_digits(form, spelled(list), label)
  }
}

proof fn row_has_digits(form: Form, list: [u8], label: [u8]) {
  require form.sends_row(list, label)
  claim is_digits(label) and label.size > 0
}

proof fn finds_label(path: [Step], list: [u8], label: Text) {
  claim labels_in(path, list).has(label) == is_in_row(path, list, label)
  decreases path.size

  if path.size > 0 {
    start = path[..path.size - 1]
    finds_label(start, list, label)
  }
}

proof fn keeps_each_label(labels: [Text]) {
  require every label in labels { is_digits(label) }
  claim are_rising(rising(labels))
  claim every label in rising(labels) { labels.has(label) }
  claim every label in labels { rising(labels).has(label) }
  decreases labels.size

  if labels.last() is some(last) {
    keeps_each_label(labels[..labels.size - 1])
    prove every other in labels {
      other == last or comes_before(other, last) or comes_before(last, other)
    } by {
      names.never_ties(other, last)
    }
  }
}

internal proof fn one_rising_order(a: [Text], b: [Text]) {
  require are_rising(a), are_rising(b)
  require every label in a { b.has(label) }
  require every label in b { a.has(label) }
  claim a == b
  decreases a.size

  if a.size > 0 and b.size > 0 { one_rising_order(a[..a.size - 1], b[..b.size - 1]) }
}

// Whether a submitted name could lead along this path, to something of this kind.
internal spec fn Form.leads_to(self, path: [Step], kind: Kind) -> Bool {
  is_path(path)
    and has_labels(path)
    and identical(@schema.kind_at(path), some(kind))
    and is_valid(kind)
    and (kind is :group(_) or path.last() is some(:field(_)))
}

internal proof fn leads_to_field(form: Form, path: [Step], fields: List<Field>, field: Field) {
  require form.leads_to(path, :group(fields)), any other in fields { identical(other, field) }
  claim is_word(field.name) and form.leads_to(path + [:field(field.name)], field.kind)

  follows_in_two_parts(:group(form.schema.fields), path, [:field(field.name)])
}

internal proof fn leads_to_row(
  form: Form,
  path: [Step],
  fields: List<Field>,
  rules: RowRules,
  label: Str,
) {
  require form.leads_to(path, :rows(fields, rules)), is_digits(label), label.size > 0
  claim form.leads_to(path + [:row(label)], :group(fields))

  follows_in_two_parts(:group(form.schema.fields), path, [:row(label)])
}

// Nothing is inside a control, so a note can't show just a part of one.
internal proof fn shows_control_whole(form: Form, path: [Step]) {
  require form.shown.fits(form.schema), form.schema.kind_at(path) is some(:control(_))
  claim form.shown.shows_part_of(path) == form.shown.shows(path)

  if form.shown is :only(listed) {
    prove every name in listed {
      if agree(path_of(name), path) { path_of(name).size <= path.size }
    } by {
      ends_by_the_control(:group(form.schema.fields), path_of(name), path)
    }
  }
}

proof fn ends_by_the_control(outer: Kind, listed: [Step], path: [Step]) {
  require kind_in(outer, listed) is not none,
    kind_in(outer, path) is some(:control(_)),
    agree(listed, path)
  claim listed.size <= path.size
  decreases path.size

  if listed.size > 0 and path.size > 0 and step_into(outer, path[0]) is some(inner) {
    ends_by_the_control(inner, listed[1..], path[1..])
  }
}
