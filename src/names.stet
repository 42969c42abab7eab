// How a control's name is spelled: `email`, `address.city` or `items[7].qty`.

// A row's label is a run of digits. It's empty in `items[]`, by which a note means every row.
internal type Step = field(Str) | row(Str)

const punctuation = ascii_set(".[]")

// Whether a field can have this name, so that names which contain it are read back correctly.
internal fn is_field_name(name: Str) -> Bool {
  not name.is_empty() and name.find_in(punctuation) is none
}

// The name of a field inside a group or a row. The form itself has the empty name.
internal fn of_field(parent: Str, field: Str) -> Text {
  if parent.is_empty() { field } else { "{parent}.{field}" }
}

internal fn of_row(list: Str, label: Str) -> Text { "{list}[{label}]" }

internal fn of_step(parent: Str, step: Step) -> Text {
  match step {
    :field(field) => of_field(parent, field)
    :row(label) => of_row(parent, label)
  }
}

// Takes a name apart, or returns none if `of_field` and `of_row` couldn't have made it.
internal fn parse(name: Str) -> List<Step>? {
  var steps = List<Step>()
  for part in name.split('.') {
    (field, bracketed) = part.cut('[')
    if not is_field_name(field) { return none }
    steps.push(:field(field))

    if bracketed is some(rest) {
      label = try rest.strip_suffix("]")
      if not label.bytes.all(byte => byte.is_digit()) { return none }
      steps.push(:row(label))
    }
  }

  steps
}

// Puts row labels in numeric order. They're compared as text, so that a label can be of any size.
// Labels such as 7 and 007 stay apart, since merging them would mix up two rows.
internal fn in_order(labels: [Text]) -> List<Text> {
  claim is_permutation(result, labels)

  labels.sorted_by(label => (significant(label).size, significant(label), label.size))
}

fn significant(label: Str) -> Str { label[label.skip(0, "0")..] }
