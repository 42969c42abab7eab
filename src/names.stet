// How a control's name is spelled: `email`, `address.city` or `items[7].qty`.

part lemmas/names

// A row's label is a run of digits. It's empty in `items[]`, by which a note means every row.
internal type Step = field(Str) | row(Str)

const punctuation = ascii_set(".[]")

// Whether a field can have this name, so that names which contain it are read back correctly.
internal fn is_field_name(name: Str) -> Bool {
  claim result == is_word(name)

  not name.is_empty() and name.find_in(punctuation) is none
}

// The name of a field inside a group or a row. The form itself has the empty name.
internal fn of_field(parent: Str, field: Str) -> Text {
  if parent.is_empty() { field } else { "{parent}.{field}" }
}

// The same, where what's around it may have no name.
internal fn of_field_in(parent: Str?, field: Str) -> Text? { of_field(try parent, field) }

internal fn of_row(list: Str, label: Str) -> Text { "{list}[{label}]" }

internal fn of_step(parent: Str, step: Step) -> Text {
  match step {
    :field(field) => of_field(parent, field)
    :row(label) => of_row(parent, label)
  }
}

// Takes a name apart, or returns none if `of_field` and `of_row` couldn't have made it.
internal fn parse(name: Str) -> List<Step>? {
  claim never panics
  claim terminates
  claim (result is not none) == is_name(name)
  claim if result is some(path) { path.size > 0 and is_path(path) and spelled(path) == name }

  proof parts_fit(name)
  var steps = List<Step>()
  for part in name.split('.') {
    invariant is_path(steps)
    invariant steps.size + _rest.remaining().sum(rest => rest.size) <= name.size
    invariant _rest.remaining().size <= name.parts('.').size
    invariant (steps.size == 0) == (_rest.remaining().size == name.parts('.').size)
    invariant spelled(steps)
      == name.parts('.')[..name.parts('.').size - _rest.remaining().size].join(".")

    spec before = spelled(steps)
    (field, bracketed) = part.cut('[')
    if not is_field_name(field) { return none }
    steps.push(:field(field))

    if bracketed is some(rest) {
      label = try rest.strip_suffix("]")
      if not label.bytes.all(byte => byte.is_digit()) { return none }
      steps.push(:row(label))
    }

    // The steps that were just added spell this part.
    prove spelled(steps) == extended(before, :field(part))
  }

  proof parts_rejoin(name, name.parts('.'), ".")
  steps
}

// Puts row labels in numeric order. They're compared as text, so that a label can be of any size.
// Labels such as 7 and 007 stay apart, since merging them would mix up two rows.
internal fn in_order(labels: [Text]) -> List<Text> {
  claim is_permutation(result, labels)
  claim if are_different_numbers(labels) { are_rising(result) }

  sorted = labels.sorted_by(label => sort_key(label))
  prove every a in sorted {
    every b in sorted {
      if is_digits(a) and is_digits(b) and comes_before(a, b) { sort_key(a) < sort_key(b) }
    }
  } by {
    compares_as_text(a, b)
  }

  prove every a in sorted {
    every b in sorted {
      if is_digits(a) and is_digits(b) and a.size == b.size and number(a) == number(b) { a == b }
    }
  } by {
    same_size_compares_as_text(a, b)
  }

  sorted
}

fn sort_key(label: Str) -> (Int, Str, Int) {
  (significant(label).size, significant(label), label.size)
}

fn significant(label: Str) -> Str { label[label.skip(0, "0")..] }

internal spec fn are_different_numbers(labels: [Text]) -> Bool {
  every at, label in labels {
    is_digits(label) and every before in 0..at { labels[before] != label }
  }
}

internal spec fn are_rising(labels: [Text]) -> Bool {
  every at, label in labels {
    every before in 0..at { comes_before(labels[before], label) }
  }
}

// The smaller number comes first, and of two that are equal, the one with fewer leading zeros.
internal spec fn comes_before(a: Str, b: Str) -> Bool {
  number(a) < number(b) or (number(a) == number(b) and a.size < b.size)
}

spec fn number(digits: [u8]) -> Int {
  last = digits.last() else return 0
  10 * number(digits[..digits.size - 1]) + last - '0'
}

// A path is the steps that lead from the form to something in it, and this is its name.
internal spec fn spelled(path: [Step]) -> [u8] {
  last = path.last() else return []
  extended(spelled(path[..path.size - 1]), last)
}

internal spec fn extended(parent: [u8], step: Step) -> [u8] {
  match step {
    :field(field) => if parent.size == 0 { field.bytes } else { parent + ['.'] + field.bytes }
    :row(label) => parent + ['['] + label.bytes + [']']
  }
}

// The path that has this name, or an empty one if it isn't a name.
internal spec fn path_of(name: Str) -> [Step] {
  if name.size <= Size.max_items() and parse(name) is some(path) { path } else { [] }
}

// A row comes straight after the field that is its list.
internal spec fn is_path(path: [Step]) -> Bool {
  every at, step in path {
    match step {
      :field(field) => is_word(field)
      :row(label) => is_digits(label) and at > 0 and path[at - 1] is :field(_)
    }
  }
}

internal spec fn is_word(text: [u8]) -> Bool {
  text.size > 0 and every byte in text { byte != '.' and byte != '[' and byte != ']' }
}

internal spec fn is_digits(text: [u8]) -> Bool {
  every byte in text { '0' <= byte <= '9' }
}

// Between its dots, a name has words, each of which may be followed by digits in brackets.
internal spec fn is_name(name: [u8]) -> Bool {
  every part in name.parts('.') { is_part(part) }
}

spec fn is_part(part: [u8]) -> Bool {
  (field, bracketed) = part.cut('[')
  is_word(field)
    and if bracketed is some(rest) {
      rest.size > 0 and rest[rest.size - 1] == ']' and is_digits(rest[..rest.size - 1])
    } else {
      true
    }
}
