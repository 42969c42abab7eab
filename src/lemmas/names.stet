// Why a name and a path each determine the other.

part of names

internal proof fn one_path_per_name(a: [Step], b: [Step]) {
  require is_path(a), is_path(b), spelled(a) == spelled(b)
  claim a == b
  decreases a.size

  if a.size > 0 and b.size > 0 {
    (a_start, b_start) = (a[..a.size - 1], b[..b.size - 1])

    // A name shows where its last step begins.
    one_last_step(spelled(a_start), a[a.size - 1], spelled(b_start), b[b.size - 1])
    one_path_per_name(a_start, b_start)
  }
}

internal spec fn is_step(step: Step) -> Bool {
  match step {
    :field(field) => is_word(field)
    :row(label) => is_digits(label)
  }
}

proof fn one_last_step(a: [u8], a_step: Step, b: [u8], b_step: Step) {
  require is_step(a_step), is_step(b_step), extended(a, a_step) == extended(b, b_step)
  claim a == b and a_step == b_step
}

internal proof fn spells_a_name(path: [Step]) {
  require is_path(path), path.size > 0
  claim is_name(spelled(path))
  decreases path.size

  match path[path.size - 1] {
    :field(field) => {
      start = path[..path.size - 1]
      if start.size > 0 { spells_a_name(start) }
    }
    :row(label) => if path[path.size - 2] is :field(field) {
      start = path[..path.size - 2]
      if start.size > 0 { spells_a_name(start) }
      row = field.bytes + ['['] + label.bytes + [']']
      prove path[..path.size - 1][..path.size - 2] == start
      prove spelled(path[..path.size - 1]) == extended(spelled(start), :field(field))
      prove spelled(path) == if start.size == 0 { row } else { spelled(start) + ['.'] + row }
      parts_join(spelled(start), '.', row)
      prove not row.has('.')
      prove is_part(row)
    }
  }
}

// Without its leading zeros, a longer number is larger, and ties go by the order of their digits.
proof fn compares_as_text(a: Str, b: Str) {
  require is_digits(a), is_digits(b), comes_before(a, b)
  claim sort_key(a) < sort_key(b)

  (x, y) = (significant(a).bytes, significant(b).bytes)
  zeros_add_nothing(a, a.size - x.size)
  zeros_add_nothing(b, b.size - y.size)
  if x.size > y.size { longer_is_larger(y, x) }
  if x.size == y.size { same_size_compares_as_text(x, y) }
}

proof fn zeros_add_nothing(digits: [u8], zeros: Int) {
  require 0 <= zeros <= digits.size, every at in 0..zeros { digits[at] == '0' }
  claim number(digits) == number(digits[zeros..])
  decreases digits.size

  if digits.size > 0 {
    zeros_add_nothing(digits[..digits.size - 1], min(zeros, digits.size - 1))
  }
}

proof fn longer_is_larger(short: [u8], long: [u8]) {
  require is_digits(short), is_digits(long), short.size < long.size, long[0] != '0'
  claim number(short) < number(long)
  decreases long.size

  if long.size > 1 {
    longer_is_larger(short[..max(short.size - 1, 0)], long[..long.size - 1])
  }
}

proof fn same_size_compares_as_text(a: [u8], b: [u8]) {
  require is_digits(a), is_digits(b), a.size == b.size
  claim (number(a) < number(b)) == (a < b) and (number(a) == number(b)) == (a == b)
  decreases a.size

  if a.size > 0 {
    n = a.size - 1
    same_size_compares_as_text(a[..n], b[..n])
    same_size_compares_as_text(b[..n], a[..n])
    prove a == a[..n] + [a[n]] and b == b[..n] + [b[n]]
  }
}

internal proof fn parses_back(name: Str, path: [Step]) {
  require is_path(path), path.size > 0, spelled(path) == name, name.size <= Size.max_items()
  claim path_of(name) == path

  spells_a_name(path)
  one_path_per_name(path_of(name), path)
}

internal proof fn never_ties(a: Str, b: Str) {
  require is_digits(a), is_digits(b)
  claim a == b or comes_before(a, b) or comes_before(b, a)
}

// This bounds the list that `parse` builds, which shows that it returns.
proof fn parts_fit(name: [u8]) { claim name.parts('.').sum(part => part.size) <= name.size }
