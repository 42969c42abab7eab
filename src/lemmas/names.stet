// Why a name and a path each determine the other.

part of names

internal proof fn one_path_per_name(a: [Step], b: [Step]) {
  require is_path(a), is_path(b), spelled(a) == spelled(b)
  claim a == b
  decreases a.size

  if a.size > 0 and b.size > 0 {
    (a_start, b_start) = (a[..a.size - 1], b[..b.size - 1])
    one_last_step(spelled(a_start), a[a.size - 1], spelled(b_start), b[b.size - 1])
    one_path_per_name(a_start, b_start)
  }
}

internal spec fn is_step(step: Step) -> Bool {
  match step {
    :field(field) => is_word(field)
    :row(label) => is_digits(label)
  }
}

internal proof fn one_last_step(a: [u8], a_step: Step, b: [u8], b_step: Step) {
  require is_step(a_step), is_step(b_step), extended(a, a_step) == extended(b, b_step)
  claim a == b and a_step == b_step

  name = extended(a, a_step)
  match (a_step, b_step) {
    (:field(x), :field(y)) => {
      if a.size > 0 { prove name[a.size] == '.' }
      if b.size > 0 { prove name[b.size] == '.' }
      prove name[name.size - x.size..] == x.bytes and name[name.size - y.size..] == y.bytes
      prove x.size == y.size
    }
    (:row(x), :row(y)) => {
      prove name[a.size] == '[' and name[b.size] == '['
      prove name[a.size + 1..name.size - 1] == x.bytes
        and name[b.size + 1..name.size - 1] == y.bytes
      prove a.size == b.size
    }
    (:field(x), :row(_)) | (:row(_), :field(x)) => {
      prove name[name.size - 1] == ']' and name[name.size - 1] == x[x.size - 1]
    }
  }
}

internal proof fn spells_a_name(path: [Step]) {
  require is_path(path), path.size > 0
  claim is_name(spelled(path))
  decreases path.size

  match path[path.size - 1] {
    :field(field) => {
      start = path[..path.size - 1]
      if start.size > 0 { spells_a_name(start) }
      parts_join(spelled(start), '.', field.bytes)
      prove is_part(field.bytes)
    }
    :row(label) => if path[path.size - 2] is :field(field) {
      start = path[..path.size - 2]
      if start.size > 0 { spells_a_name(start) }
      row = field.bytes + ['['] + label.bytes + [']']
      prove path[..path.size - 1][..path.size - 2] == start
      prove spelled(path[..path.size - 1]) == extended(spelled(start), :field(field))
      prove spelled(path) == if start.size == 0 { row } else { spelled(start) + ['.'] + row }
      parts_join(spelled(start), '.', row)
      prove not row.has('.')
      prove is_part(row)
    }
  }
}

// Without its leading zeros, a longer number is larger, and ties go by the order of their digits.
proof fn compares_as_text(a: Str, b: Str) {
  require is_digits(a), is_digits(b), comes_before(a, b)
  claim sort_key(a) < sort_key(b)

  (x, y) = (significant(a).bytes, significant(b).bytes)
  zeros_add_nothing(a, a.size - x.size)
  zeros_add_nothing(b, b.size - y.size)
  prove number(x) == number(a) and number(y) == number(b)
  if x.size > y.size { longer_is_larger(y, x) }
  if x.size == y.size { same_size_compares_as_text(x, y) }
  if x.size < y.size { longer_is_larger(x, y) }
}

proof fn zeros_add_nothing(digits: [u8], zeros: Int) {
  require 0 <= zeros <= digits.size, every at in 0..zeros { digits[at] == '0' }
  claim number(digits) == number(digits[zeros..])
  decreases digits.size

  if digits.size > 0 {
    zeros_add_nothing(digits[..digits.size - 1], min(zeros, digits.size - 1))
  }
}

proof fn longer_is_larger(short: [u8], long: [u8]) {
  require is_digits(short), is_digits(long), short.size < long.size, long[0] != '0'
  claim number(short) < number(long)
  decreases long.size

  if long.size > 1 {
    longer_is_larger(short[..max(short.size - 1, 0)], long[..long.size - 1])
  }
}

proof fn same_size_compares_as_text(a: [u8], b: [u8]) {
  require is_digits(a), is_digits(b), a.size == b.size
  claim (number(a) < number(b)) == (a < b) and (number(a) == number(b)) == (a == b)
  decreases a.size

  if a.size > 0 {
    n = a.size - 1
    same_size_compares_as_text(a[..n], b[..n])
    same_size_compares_as_text(b[..n], a[..n])
    prove a == a[..n] + [a[n]] and b == b[..n] + [b[n]]
    prove if a[..n] < b[..n] { a < b }
    prove if b[..n] < a[..n] { b < a }
    prove if a[..n] == b[..n] { (a < b) == (a[n] < b[n]) }
  }
}

internal proof fn parses_back(name: Str, path: [Step]) {
  require is_path(path), path.size > 0, spelled(path) == name, name.size <= Size.max_items()
  claim path_of(name) == path

  spells_a_name(path)
  prove parse(name) is not none
  one_path_per_name(path_of(name), path)
}

internal proof fn never_ties(a: Str, b: Str) {
  require is_digits(a), is_digits(b)
  claim a == b or comes_before(a, b) or comes_before(b, a)

  if a.size == b.size { same_size_compares_as_text(a, b) }
}

// This bounds the list that `parse` builds, which shows that it returns.
proof fn parts_fit(name: [u8]) {
  claim name.parts('.').sum(part => part.size) <= name.size

  parts_rejoin(name, name.parts('.'), ".")
  joined_size(name.parts('.'))
}

proof fn joined_size(parts: [[u8]]) { claim parts.sum(part => part.size) <= parts.join(".").size }
