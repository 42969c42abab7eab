// Decides what one control's value is, from all of the texts that were sent under its name.

import ./formats { Format, Scalar, is_blank, read_tick }
import ./problems { Reason }
import ./records { Value }

internal type Input = single(Format) | multiple(Format) | checkbox

// `start` is what the control sends in a new row that nobody has touched.
// `is_secret` only matters with a saved record.
internal data Control {
  input: Input,
  is_required: Bool = false,
  start: List<Text> = [],
  is_secret: Bool = false,
}

// This is only for a control that was shown, since it gives a meaning to having no texts.
internal fn Control.read(self, texts: [Text]) -> Value fails Reason {
  claim if succeeds { result is :blank | :bool(_) | :single(_) | :multiple(_) }
  claim if succeeds and @is_required { result is not (:blank | :bool(false) | :multiple([])) }
  claim if @input is :checkbox and texts.is_empty() {
    if @is_required { fails } else { succeeds and result is :bool(false) }
  }

  claim succeeds == @accepts(texts)
  claim if succeeds { @input.means(texts, result) }

  value = @input.read(texts)
  if @is_required and is_empty(value) { fail Reason.required }
  value
}

// Whether these texts are a reason to keep the row that they're in. A mistake is one, so that it's
// reported. Clearing a text isn't, but unticking a box is, since false is an answer.
internal fn Control.is_touched(self, texts: [Text]) -> Bool {
  claim if @input.can_read(@start) { result == @is_changed(texts) }

  // Where a text starts blank, anything that's typed keeps its row, and nothing else does.
  claim if @input is :single(_) and @start.all(is_blank) { result == not texts.all(is_blank) }

  {
    value = @input.read(texts)
    value is not :blank and not @input.is_same_answer(value, @input.read(@start))
  } catch _ {
    true
  }
}

internal fn Input.is_same_answer(self, a: Value, b: Value) -> Bool {
  claim if self is :multiple(format) and a is :multiple(left) and b is :multiple(right) {
    result == is_permutation(compared(format, left), compared(format, right))
  }

  if self is :single(format) and a is :single(left) and b is :single(right) {
    format.comparable(left) == format.comparable(right)
  } else if self is :multiple(format) and a is :multiple(left) and b is :multiple(right) {
    have_same_values(left.map(x => format.comparable(x)), right.map(x => format.comparable(x)))
  } else {
    a == b
  }
}

// A page may list its options in another order than `starts_as` or the saved record does. A saved
// record may have very many values, so each list is only counted once.
fn have_same_values(left: [Scalar], right: [Scalar]) -> Bool {
  claim result == is_permutation(left, right)

  proof same_counts_suffice(left, right)
  if left.size != right.size { return false }
  if left == right { return true }

  (in_left, in_right) = (tally(left), tally(right))
  left.all(x => (in_left.get(x) else 0) == (in_right.get(x) else 0))
}

fn tally(scalars: [Scalar]) -> Map<Scalar, Int> {
  claim every x: Scalar { (result.get(x) else 0) == scalars.count_of(x) }

  var counts = Map<Scalar, Int>()
  for scalar in scalars { counts.increment(scalar) }

  counts
}

internal fn Input.read(self, texts: [Text]) -> Value fails Reason {
  claim succeeds == @can_read(texts)
  claim if succeeds { @means(texts, result) }

  match self {
    :single(format) => read_single(format, texts)
    :multiple(format) => :multiple(read_multiple(format, texts))
    :checkbox => :bool(read_checkbox(texts))
  }
}

internal fn is_empty(value: Value) -> Bool { value is :blank | :bool(false) | :multiple([]) }

// Blank texts are skipped, since pages put a hidden blank before radio buttons and selects. Neither
// the first text nor the last wins, since that would lose the other without a word.
fn read_single(format: Format, texts: [Text]) -> Value fails Reason {
  // Every text that isn't blank means the value that's returned, so none was overwritten.
  claim if succeeds { (result is :blank) == texts.all(is_blank) }
  claim if succeeds {
    every text in texts {
      is_blank(text) or (result is :single(scalar) and format.read(text) == some(scalar))
    }
  }

  claim if texts is [text] and format.read(text) is not none { succeeds }

  first = texts.first_where(text => not is_blank(text)) else return :blank
  if texts.any(text => not is_blank(text) and text != first) { fail Reason.conflicting }
  :single(format.read(first) else fail Reason.for_format(format))
}

// A choice counts once however often it's sent, but a number or a text may be meant twice.
fn read_multiple(format: Format, texts: [Text]) -> List<Scalar> fails Reason {
  claim fails == texts.any(text => not is_blank(text) and format.read(text) is none)

  // Nothing that was sent is lost, and nothing is made up.
  claim if succeeds {
    every text in texts {
      is_blank(text) or (format.read(text) is some(read) and result.has(read))
    }
  }

  claim if succeeds {
    every scalar in result {
      any text in texts { format.read(text) == some(scalar) }
    }
  }

  claim if succeeds { result == gathered(format, texts) }

  var scalars = List<Scalar>()
  for text in texts {
    if is_blank(text) { continue }
    scalar = format.read(text) else fail Reason.for_format(format)
    if not (format is :choice(_) and scalars.has(scalar)) { scalars.push(scalar) }
  }

  scalars
}

// A ticked box may come with a hidden "0", before it or after it.
fn read_checkbox(texts: [Text]) -> Bool fails Reason {
  if texts.any(text => read_tick(text) is none) { fail Reason.not_a_tick }
  texts.any(text => read_tick(text) == true)
}

// Whether the texts have no mistake, and give an answer if one is required.
internal spec fn Control.accepts(self, texts: [Text]) -> Bool {
  @input.can_read(texts) and (not @is_required or @input.is_answered(texts))
}

internal spec fn Input.can_read(self, texts: [Text]) -> Bool {
  match self {
    :single(format) => every text in texts {
      not is_filled(text)
        or (scalar_of(format, text) is not none
          and every other in texts { not is_filled(other) or other == text })
    }
    :multiple(format) => every text in texts {
      not is_filled(text) or scalar_of(format, text) is not none
    }
    :checkbox => every text in texts { tick_of(text) is not none }
  }
}

internal spec fn Input.is_answered(self, texts: [Text]) -> Bool {
  any text in texts {
    if self is :checkbox { tick_of(text) == true } else { is_filled(text) }
  }
}

// Whether this is the value of texts that can be read.
internal spec fn Input.means(self, texts: [Text], value: Value) -> Bool {
  match (self, value) {
    (:single(_), :blank) => not @is_answered(texts)
    (:single(format), :single(scalar)) => @is_answered(texts) and every text in texts {
      not is_filled(text) or scalar_of(format, text) == some(scalar)
    }
    (:multiple(format), :multiple(scalars)) => scalars == gathered(format, texts)
    (:checkbox, :bool(is_ticked)) => is_ticked == @is_answered(texts)
    else => false
  }
}

// The values that were sent, in order, with each choice only once.
spec fn gathered(format: Format, texts: [Text]) -> [Scalar] {
  last = texts.last() else return []
  before = gathered(format, texts[..texts.size - 1])
  if is_filled(last)
      and scalar_of(format, last) is some(scalar)
      and not (format is :choice(_) and before.has(scalar)) {
    before + [scalar]
  } else {
    before
  }
}

// Whether the texts have a mistake, or give another answer than a new row starts with.
internal spec fn Control.is_changed(self, texts: [Text]) -> Bool {
  not @input.can_read(texts) or @input.has_new_answer(texts, @start)
}

// Whether the texts have the answer that a control was first shown with. Clearing it is a change.
internal spec fn Input.gives_same_answer(self, texts: [Text], first: [Text]) -> Bool {
  @can_read(first)
    and @is_answered(texts) == @is_answered(first)
    and not @has_new_answer(texts, first)
}

spec fn Input.has_new_answer(self, texts: [Text], starts: [Text]) -> Bool {
  match self {
    :single(format) => any text in texts {
      is_filled(text) and not any start in starts {
        is_filled(start)
          and scalar_of(format, start) is some(before)
          and scalar_of(format, text) is some(after)
          and format.comparable(before) == format.comparable(after)
      }
    }
    :multiple(format) => not is_permutation(
      compared(format, gathered(format, texts)),
      compared(format, gathered(format, starts)),
    )
    :checkbox => @is_answered(texts) != @is_answered(starts)
  }
}

spec fn compared(format: Format, scalars: [Scalar]) -> [Scalar] {
  scalars.map(scalar => format.comparable(scalar))
}

// These read one text as the code does. A proof's text may be larger than any that code can hold.
internal spec fn is_filled(text: Str) -> Bool { text.size > Size.max_items() or not is_blank(text) }

internal spec fn scalar_of(format: Format, text: Str) -> Scalar? {
  if text.size <= Size.max_items() { format.read(text) } else { none }
}

spec fn tick_of(text: Str) -> Bool? {
  if text.size <= Size.max_items() { read_tick(text) } else { none }
}

// Lists of one size have no room to differ, once each item of the first is as often in both.
proof fn same_counts_suffice(left: [Scalar], right: [Scalar]) {
  claim if left.size == right.size and every x in left { left.count_of(x) == right.count_of(x) } {
    is_permutation(left, right)
  }

  decreases left.size

  if left.last() is some(last) and right.find(last) is some(at) {
    (shorter, rest) = (left[..left.size - 1], right.without(at))
    same_counts_suffice(shorter, rest)
  }
}
