// Decides what one control's value is, from all of the texts that were sent under its name.

import ./formats { Format, Scalar, is_blank, read_tick }
import ./problems { Reason }
import ./records { Value }

internal type Input = single(Format) | multiple(Format) | checkbox

internal data Control { input: Input, is_required: Bool = false }

// This is only for a control that was shown, since it gives a meaning to having no texts.
internal fn Control.read(self, texts: [Text]) -> Value fails Reason {
  value = match @input {
    :single(format) => read_single(format, texts)
    :multiple(format) => Value.multiple(read_multiple(format, texts))
    :checkbox => Value.bool(read_checkbox(texts))
  }

  if @is_required and is_empty(value) { fail Reason.required }
  value
}

fn is_empty(value: Value) -> Bool { value is :blank | :bool(false) | :multiple([]) }

// Blank texts are skipped, since pages put a hidden blank before radio buttons and selects. Neither
// the first text nor the last wins, since that would lose the other without a word.
fn read_single(format: Format, texts: [Text]) -> Value fails Reason {
  first = texts.first_where(text => not is_blank(text)) else return :blank
  if texts.any(text => not is_blank(text) and text != first) { fail Reason.conflicting }
  :single(format.read(first) else fail Reason.malformed(format))
}

// A choice counts once however often it's sent, but a number or a text may be meant twice.
fn read_multiple(format: Format, texts: [Text]) -> List<Scalar> fails Reason {
  var scalars = List<Scalar>()
  for text in texts {
    if is_blank(text) { continue }
    scalar = format.read(text) else fail Reason.malformed(format)
    if not (format is :choice(_) and scalars.has(scalar)) { scalars.push(scalar) }
  }

  scalars
}

// A ticked box may come with a hidden "0", before it or after it.
fn read_checkbox(texts: [Text]) -> Bool fails Reason {
  if texts.any(text => read_tick(text) is none) { fail Reason.not_a_tick }
  texts.any(text => read_tick(text) == true)
}
