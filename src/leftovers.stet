// Judges the leftovers of a choice: the fields that the picked case of a caller's type lacks and
// another case has, such as a card's number when cash was picked.

import ./controls
import ./parts { Draft, Part, Trail }
import ./readers { Reading }
import ./schemas { Kind }

internal data Leftovers {
  // The first control or list among them that can't be skipped without losing an answer.
  first_filled: Text? = none,

  // A shown field inside one of them that no case has. The JSON reader won't get to see it.
  unknown: Text? = none,
}

internal fn is_left_over(readings: [Reading]) -> Bool {
  readings.size > 0 and not readings.any(reading => reading.is_picked)
}

// Looks at one of the schema's fields, given its object's readings and its own.
internal fn Leftovers.judge(
  edit self,
  draft: Draft,
  outer: [Reading],
  readings: [Reading],
  kind: Kind,
  part: Part,
  trail: Trail,
) {
  if @unknown is none and readings.is_empty() and is_left_over(outer) and draft.shows(part, trail) {
    @unknown = trail.name()
  }

  if @first_filled is none and is_left_over(readings) and is_filled(draft, kind, part, trail) {
    @first_filled = trail.name()
  }
}

// Only what was sent counts, and there are no texts for a control that wasn't shown.
fn is_filled(draft: Draft, kind: Kind, part: Part, trail: Trail) -> Bool {
  match kind {
    :control(control) => {
      texts = draft.raw.texts(trail.sent_name() else return false)
      value = control.input.read(texts) catch _ { panic("the form has no problem") }
      not controls.is_empty(value) and control.is_touched(texts)
    }
    :rows(_, _) => part.has_sent_row()
    :group(_) => false  // What's inside it is judged in its turn.
  }
}
