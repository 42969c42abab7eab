// A decoded form: its record or its problems, and its raw text.

import url
import ./assembly { Assembly }
import ./notes { Controls, Note, UnknownName }
import ./problems { Problem }
import ./raw { Raw, gather }
import ./records { Record }
import ./schemas { Schema }

pub type Submission {
  pub readonly raw: Raw,

  // These are in the schema's order.
  pub readonly problems: List<Problem>,

  // This has a blank wherever there's a problem, so it's never given out while there is one.
  draft: Record,
}

pub fn decode(schema: Schema, shown: Controls, pairs: [url.Param]) -> Submission fails UnknownName {
  note = Note.new(schema, shown)
  raw = gather(schema, note, pairs)
  var problems = List<Problem>()
  draft = Assembly { note, raw }.record(schema.fields, "", note.of_form(), edit problems)
  Submission { raw, problems, draft }
}

// Returns none if the form has any problem.
pub fn Submission.record(self) -> read Record? {
  if @problems.is_empty() { @draft } else { none }
}
