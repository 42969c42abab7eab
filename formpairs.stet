// Decodes a submitted form's name and value pairs against a schema.

pub module

// Anyone can submit a form, so no index or conversion is left to be tested at run time.
must only panic explicitly

import url
import ./src/edits
import ./src/formats
import ./src/merging
import ./src/notes
import ./src/problems
import ./src/raw
import ./src/records
import ./src/saved_records
import ./src/schemas
import ./src/submissions

// What you give it.
pub type Schema = schemas.Schema
pub type Field = schemas.Field
pub type Format = formats.Format
pub type Controls = notes.Controls
pub type Pair = url.Param
pub type Saved = saved_records.Saved

// What you get back.
pub type Submission = submissions.Submission
pub type Edit = edits.Edit
pub type Raw = raw.Raw
pub type Problem = problems.Problem
pub type Reason = problems.Reason
pub type Record = records.Record
pub type Member = records.Member
pub type Value = records.Value
pub type Scalar = formats.Scalar

// Mistakes in your program, and not in the form.
pub type BadSchema = schemas.BadSchema
pub type BadSaved = saved_records.BadSaved
pub type BadEdit = merging.BadEdit
pub type UnknownName = notes.UnknownName

// Decodes the pairs that a browser sent, which `url.parse_query(body)` returns. `shown` says which
// controls the page had, counting hidden inputs and leaving out disabled ones. Work it out as you
// did when you made the page, and never take it from the form.
//
// It fails only if `shown` has a name that the schema doesn't. What's wrong with the form itself is
// in the submission's `problems`.
pub fn decode(schema: Schema, shown: Controls, pairs: [Pair]) -> Submission fails UnknownName {
  claim same as submissions.decode

  submissions.decode(schema, shown, pairs)
}

// Decodes a form that edits a saved record, and gives the whole updated record. What wasn't shown,
// or is outside the schema, stays as it was saved. A page can add a row only if it showed all that
// the row requires.
//
// It also fails if a list that was shown has no key, or if a row was touched whose key wasn't
// shown.
pub fn decode_edit(saved: Saved, shown: Controls, pairs: [Pair]) -> Edit
    fails UnknownName | BadEdit {
  claim same as edits.decode

  edits.decode(saved, shown, pairs)
}
