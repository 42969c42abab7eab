// What any test may use to decode a form, and to look at the answer.
import formpairs { Controls, Edit, Field, Problem, Saved, Schema, Submission }
import json { Json }
import url

pub fn decoded(fields: List<Field>, shown: Controls, body: Str) -> Submission {
  formpairs.decode(Schema.new(fields), shown, url.parse_query(body))
}

pub fn edited(saved: Saved, shown: Controls, body: Str) -> Edit {
  formpairs.decode_edit(saved, shown, url.parse_query(body))
}

pub fn described(problems: [Problem]) -> List<Text> { problems.map(problem => "{problem}") }

pub fn names_of(problems: [Problem]) -> List<Text> { problems.map(problem => problem.name) }

// The problems that a submission has once it's been read as a type.
pub fn refusals<T: Json + Owned>(take form: Submission) -> List<Text> {
  typed = form.to<T>()
  expect (typed is none) == (form.problems.size > 0)
  described(form.problems)
}

// The same for an edit.
pub fn edit_refusals<T: Json + Owned>(take form: Edit) -> List<Text> {
  typed = form.to<T>()
  expect (typed is none) == (form.problems.size > 0)
  described(form.problems)
}
