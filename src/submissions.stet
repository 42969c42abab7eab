// A decoded form: its record or its problems, and its raw text.

import json { Json }
import url
import ./as_json
import ./assembly { Assembly, has_fields }
import ./forms { Form, names_of }
import ./names
import ./notes { Controls, Note, UnknownName }
import ./parts { Draft }
import ./problems { MessageIndex, Problem, Reason, messages_in }
import ./promises { hides_no_mistake, invents_nothing, loses_nothing, points_to_my_form }
import ./raw { Raw, gather }
import ./records { Record }
import ./schemas { Field, Kind, Schema }
import ./typed { Today }

pub type Submission {
  pub readonly raw: Raw,

  // These are in the schema's order, followed by any that `to` or `reject` added.
  pub readonly problems: List<Problem> = [],
  index: MessageIndex = MessageIndex.new(),

  // This has a blank wherever there's a problem, so it's never given out while there is one.
  draft: Record,

  // The record doesn't say what kind of field is behind a value that wasn't shown.
  fields: List<Field>,
}
  claim @index.is_of(@problems)

pub fn decode(schema: Schema, shown: Controls, pairs: [url.Param]) -> Submission fails UnknownName {
  spec form = Form { schema, shown, pairs }
  claim succeeds == shown.fits(schema)
  claim if succeeds { result.raw.is_of(form) }
  claim if succeeds { names_of(result.problems) == form.faults(schema.fields, []) }
  claim if succeeds and result.record() is some(record) {
    form.gives_record(schema.fields, [], record)
  }

  claim if succeeds and result.record() is some(record) { has_fields(record, schema.fields) }

  // These follow from the claims above, and are worded without the rules that those restate.
  claim if succeeds and result.record() is some(record) {
    every name: Text { invents_nothing(form, record, name) }
  }

  claim if succeeds and result.record() is some(record) {
    every pair in pairs { loses_nothing(form, record, pair.name) }
  }

  // A control can be changed and send no pair, as a box that was unticked does.
  claim if succeeds and result.record() is some(record) {
    every name: Text {
      if form.has_rows(names.path_of(name)) { loses_nothing(form, record, name) }
    }
  }

  claim if succeeds {
    every pair in pairs { hides_no_mistake(form, result.problems, pair.name) }
  }

  claim if succeeds {
    every problem in result.problems { points_to_my_form(form, problem.name) }
  }

  note = Note.new(schema, shown)
  raw = gather(schema, note, pairs)
  var problems = List<Problem>()
  assembly = Assembly { note, raw, form: proof_only(form) }
  draft = assembly.record(schema.fields, assembly.top(), edit problems)

  proof promises.problems_keep_them(form, problems)
  proof if problems.is_empty() { promises.record_keeps_them(form, draft) }

  var submission = Submission { raw, draft, fields: schema.fields }
  for problem in take problems { submission.index.add(edit submission.problems, problem) }
  submission
}

// What to say beside a control, a row or a list, by the name that the form gave it.
pub fn Submission.messages(self, name: Str) -> [Text] {
  claim result == messages_in(@problems, name)

  @index.get(name)
}

// Returns none if the form has any problem.
pub fn Submission.record(self) -> read Record? {
  claim (result is none) == (@problems.size > 0)

  if @problems.is_empty() { @draft } else { none }
}

// The record as JSON, or none if the form has any problem. What wasn't shown is left out, and what
// was left blank is null.
pub fn Submission.json(self) -> Text? {
  claim (result is none) == (@problems.size > 0)

  as_json.text_of(:record(try @record()))
}

// Reads the record as a type of your own, or returns none if the form has any problem. If your type
// refuses a value, as a `where` may, the first such refusal is added to `problems`. It's read
// as today's version of your type, and never upgraded.
//
// Make a field a `T?` if it may be blank or not be shown, or a `T??` to tell those apart. A field
// that wasn't shown takes its default, unless that could untick a box, as `Bool = false` would, or
// `= []` for a multiple control.
//
// It fails if your type has such a default, lacks a field that was shown, needs one that wasn't, or
// can't hold any of a field's values, since no change to the form could mend that.
//
// Where a field is a variant's tag, the fields that only the other cases have are skipped if
// they're empty or as they started. Otherwise the first of them is a problem.
pub fn Submission.to<T: Json + Owned>(edit self) -> T? fails json.Error {
  claim if succeeds { (result is none) == (@problems.size > 0) }
  claim if fails or old @problems.size > 0 { @problems == old @problems }
  claim identical(@raw, old @raw)

  record = try @record()
  form = Kind.group(@fields)
  draft = Draft { form, top: :record(record), raw: @raw }
  match take typed.read<Today<T>>(draft) {
    :accepted(today) => today.value
    :refused(problem) => {
      @index.add(edit @problems, problem)
      none
    }
  }
}

// Adds a problem that a rule of your own found. `path` is where the value is in the record, so
// `items[0].qty` is in the first row that was kept, and the problem gets that row's label. An empty
// path means the whole form. It fails if the record has nothing there.
pub fn Submission.reject(edit self, path: Str, message: Str) fails UnknownName {
  claim if fails { @problems == old @problems }
  claim if succeeds {
    @problems.size == old @problems.size + 1 and (old @problems).is_prefix_of(@problems)
  }

  claim if succeeds {
    @problems.last() is some(added) and added.reason is :refused(text) and text == message
  }

  claim identical(@raw, old @raw)

  name = @submitted_name(path) else fail UnknownName { name: path }
  @index.add(edit @problems, Problem { name, reason: :refused(message) })
}

fn Submission.submitted_name(self, path: Str) -> Text? {
  if path.is_empty() { "" } else { @draft.name_at(try names.parse(path)) }
}
