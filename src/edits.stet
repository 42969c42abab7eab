// A form that was decoded with a saved record: the updated record or its problems, and its raw
// text.

import format
import json { Json }
import url
import ./as_json
import ./assembly { Assembly }
import ./edit_promises { keeps_record }
import ./forms { Form }
import ./merging { BadEdit, Merge }
import ./names { Step }
import ./nodes { Node }
import ./notes { Controls, Note, UnknownName }
import ./parts { Draft }
import ./preparation
import ./problems { MessageIndex, Problem, Reason, messages_in }
import ./promises { points_to_my_form }
import ./raw { Raw, gather }
import ./saved_records { Saved }
import ./schemas { Field, Kind, RowRules, kind_of }
import ./typed

pub type Edit {
  pub readonly raw: Raw,

  // These are in the schema's order, followed by any that `to` or `reject` added.
  pub readonly problems: List<Problem> = [],
  index: MessageIndex = MessageIndex.new(),

  // This is never given out while there's a problem.
  draft: Node,
  saved: Node,
  fields: List<Field>,
  note: Note,
}
  claim @index.is_of(@problems)

pub fn decode(saved: Saved, shown: Controls, pairs: [url.Param]) -> Edit
    fails UnknownName | BadEdit {
  spec form = Form { schema: saved.schema, shown, pairs }
  claim if succeeds { shown.fits(saved.schema) and result.raw.is_of(form) }
  claim if succeeds {
    keeps_record(form, saved.schema.fields, [], saved.record, result.draft)
  }

  claim if succeeds {
    every problem in result.problems { points_to_my_form(form, problem.name) }
  }

  fields = saved.schema.fields
  note = Note.new(saved.schema, shown)
  if shown is :all { check_lists_have_keys(fields, "", []) }
  for steps in note.paths() { check_lists_have_keys(fields, "", steps) }

  raw = gather(saved.schema, note, pairs)
  var problems = List<Problem>()
  assembly = Assembly { note, raw, form: proof_only(form) }
  merge = Merge { assembly, labeled_lists: note.labeled_lists() }
  draft = merge.record(fields, RowRules {}, assembly.top(), saved.record, edit problems)

  var edited = Edit { raw, draft, saved: saved.record, fields, note }
  for problem in take problems { edited.index.add(edit edited.problems, problem) }
  edited
}

// Checks the lists that a name in the note goes through, and all that are inside what it names.
// This goes by the note and not by the rows that were sent, so that the mistake shows on the first
// try.
fn check_lists_have_keys(fields: [Field], parent: Str, steps: [Step]) fails BadEdit {
  for field in fields {
    if field.kind is :control(_) or (steps is [:field(word), ..] and word != field.name) {
      continue
    }

    name = names.of_field(parent, field.name)
    if field.kind is :rows(inner, rules) {
      if rules.key is none { fail :no_key(name) }
      check_lists_have_keys(
        inner,
        names.of_row(name, ""),
        if steps.size > 2 { steps[2..] } else { [] },
      )
    } else {
      check_lists_have_keys(field.kind.fields(), name, if steps.size > 1 { steps[1..] } else { [] })
    }
  }
}

// What to say beside a control, a row or a list, by the name that the form gave it.
pub fn Edit.messages(self, name: Str) -> [Text] {
  claim result == messages_in(@problems, name)

  @index.get(name)
}

// The whole updated record as JSON, or none if the form has any problem.
pub fn Edit.json(self) -> Text? {
  claim (result is none) == (@problems.size > 0)

  if @problems.is_empty() { as_json.text_of(:node(@draft)) } else { none }
}

// Reads the whole updated record as a type of your own, by the rules of `Submission.to`. A refusal
// in a row that wasn't sent goes on its list. What the form created is read as today's version of
// its type, and any other object as the version that it states.
//
// It also fails if your type lacks a saved member, since storing the result would wipe that. But
// one that wasn't shown is skipped if only a case that wasn't picked has it.
pub fn Edit.to<T: Json + Owned>(edit self) -> T? fails json.Error {
  claim if succeeds { (result is none) == (@problems.size > 0) }
  claim if fails or old @problems.size > 0 { @problems == old @problems }
  claim identical(@raw, old @raw)

  if @problems.size > 0 { return none }

  // This comes first, since the other steps go by each object's version, and a group that's put in
  // as a blank doesn't take its default. It works on a copy, since `json` knows nothing of T.
  var record = copy @draft
  preparation.prepare(
    format.layout<T, json.Format>,
    @note,
    @fields,
    edit record,
    @saved,
  ) catch outdated {
    reason = Reason.refused("can't have anything new until the rest has been saved")
    @index.add(edit @problems, Problem { name: outdated.name, reason })
    return none
  }

  form = Kind.group(@fields)
  draft = Draft { form, top: :node(record), raw: @raw, note: @note }
  match take typed.read<T>(draft) {
    :accepted(value) => value
    :refused(problem) => {
      @index.add(edit @problems, Problem {
        name: on_the_page(problem.name),
        reason: problem.reason,
      })

      none
    }
  }
}

// Adds a problem that a rule of your own found. `path` is where the value is in the updated record,
// so `items[0].qty` is in its first row. The problem gets the label that the row was sent under, or
// goes on the list if it wasn't sent. An empty path means the whole form. It fails if the record
// lacks such a row, or if neither it nor the schema has such a member.
pub fn Edit.reject(edit self, path: Str, message: Str) fails UnknownName {
  claim if fails { @problems == old @problems }
  claim if succeeds {
    @problems.size == old @problems.size + 1 and (old @problems).is_prefix_of(@problems)
  }

  claim if succeeds {
    @problems.last() is some(added) and added.reason is :refused(text) and text == message
  }

  claim identical(@raw, old @raw)

  name = @submitted_name(path) else fail UnknownName { name: path }
  @index.add(edit @problems, Problem { name: on_the_page(name), reason: :refused(message) })
}

fn Edit.submitted_name(self, path: Str) -> Text? {
  if path.is_empty() { "" } else { name_at(@fields, @draft, "", try names.parse(path)) }
}

// What the form called the value at a path, where a row that it didn't send has an empty label.
// allow(may-not-terminate): each call takes a step of the path, into the record or the schema.
fn name_at(fields: [Field], node: Node, parent: Str, path: [Step]) -> Text? {
  first = path.first() else return parent
  :field(field) = first else return none
  kind = kind_of(fields, field)
  if kind is none and node.member(field) is none { return none }

  inner = node.member(field) else Node.null
  name = names.of_field(parent, field)
  if path.get(1) is some(:row(position)) {
    row = try inner.items().get(try position.to_int())
    name_at(kind?.fields() else [], row.node, names.of_row(name, row.label else ""), path[2..])
  } else {
    name_at(if kind is some(:group(group)) { group } else { [] }, inner, name, path[1..])
  }
}

// A row that wasn't sent has no place on the page, so its problems go on its list.
fn on_the_page(name: Str) -> Str { name.cut_text("[]").0 }
