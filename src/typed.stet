// Reads a record's JSON as a type of the caller's, and tells the form's mistakes from the type's.

import format
import json { Json }
import ./as_json { Document }
import ./defaults
import ./fitting
import ./misfits
import ./parts { Draft }
import ./problems { Problem, Reason }

internal type Outcome<T> = accepted(T) | refused(Problem)

// Only the outermost type says whether its JSON has versions, and this one doesn't. So all that's
// in it is read as today's version, and nothing is upgraded.
internal type Today<T> = distinct T

pub Today<T: Json + Owned> is Json

// The steps of `to` that a submission and an edit share. A mistake in the type comes first, since
// no form could mend it. Then comes a value that the type refuses, and last one that must be left
// blank.
internal fn read<T: Json + Owned>(draft: Draft) -> Outcome<T> fails json.Error {
  layout = format.layout<T, json.Format>
  if defaults.find_unticked(layout, draft) is some(name) { fail could_untick(name) }

  (document, leftovers) = fitting.fit(layout, draft)
  if leftovers.unknown is some(name) {
    fail type_error(name, :invalid, "was shown, and no case of the type has it")
  }

  value = json.decode_strict<T>(document.text, accepts_non_finite: false) catch strict {
    // A lenient reading skips the names that T lacks, so whatever it refuses is a value.
    _ = json.decode<T>(document.text, accepts_non_finite: false) catch refusal {
      problem = problem_of(refusal, document) else fail refusal
      nodes = document.nodes_to(refusal.offset else panic("a problem has an offset"))
      is_misfit = misfits.refuses_all(layout, draft.form.fields(), problem.name, nodes)
      if is_misfit is none and refusal.has_wrong_form() { fail refusal }
      if is_misfit == true {
        fail type_error(problem.name, :invalid, "has a type that can't hold what its field gives")
      }

      return :refused(problem)
    }

    fail strict
  }

  name = leftovers.first_filled else return :accepted(value)
  :refused(Problem { name, reason: :refused("must be left blank for this choice") })
}

fn could_untick(name: Str) -> json.Error {
  type_error(
    name,
    :missing,
    "wasn't shown, and its default could untick a box, so make it an optional with no default",
  )
}

fn type_error(name: Str, cause: json.Cause, take reason: LogLine) -> json.Error {
  // The name has only the schema's words and digits, so a log may show it.
  json.Error { path: name, reason, cause }.with_logged_path("{name}")
}

// Returns none if the error isn't about a value that the form gave.
fn problem_of(error: json.Error, document: Document) -> Problem? {
  // A record's names are never repeated, so a duplicate is a value that's twice in a Set.
  if error.cause is not (:invalid | :duplicate_name) { return none }
  offset = try error.offset
  rest =
    document.text.bytes.slice(offset, document.text.size) else panic("the error is in this text")
  reason: Reason = if rest.starts_with("null") {
    :required
  } else {
    :refused("{error.reason_as_sentence()}")
  }

  Problem { name: refused_name(error, document.name_at(offset)), reason }
}

// A reader gives up on a list that's too long at one of its extra rows. The error's path is then
// the list's, or if the list's size is fixed, the error is one of form.
fn refused_name(error: json.Error, stopped_at: Str) -> Text {
  is_about_list =
    stopped_at.ends_with("]") and (not error.path.ends_with("]") or error.has_wrong_form())
  if is_about_list { stopped_at.cut_last('[').0 } else { stopped_at }
}
