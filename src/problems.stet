// What can be wrong with a submitted form.

import ./formats { Format }

// `name` is spelled as the form spelled it, so it has the labels of the rows that were submitted.
// It's empty for a problem with the whole form.
pub data Problem { name: Text, reason: Reason }

pub type Reason =
  | required
  | conflicting        // A control that holds one value was sent different ones.
  | malformed(Format)  // The format is never a choice.
  | not_a_choice
  | not_a_tick
  | refused(Text)  // The caller's own type or rule refused it, with this message.

// Why a text doesn't have this format. It leaves out a choice's options, since a small form with a
// wrong choice in each row would fill the memory with copies of them.
internal fn Reason.for_format(format: Format) -> Reason {
  if format is :choice(_) { :not_a_choice } else { :malformed(format) }
}

// Finishes a sentence that begins with the control's label.
pub fn Reason.message(self) -> Text {
  match self {
    :required => "is required"
    :conflicting => "was sent with different values"
    :malformed(format) => "must be {format.description()}"
    :not_a_choice => "must be one of the choices"
    :not_a_tick => "must be ticked or left unticked"
    :refused(message) => message
  }
}

pub Problem is Shown {
  fn text(self) -> Text {
    "{if @name.is_empty() { "the form" } else { @name }} {@reason.message()}"
  }
}

// The messages of a form's problems, by name. A page asks for each control's, so a search of the
// problems would take quadratic time. The form holds their list itself, as a field that callers
// read.
internal type MessageIndex { by_name: Map<Text, List<Text>> }

internal fn MessageIndex.new() -> MessageIndex {
  claim result.is_of([])

  MessageIndex { by_name: Map() }
}

// Adds a problem to the list that this is the index of.
internal fn MessageIndex.add(edit self, edit problems: List<Problem>, take problem: Problem) {
  claim problems == old problems + [old problem]
  claim if (old self).is_of(old problems) { @is_of(problems) }

  @by_name.get_or_insert(problem.name, []).push(problem.reason.message())
  problems.push(problem)
}

internal fn MessageIndex.get(self, name: Str) -> [Text] { @by_name.get(name) else [] }

// Each problem's message is under its name, in order.
internal spec fn MessageIndex.is_of(self, problems: [Problem]) -> Bool {
  every name: Text { (@by_name.get(name) else []) == messages_in(problems, name) }
}

internal spec fn messages_in(problems: [Problem], name: Str) -> [Text] {
  problems.filter(problem => problem.name == name).map(problem => problem.reason.message())
}
