// What can be wrong with a submitted form.

import ./formats { Format }

// `name` is spelled as the form spelled it, so it has the labels of the rows that were submitted.
pub data Problem { name: Text, reason: Reason }

pub type Reason =
  | required
  | conflicting  // A control that holds one value was sent different ones.
  | malformed(Format)
  | not_a_tick

// Finishes a sentence that begins with the control's label. It has nothing that was submitted.
pub fn Reason.message(self) -> Text {
  match self {
    :required => "is required"
    :conflicting => "was sent with different values"
    :malformed(format) => "must be {format.description()}"
    :not_a_tick => "must be ticked or left unticked"
  }
}

pub Problem is Shown {
  fn text(self) -> Text { "{@name} {@reason.message()}" }
}
