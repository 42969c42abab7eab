// Checks how `to` refuses a type whose default could untick a box.
import formpairs { Edit, Problem, Submission }
import json { Json }

pub type Form = submitted(Submission) | edited(Edit)

fn Form.to<T: Json + Owned>(edit self) -> T? {
  match edit self {
    :submitted(form) => form.to<T>()
    :edited(form) => form.to<T>()
  }
}

fn Form.problems(self) -> [Problem] {
  match self {
    :submitted(form) => form.problems
    :edited(form) => form.problems
  }
}

// Where the type would have unticked a box, if `to` says that it would.
pub fn unticked<T: Json + Owned>(take form: Form) -> Text? {
  typed = form.to<T>() catch error {
    expect error.cause is :missing and "{error}".contains("could untick a box")
    expect "{error}".contains(error.path)
    expect form.problems().is_empty()
    return error.path
  }

  expect typed is not none
  none
}
