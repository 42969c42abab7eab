// The note of which controls a page showed.

import ./names { Step }
import ./schemas { Schema }

// A name in `only` stands for all that's inside it, so `home` covers `home.city`.
pub type Controls = all | only(List<Text>)

// The caller used a name that the schema doesn't have.
pub data UnknownName { name: Text }

pub UnknownName is Shown {
  fn text(self) -> Text { "nothing in the form is named '{@name}'" }
}

// `listed` has the note's names, and `ancestors` has those of what they're inside.
internal type Note { is_all: Bool, listed: Set<Text> = Set(), ancestors: Set<Text> = Set() }

// How much of the form, or of something in it, was shown. `part` has its name in the note.
internal type Cover = whole | part(Text) | nothing

// A misspelled name fails, since the control that was meant would be ignored without a word.
internal fn Note.new(schema: Schema, shown: Controls) -> Note fails UnknownName {
  :only(listed) = shown else return Note { is_all: true }

  var note = Note { is_all: false }
  for name in listed {
    steps = names.parse(name) else fail UnknownName { name }
    if schema.target(steps) is none { fail UnknownName { name } }

    var ancestor = ""
    for step in steps {
      note.ancestors.add(ancestor)
      ancestor = names.of_step(ancestor, step)
    }

    note.listed.add(name)
  }

  note
}

internal fn Note.of_form(self) -> Cover {
  if @is_all { :whole } else { :part("") }
}

// How much was shown of what's one step further in.
internal fn Note.enter(self, outer: Cover, step: Step) -> Cover {
  :part(parent) = outer else return outer
  name = names.of_step(parent, step)
  if @listed.has(name) { :whole } else if @ancestors.has(name) { :part(name) } else { :nothing }
}

internal fn Note.shows(self, steps: [Step]) -> Bool {
  var cover = @of_form()
  for step in steps { cover = @enter(cover, step) }
  cover is :whole
}
