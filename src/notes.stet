// The note of which controls a page showed.

import ./names { Step }
import ./schemas { Schema }

// A name in `only` stands for all that's inside it, so `home` covers `home.city`, and `items[7]`
// covers that row. `items[].qty` is a control in every row, including those that a script adds.
pub type Controls = all | only(List<Text>)

// The caller used a name that the schema or the record doesn't have.
pub data UnknownName { name: Text }

pub UnknownName is Shown {
  fn text(self) -> Text { "nothing in the form is named '{@name}'" }
}

// `listed` has the note's names, and `ancestors` has those of what they're inside.
internal type Note { is_all: Bool, listed: Set<Text> = Set(), ancestors: Set<Text> = Set() }

// How much of the form, or of something in it, was shown. `part` has each name by which the note
// knows it, such as `items[7]` and `items[]`, and is `nothing` if there are none.
internal type Cover = whole | part(List<Text>) | nothing

// A misspelled name fails, since the control that was meant would be ignored without a word.
internal fn Note.new(schema: Schema, shown: Controls) -> Note fails UnknownName {
  :only(listed) = shown else return Note { is_all: true }

  var note = Note { is_all: false }
  for name in listed {
    steps = names.parse(name) else fail UnknownName { name }
    if schema.target(steps) is none { fail UnknownName { name } }

    var ancestor = ""
    for step in steps {
      note.ancestors.add(ancestor)
      ancestor = names.of_step(ancestor, step)
    }

    note.listed.add(name)
  }

  note
}

internal fn Note.of_form(self) -> Cover {
  if @is_all { :whole } else { :part([""]) }
}

// How much was shown of what's one step further in.
internal fn Note.enter(self, outer: Cover, step: Step) -> Cover {
  :part(parents) = outer else return outer

  var spellings = parents.map(parent => names.of_step(parent, step))
  if step is :row(_) { spellings += parents.map(parent => names.of_row(parent, "")) }
  if spellings.any(name => @listed.has(name)) { return :whole }

  spellings.retain(name => @ancestors.has(name))
  if spellings.is_empty() { :nothing } else { :part(spellings) }
}

internal fn Note.shows(self, steps: [Step]) -> Bool {
  var cover = @of_form()
  for step in steps { cover = @enter(cover, step) }
  cover is :whole
}
