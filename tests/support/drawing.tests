// Draws the schemas, answers and notes that generated tests share.
import random { Rng }
import ./edit_model { row_fields }
import ./model { Control, Kind, Sort, Spec }

// Some names are the start of others, and one has to be escaped. A test's `Level` has each.
table name_of(sort: Sort) -> Str {
  :box     => "box"
  :number  => "qty"
  :words   => `é "\{`
  :numbers => "qtys"
  :choices => "boxes"
}

pub fn pick<T: Copy>(edit rng: Rng, items: [T]) -> T {
  rng.choice(items) else panic("there are some")
}

pub fn draw_fields(edit rng: Rng, levels: Int) -> List<Spec> {
  var fields = List<Spec>()
  for sort in Sort.all {
    if rng.chance(0.5) { continue }
    start = if rng.chance(0.5) { draw_texts(edit rng, sort) } else { [] }
    is_secret = sort is :words and rng.chance(0.5)
    control = Control { sort, is_required: rng.chance(0.1), start, is_secret }
    fields.push(Spec { name: name_of(sort), kind: :control(control) })
  }

  if levels > 0 and rng.chance(0.4) {
    fields.push(Spec { name: "row", kind: :group(draw_fields(edit rng, levels - 1)) })
  }

  if levels > 0 and rng.chance(0.7) {
    inner = draw_fields(edit rng, levels - 1)
    fields.push(Spec { name: "rows", kind: :rows(inner, rng.chance(0.1)) })
  }

  rng.shuffle(edit fields)
  fields
}

// A valid answer.
pub fn draw_texts(edit rng: Rng, sort: Sort) -> List<Text> {
  count = if sort is :numbers | :choices { rng.below(4) } else { rng.below(2) }
  var texts = List<Text>()
  for _ in 0..count {
    ending = if sort is :words { pick(edit rng, ["", "\n", "\r", "\r\n", "\n\r"]) } else { "" }
    texts.push("{rng.below(2)}{ending}")
  }

  texts
}

// `labels` has each label that a note may give a list, with its chance. If `has_keys`, rows have a
// key and a removal box, and most notes show the key, since editing fails otherwise.
pub data NoteStyle { labels: List<(Text, F64)>, has_keys: Bool = false }

pub fn NoteStyle.add_listed(self, edit rng: Rng, name: Str, kind: Kind, edit note: List<Text>) {
  if rng.chance(if kind is :control(_) { 0.5 } else { 0.15 }) { note.push(name) }
  match kind {
    :control(_) => {}
    :group(inner) => for field in inner {
      @add_listed(edit rng, "{name}.{field.name}", field.kind, edit note)
    }
    :rows(inner, _) => for (label, chance) in @labels {
      if not rng.chance(chance) { continue }
      if @has_keys and rng.chance(0.95) { note.push("{name}[{label}].id") }
      fields = if @has_keys { row_fields(inner) } else { copy inner }
      @add_listed(edit rng, "{name}[{label}]", :group(fields), edit note)
    }
  }
}
