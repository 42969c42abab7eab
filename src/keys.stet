// The keys that tell a list's rows apart.

import ./controls { Input, is_filled, scalar_of }
import ./formats { Scalar }
import ./nodes { Item, Node, texts_of }
import ./problems { Reason }
import ./schemas { Field, kind_of }

// The field of each row that holds its key.
internal data KeyField { name: Text, input: Input }

internal fn KeyField.of(fields: [Field], name: Str) -> KeyField {
  some(:control(control)) = kind_of(fields, name) else panic("a schema's key is a control")
  KeyField { name, input: control.input }
}

// Returns none if the key is blank. A browser respells the line breaks even in a hidden input.
internal fn KeyField.read(self, texts: [Text]) -> Scalar? fails Reason {
  claim if succeeds and result is some(key) { has_key(@input, texts, key) }

  :single(format) = @input else panic("a schema's key is a single control")
  if @input.read(texts) is :single(scalar) { format.comparable(scalar) } else { none }
}

// The key that a saved row would come back with.
internal fn KeyField.read_saved(self, row: Node) -> Scalar? fails Reason {
  claim if succeeds and result is some(key) { @is_saved_in(row, key) }

  @read((try row.member(@name)).texts())
}

// The label that a saved row is first shown with.
internal fn label_of(position: Size) -> Text { "{position}" }

// What a row's key says about it. It's `misplaced` if the row can't have that key.
internal type Match = new | saved(position: Size) | unknown | misplaced | unreadable(Reason)

// Finds the saved row for each row of one list, taken in the order of their labels.
//
// `is_labeled` says that the note names a row of this list by its label. Each saved row then has to
// come back under the label that it was shown with, or swapping two keys would change a row whose
// controls weren't shown.
internal type Matcher {
  internal readonly field: KeyField,
  internal readonly is_labeled: Bool,
  internal readonly positions: Map<Scalar, Size>,
  seen: Set<Scalar> = Set(),
}

internal fn Matcher.new(take field: KeyField, saved: [Item], is_labeled: Bool) -> Matcher {
  claim result.is_for(saved) and result.field == old field and result.is_labeled == is_labeled

  var positions = Map<Scalar, Size>()
  for position, row in saved {
    invariant every key, at in positions {
      at < saved.size and field.is_saved_in(saved[at].node, key)
    }

    key = field.read_saved(row.node) catch _ { none }
    positions[key else panic("each saved row has a key")] = position
  }

  Matcher { field, is_labeled, positions }
}

internal fn Matcher.find(edit self, label: Str, texts: [Text]) -> Match {
  claim identical(@positions, old @positions) and @field == old @field
  claim @is_labeled == old @is_labeled
  claim if result is :saved(position) {
    any key, found in @positions { found == position and has_key(@field.input, texts, key) }
  }

  claim if result is :saved(position) and @is_labeled { is_label_of(label, position) }

  found = @field.read(texts) catch reason { return :unreadable(reason) }
  key = found else return :new
  if @seen.has(key) { return :misplaced }
  @seen.add(key)

  position = @positions.get(key) else return :unknown
  if @is_labeled and label != label_of(position) { :misplaced } else { :saved(position) }
}

internal spec fn Matcher.is_for(self, saved: [Item]) -> Bool {
  every key, position in @positions {
    position < saved.size and @field.is_saved_in(saved[position].node, key)
  }
}

spec fn KeyField.is_saved_in(self, row: Node, key: Scalar) -> Bool {
  has_key(@input, texts_of(row.member(@name) else Node.null), key)
}

internal spec fn has_key(input: Input, texts: [Text], key: Scalar) -> Bool {
  :single(format) = input else return false
  any text in texts {
    is_filled(text) and scalar_of(format, text) is some(scalar) and format.comparable(scalar) == key
  }
}

internal spec fn is_label_of(label: Str, position: Int) -> Bool {
  Size.of(position) is some(size) and label == label_of(size)
}
