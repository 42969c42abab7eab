// The keys that tell a list's rows apart.

import ./controls { Input }
import ./formats { Scalar }
import ./nodes { Item, Node }
import ./problems { Reason }
import ./schemas { Field, kind_of }

// The field of each row that holds its key.
internal data KeyField { name: Text, input: Input }

internal fn KeyField.of(fields: [Field], name: Str) -> KeyField {
  some(:control(control)) = kind_of(fields, name) else panic("a schema's key is a control")
  KeyField { name, input: control.input }
}

// Returns none if the key is blank. A browser respells the line breaks even in a hidden input.
internal fn KeyField.read(self, texts: [Text]) -> Scalar? fails Reason {
  :single(format) = @input else panic("a schema's key is a single control")
  if @input.read(texts) is :single(scalar) { format.comparable(scalar) } else { none }
}

// The key that a saved row would come back with.
internal fn KeyField.read_saved(self, row: Node) -> Scalar? fails Reason {
  @read((try row.member(@name)).texts())
}

// What a row's key says about it. It's `misplaced` if the row can't have that key.
internal type Match = new | saved(position: Size) | unknown | misplaced | unreadable(Reason)

// Finds the saved row for each row of one list, taken in the order of their labels.
internal type Matcher { field: KeyField, positions: Map<Scalar, Size>, seen: Set<Scalar> = Set() }

internal fn Matcher.new(take field: KeyField, saved: [Item]) -> Matcher {
  var positions = Map<Scalar, Size>()
  for position, row in saved {
    key = field.read_saved(row.node) catch _ { none }
    positions[key else panic("each saved row has a key")] = position
  }

  Matcher { field, positions }
}

internal fn Matcher.find(edit self, texts: [Text]) -> Match {
  found = @field.read(texts) catch reason { return :unreadable(reason) }
  key = found else return :new
  if @seen.has(key) { return :misplaced }
  @seen.add(key)

  :saved(@positions.get(key) else return :unknown)
}
