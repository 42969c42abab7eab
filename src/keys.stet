// The keys that tell a list's rows apart.

import ./controls { Input }
import ./formats { Scalar }
import ./nodes { Node }
import ./problems { Reason }
import ./schemas { Field, kind_of }

// The field of each row that holds its key.
internal data KeyField { name: Text, input: Input }

internal fn KeyField.of(fields: [Field], name: Str) -> KeyField {
  some(:control(control)) = kind_of(fields, name) else panic("a schema's key is a control")
  KeyField { name, input: control.input }
}

// Returns none if the key is blank. A browser respells the line breaks even in a hidden input.
internal fn KeyField.read(self, texts: [Text]) -> Scalar? fails Reason {
  :single(format) = @input else panic("a schema's key is a single control")
  if @input.read(texts) is :single(scalar) { format.comparable(scalar) } else { none }
}

// The key that a saved row would come back with.
internal fn KeyField.read_saved(self, row: Node) -> Scalar? fails Reason {
  @read((try row.member(@name)).texts())
}
