// The typed data that a form is decoded to.

import ./formats { Scalar }
import ./names { Step }

pub type Value =
  | not_shown  // The form says nothing about it, so leave what you have.
  | blank      // It was shown, and left empty.
  | bool(Bool)
  | single(Scalar)
  | multiple(List<Scalar>)
  | group(Record)
  | rows(List<Record>)  // These are in the order of their labels, without the untouched ones.

// The form, a group or a row. It has a member for each of the schema's fields, in their order.
// `name` is what the form called it, such as `items[7]`, and is empty for the form itself.
pub data Record { name: Text, members: List<Member> }

// `field` is the name in the schema, such as `city`, and `name` is the form's, as in `home.city`.
pub data Member { field: Text, name: Text, value: Value }

// Returns none only if the schema has no such field here.
pub fn Record.get(self, field: Str) -> read Value? {
  claim (result is none) == @members.all(member => member.field != field)
  claim if result is some(value) {
    any member in @members { member.field == field and identical(member.value, value) }
  }

  (try @members.first_where(member => member.field == field)).value
}

// What the form called the value at a path, whose rows are given by position and not by label.
internal fn Record.name_at(self, path: [Step]) -> Text? {
  first = path.first() else return @name
  member = try @members.first_where(member => first is :field(field) and member.field == field)
  if path.size == 1 { return member.name }

  match (member.value, path[1]) {
    (:group(inner), _) => inner.name_at(path[1..])
    (:rows(rows), :row(position)) => (try rows.get(try position.to_int())).name_at(path[2..])
    else => none
  }
}
