// The typed data that a form is decoded to.

import ./formats { Scalar }

pub type Value =
  | not_shown  // The form says nothing about it, so leave what you have.
  | blank      // It was shown, and left empty.
  | bool(Bool)
  | single(Scalar)
  | multiple(List<Scalar>)
  | group(Record)
  | rows(List<Record>)  // These are in the order of their labels, without the untouched ones.

// The form, a group or a row. It has a member for each of the schema's fields, in their order.
// `name` is what the form called it, such as `items[7]`, and is empty for the form itself.
pub data Record { name: Text, members: List<Member> }

// `field` is the name in the schema, such as `city`, and `name` is the form's, as in `home.city`.
pub data Member { field: Text, name: Text, value: Value }

// Returns none only if the schema has no such field here.
pub fn Record.get(self, field: Str) -> read Value? {
  (try @members.first_where(member => member.field == field)).value
}
