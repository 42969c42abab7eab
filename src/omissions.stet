// Puts back the values that a type with `omits_defaults` leaves out of its JSON. Otherwise a field
// such as `Bool = true` would be shown unticked, and be saved as false though nobody touched it.

import format { Layout }
import json
import ./readers { Reading }
import ./nodes { Node }
import ./schemas { Field }

// `record` is what the type wrote.
internal fn restore(layout: Layout, fields: [Field], edit record: Node) {
  omits_any = layout.types.any(declared => {
    declared.laid is :record(laid) and laid.members.any(member => member.omits_default)
  })

  if omits_any {
    in_value(layout, readers.of_root(layout), fields, edit record)
  }
}

// allow(may-not-terminate): each call of `in_record` has the fields of a smaller part of the schema.
fn in_value(layout: Layout, readings: [Reading], fields: [Field], edit node: Node) {
  if edit node is :list(rows) {
    for position, edit row in rows {
      inner = readers.of_row(layout, readings, position)
      in_record(layout, inner, fields, edit row.node)
    }
  } else {
    in_record(layout, readings, fields, edit node)
  }
}

fn in_record(layout: Layout, readings: [Reading], fields: [Field], edit record: Node) {
  for field in fields {
    inner = readers.of_picked_member(layout, readings, :node(record), field.name)
    :object(members) = edit record else return
    if edit members.get(field.name) is some(node) {
      in_value(layout, inner, field.kind.fields(), edit node)
    } else if inner is [reading]
        and reading.field(layout) is some(member)
        and omitted_value(member) is some(default) {
      members[field.name] = default
    }
  }
}

// A writer only leaves out a default that's a single value or empty.
fn omitted_value(member: format.Member) -> Node? {
  if not member.omits_default { return none }
  match member.default {
    none => if member.value is :list(_, _) | :set(_) { Node.list([]) } else { none }
    some(:bool(is_true)) => Node.bool(is_true)
    some(:text(text)) => Node.string(json.quote(text))
    some(:duration(_) | :moment(_)) => none  // No control gives one.
    some(number) => Node.number((try json.Number.of(number.printed())).source)
  }
}
