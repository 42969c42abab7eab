// Puts back the values that a type with `omits_defaults` leaves out of its JSON. Otherwise a field
// such as `Bool = true` would be shown unticked, and be saved as false though nobody touched it.

import format { Layout }
import ./cases { Reading }
import ./nodes { Node }
import ./schemas { Field }

// `record` is what the type wrote.
internal fn restore(layout: Layout, fields: [Field], edit record: Node) {
  omits_any = layout.types.any(declared => {
    declared.laid is :record(laid) and laid.members.any(member => member.omits_default)
  })

  if omits_any {
    in_value(layout, [Reading { type: layout.root }], fields, edit record)
  }
}

// allow(may-not-terminate): each call of `in_record` has the fields of a smaller part of the schema.
fn in_value(layout: Layout, readings: [Reading], fields: [Field], edit node: Node) {
  if edit node is :list(rows) {
    for position, edit row in rows {
      inner = readings.flat_map(reading => reading.of_row(layout, position))
      in_record(layout, inner, fields, edit row.node)
    }
  } else {
    in_record(layout, readings, fields, edit node)
  }
}

fn in_record(layout: Layout, readings: [Reading], fields: [Field], edit record: Node) {
  for field in fields {
    inner = cases.of_picked_member(layout, readings, :node(record), field.name)
    :object(members) = edit record else return
    if edit members.get(field.name) is some(node) {
      in_value(layout, inner, field.kind.fields(), edit node)
    } else if inner is [Reading { omitted: some(default), .. }] {
      members[field.name] = default
    }
  }
}
