// What's new in an updated record. Versions and blanks both go by this.

import format { Layout }
import ./layouts
import ./nodes { Node, no_node }
import ./readers { Reading }

// A new row, a group that wasn't saved and a newly picked case are `new`, and so are their members.
// A newly picked case may share a saved group or row with the old one. That's `carried`, with all
// that's in it, unless the two cases give it different types.
internal type Age = saved | carried | new

// What was saved where a part of the updated record is, and what would have read that.
internal data Before { node: read Node, readings: List<Reading> }

// `outer` is the age of the member that holds this object, or that holds its list.
internal fn of_object(
  layout: Layout,
  readings: [Reading],
  object: Node,
  before: Before,
  outer: Age,
) -> Age {
  is_as_saved = before.node is :object(_)
    and readers.holder(layout, readings, :node(object))
      == readers.holder(layout, before.readings, :node(before.node))

  if not is_as_saved { :new } else if outer is :saved { :saved } else { :carried }
}

// A member is as old as its object, unless it's in a newly picked case that's flattened into that.
// `readings` are the member's, and `before` and `outer` are the object's.
internal fn of_member(
  layout: Layout,
  readings: [Reading],
  object: Node,
  before: Before,
  outer: Age,
) -> Age {
  if outer is :new { return :new }
  for reading in readings {
    for at in reading.variants {
      if layouts.pick_differently(layout, at, :node(object), :node(before.node)) { return :new }
    }
  }

  outer
}

// A saved member that the saved case lacks is taken to be of the type that reads it now.
internal fn Before.member(self, layout: Layout, field: Str, now: [Reading]) -> Before {
  from self

  readings = readers.of_picked_member(layout, @readings, :node(@node), field)
  Before {
    node: @node.member(field) else no_node,
    readings: if readings.is_empty() { copy now } else { readings },
  }
}

internal fn Before.row(self, layout: Layout, saved_at: Size?) -> Before {
  from self

  position = saved_at else return Before { node: no_node, readings: [] }
  Before {
    node: (@node.items().get(position) else panic("the row was saved there")).node,
    readings: readers.of_row(layout, @readings, position),
  }
}
