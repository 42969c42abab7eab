// Finds the leftovers of a choice: the shown fields that the picked case of a caller's type lacks
// and another case has, such as a card's number when cash was picked.

import format { Layout }
import ./readers { Reading }
import ./controls
import ./layouts
import ./raw { Raw }
import ./records { Member, Record }
import ./schemas { Field, Kind }

internal data Leftovers {
  // What the form called each of them.
  names: Set<Text> = Set(),

  // The first control or list among them that can't be skipped without losing an answer.
  first_filled: Text? = none,

  // A field inside one of them that no case has. The JSON reader won't get to see it.
  unknown: Text? = none,
}

internal fn Leftovers.find(layout: Layout, fields: [Field], record: Record, raw: Raw) -> Leftovers {
  var found = Leftovers {}
  if layouts.has_tag(layout) {
    Search { layout, raw }.in_record(readers.of_root(layout), fields, record, edit found)
  }

  found
}

data Search { layout: read Layout, raw: read Raw }

fn Search.in_record(
  self,
  readings: [Reading],
  fields: [Field],
  record: Record,
  edit found: Leftovers,
) {
  for at, member in record.members {
    if member.value is :not_shown { continue }
    field = fields.get(at) else panic("a record has a member for each field")
    has_parts = field.kind is not :control(_)
    inner = readers.of_member(@layout, readings, :record(record), member.field, has_parts)
    if inner.size > 0 {
      @in_member(inner, field.kind, member, edit found)
    } else if is_left_over(readings) and found.unknown is none {
      found.unknown = member.name
    }
  }
}

fn Search.in_member(self, readings: [Reading], kind: Kind, member: Member, edit found: Leftovers) {
  if is_left_over(readings) {
    found.names.add(member.name)
    if found.first_filled is none and @is_filled(kind, member) { found.first_filled = member.name }
  }

  match member.value {
    :group(record) => @in_record(readings, kind.fields(), record, edit found)
    :rows(rows) => for position, row in rows {
      inner = readers.of_row(@layout, readings, position)
      @in_record(inner, kind.fields(), row, edit found)
    }
    :not_shown | :blank | :bool(_) | :single(_) | :multiple(_) => {}
  }
}

internal fn is_left_over(readings: [Reading]) -> Bool {
  readings.size > 0 and not readings.any(reading => reading.is_picked)
}

fn Search.is_filled(self, kind: Kind, member: Member) -> Bool {
  match kind {
    :control(control) =>
      not controls.is_empty(member.value) and control.is_touched(@raw.texts(member.name))
    :rows(_, _) => member.value is not :rows([])
    :group(_) => false  // What's inside it is judged in its turn.
  }
}
