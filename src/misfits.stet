// Tells whether a caller's type refused a value because it can't hold any of that field's, as an
// Int can't a text. Where a layout doesn't say, as for a reader that's written by hand, it may.

import format { Layout, Written }
import ./controls { Control }
import ./layouts { laid_at }
import ./names { Step }
import ./nodes { Node, no_node }
import ./readers { Reading }
import ./schemas { Field, Kind, kind_of }

// Whether the type would refuse every answer to what has this name in the form. Returns none for a
// saved member that's outside the schema. In an edit, `nodes` has what each step is taken from.
internal fn refuses_all(layout: Layout, fields: [Field], name: Str, nodes: [read Node]) -> Bool? {
  path: List<Step> = if name.is_empty() { [] } else { try names.parse(name) }

  var kind = Kind.group(fields), types: List<Written> = [layout.root]
  for depth, step in path {
    :field(word) = step else continue
    kind = try kind_of(kind.fields(), word)
    object = nodes.get(depth) else no_node
    members = types.flat_map(type => readers.of_all_members(layout, Reading { type }, object))
    types = members.filter(member => member.reads(layout, word)).map(member => member.type)
  }

  // A variant's tag has no type, and its cases may each have one.
  types.size > 0 and not may_hold_any(layout, types, kind)
}

fn may_hold_any(layout: Layout, types: [Written], kind: Kind) -> Bool {
  types.any(written => may_hold(layout, written, kind))
}

// allow(may-not-terminate): a type only contains itself in a list, whose items have a smaller kind.
fn may_hold(layout: Layout, written: Written, kind: Kind) -> Bool {
  sort = sort_of(kind)
  match written {
    :bool => sort is :tick
    :int | :uint | :within(_, _) => sort is :whole
    :float | :f32 => sort is :whole | :fraction
    :decimal(_) => sort is :whole | :fraction | :words
    :char | :moment | :bytes | :byte_array(_) => sort is :words
    :text | :ascii => sort is :words | :date_or_time
    :map(_, _, _, :object) => sort is :record
    :list(_, _) | :array(_, _, _) | :set(_) | :tuple(_) =>
      item_of(kind) is some(item) and may_hold_any(layout, written.parts(), item)
    :optional(inner) | :boxed(inner) | :frozen(inner) => may_hold(layout, inner, kind)
    :named(at) => match laid_at(layout, at) {
      :record(_) => sort is :record
      :variant(variant) if variant.is_untagged => variant.cases.any(case => {
        case.values.size != 1 or may_hold_any(layout, case.values, kind)
      })
      :variant(variant) if variant.tag is not none => sort is :record
      :variant(variant) => variant.cases.any(case => {
        if case.values.is_empty() { sort is :words } else { sort is :record }
      })
      :wrapper(inner, _, _) | :stand_in(inner, _) => may_hold(layout, inner, kind)
      :text(is_number) =>
        sort is :words | :date_or_time or (is_number and sort is :whole | :fraction)
      else => true
    }
    else => true
  }
}

// What a field's values are, as far as a type can tell from their JSON.
type Sort = tick | whole | fraction | words | date_or_time | list | record

fn sort_of(kind: Kind) -> Sort {
  match kind {
    :control(control) => match control.input {
      :checkbox => :tick
      :single(:integer | :decimal(0)) => :whole
      :single(:decimal(_)) => :fraction
      :single(:text | :choice(_)) => :words
      :single(:date | :time) => :date_or_time
      :multiple(_) => :list
    }
    :group(_) => :record
    :rows(_, _) => :list
  }
}

fn item_of(kind: Kind) -> Kind? {
  match kind {
    :control(Control { input: :multiple(format), .. }) =>
      Kind.control(Control { input: :single(format) })
    :rows(fields, _) => Kind.group(fields)
    else => none
  }
}
