// Applies a submitted form to a saved record, by walking the schema and changing only what was
// shown.

import ./assembly { Assembly, Place }
import ./controls { Control, Input }
import ./keys { KeyField, Match, Matcher }
import ./names
import ./nodes { Item, Node }
import ./problems { Problem, Reason }
import ./schemas { Field, Kind, RowRules }

// Each case holds a full name.
pub type BadEdit = no_key(Text) | key_not_shown(Text)

pub BadEdit is Shown {
  fn text(self) -> Text {
    match self {
      :no_key(name) => "the list '{name}' was shown, and can't be edited without a key"
      :key_not_shown(name) => "the key '{name}' wasn't shown, so its row can't be matched"
    }
  }
}

const no_match = Reason.refused("doesn't match a saved row")

// In these methods, `saved` is null for a value that's missing. `is_new` says that it's inside a
// new row, which has every control that was shown. The result is only right if no problem was
// added.
internal data Merge { assembly: Assembly, labeled_lists: Set<Text> }

// Updates the form's own record, a group or a row.
internal fn Merge.record(
  self,
  fields: List<Field>,
  place: Place,
  saved: Node,
  is_new: Bool,
  edit problems: List<Problem>,
  unmatched_key: Str? = none,
) -> Node fails BadEdit {
  var record = if is_new { Node.object(Map()) } else { copy saved }
  for field in fields {
    inner = @assembly.enter(place, :field(field.name))
    if inner.cover is :nothing { continue }

    before = saved.member(field.name) else Node.null
    if @change(field.kind, inner, before, is_new, edit problems) is some(node) {
      record.put(field.name, node)
    }

    if unmatched_key == field.name {
      problems.push(Problem { name: inner.name, reason: no_match })
    }
  }

  record
}

// What replaces a saved value that was shown, or none if it stays as it is, even missing.
fn Merge.change(
  self,
  kind: Kind,
  place: Place,
  saved: Node,
  is_new: Bool,
  edit problems: List<Problem>,
) -> Node? fails BadEdit {
  match kind {
    :control(control) => answer(
      control,
      @assembly.raw.texts(place.name),
      saved,
      is_new,
    ) catch reason {
      problems.push(Problem { name: place.name, reason })
      none
    }
    :group(fields) => {
      record = @record(fields, place, saved, is_new, edit problems)
      if record is :null { none } else { record }
    }
    :rows(fields, rules) => {
      rows = @rows(fields, rules, place, saved.items(), edit problems)
      if rules.is_required and rows.is_empty() {
        problems.push(Problem { name: place.name, reason: :required })
      }

      if rows.is_empty() and saved is :null and not is_new { none } else { Node.list(rows) }
    }
  }
}

// Returns none if the control still has the answer that it was first shown with. A box always has
// an answer of its own, since it may have been shown for a value that's missing.
fn answer(control: Control, texts: [Text], saved: Node, is_new: Bool) -> Node? fails Reason {
  value = control.read(texts)
  if is_new or value is :bool(_) { return Node.of(value) }

  first = control.input.read(saved.texts()) catch _ { return Node.of(value) }
  if control.input.is_same_answer(value, first) { none } else { Node.of(value) }
}

// The rows are visited in the order of their labels, which is also the order of their problems.
fn Merge.rows(
  self,
  fields: List<Field>,
  rules: RowRules,
  list: Place,
  saved: [Item],
  edit problems: List<Problem>,
) -> List<Item> fails BadEdit {
  key = rules.key else panic("each list that was shown has a key")
  var matcher = Matcher.new(KeyField.of(fields, key), saved, @is_labeled(list))

  // A row that's removed leaves a gap until the end, so that the others keep their positions.
  var rows: List<Item?> = saved.map(item => some(item))
  for label in @assembly.raw.labels(list.name) {
    row = @assembly.enter(list, :row(label))
    if not @assembly.is_touched(fields, row) { continue }

    key_place = @assembly.enter(row, :field(key))
    if key_place.cover is :nothing { fail :key_not_shown(key_place.name) }

    found = matcher.find(label, @assembly.raw.texts(key_place.name))
    if @is_removed(rules, row) {
      match found {
        :saved(position) => rows[position] = none
        :new | :unknown => {}  // It was never saved, or it has already gone.
        :misplaced => problems.push(Problem { name: key_place.name, reason: no_match })
        :unreadable(reason) => problems.push(Problem { name: key_place.name, reason })
      }
    } else if found is :saved(position) {
      rows[position] = @row(fields, rules, row, saved[position].node, found, label, edit problems)
    } else {
      rows.push(@row(fields, rules, row, :null, found, label, edit problems))
    }
  }

  var kept = List<Item>()
  for row in take rows {
    if take row is some(item) { kept.push(item) }
  }

  kept
}

// Whether the note names any row of a list by its label.
fn Merge.is_labeled(self, list: Place) -> Bool {
  steps = names.parse(list.name) else panic("a place has a name")
  @assembly.note.spellings(steps).any(name => @labeled_lists.has(name))
}

// A box that was also sent a mistake removes nothing, and is reported with the rest of its row.
fn Merge.is_removed(self, rules: RowRules, row: Place) -> Bool {
  box = rules.removal_box else return false
  texts = @assembly.raw.texts(names.of_field(row.name, box))
  (Input.checkbox.read(texts) is :bool(true)) catch _ { false }
}

// A row whose key has a problem is checked as a new one, so that its other problems are reported.
fn Merge.row(
  self,
  fields: List<Field>,
  rules: RowRules,
  place: Place,
  saved: Node,
  found: Match,
  label: Str,
  edit problems: List<Problem>,
) -> Item fails BadEdit {
  unmatched_key = if found is :unknown | :misplaced { rules.key } else { none }
  var node = @record(fields, place, saved, found is not :saved(_), edit problems, unmatched_key)
  if rules.removal_box is some(box) { node.remove(box) }
  Item { node, label }
}
