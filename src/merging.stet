// Applies a submitted form to a saved record, by walking the schema and changing only what was
// shown.

part lemmas/merging

import ./assembly { Assembly, Place }
import ./controls { Control, Input }
import ./edit_promises {
  is_kept, is_removed, is_ticked_to_remove, keeps_field, keeps_record, keeps_rows, may_become,
  stands_for,
}
import ./formats { is_blank }
import ./forms { Form }
import ./keys { KeyField, Matcher }
import ./names { Step, is_path, spelled }
import ./nodes { Item, Node, texts_of }
import ./problems { Problem, Reason }
import ./promises { points_to_my_form }
import ./schemas { Field, Kind, RowRules }

// Each case holds a full name.
pub type BadEdit = no_key(Text) | key_not_shown(Text)

pub BadEdit is Shown {
  fn text(self) -> Text {
    match self {
      :no_key(name) => "the list '{name}' was shown, and can't be edited without a key"
      :key_not_shown(name) => "the key '{name}' wasn't shown, so its row can't be matched"
    }
  }
}

const no_match = Reason.refused("doesn't match a saved row")

// Whether something is in a saved row or a new one, which gets every control that was shown. A row
// whose key doesn't match is checked as a new one, so that its other problems are reported too. So
// is an `unkeyed` one, whose key is blank on a page that can't add a row.
internal type Origin = saved | new | unmatched | unkeyed

// In these methods, `saved` is null for a value that's missing. A result is only right if no
// problem was added.
internal data Merge { assembly: Assembly, labeled_lists: Set<Text> }

// Updates a row by its list's rules, or else the form's own record or a group, which have none.
internal fn Merge.record(
  self,
  fields: List<Field>,
  rules: RowRules,
  place: Place,
  saved: Node,
  origin: Origin,
  edit problems: List<Problem>,
) -> Node fails BadEdit {
  proved require @is_at(place, :group(fields))
  claim if @are_on_form(old problems) { @are_on_form(problems) }
  claim if succeeds and origin is :saved {
    keeps_record(@assembly.form, fields, place.path, saved, result)
  }

  var record = if origin is :saved { copy saved } else { Node.object(Map()) }
  for at, field in fields {
    invariant if origin is :saved {
      keeps_record(@assembly.form, fields[..at], place.path, saved, record)
    }

    proof forms.leads_to_field(@assembly.form, place.path, fields, field)
    inner = @assembly.enter(place, :field(field.name))
    if inner.cover is :nothing { continue }

    changed =
      @change(field.kind, inner, saved.member(field.name) else Node.null, origin, edit problems)
    if changed is some(node) and rules.removal_box != field.name { record.put(field.name, node) }
    if origin is :unmatched and rules.key == field.name { @report(inner, no_match, edit problems) }
    if origin is :unkeyed and rules.key == field.name { @report(inner, :required, edit problems) }
  }

  record
}

// What replaces a saved value that was shown, or none if it stays as it is, even missing.
fn Merge.change(
  self,
  kind: Kind,
  place: Place,
  saved: Node,
  origin: Origin,
  edit problems: List<Problem>,
) -> Node? fails BadEdit {
  proved require @is_at(place, kind) and @is_on_form(place)
  claim if @are_on_form(old problems) { @are_on_form(problems) }
  claim if succeeds and origin is :saved and result is some(node) {
    may_become(@assembly.form, kind, place.path, saved, node)
  }

  proof assembly.finds_what_was_sent(@assembly, place, kind)
  match kind {
    :control(control) => {
      texts = @assembly.raw.texts(place.name)
      answer(control, texts, saved, origin) catch reason {
        @report(place, reason, edit problems)
        none
      }
    }
    :group(fields) => {
      record = @record(fields, RowRules {}, place, saved, origin, edit problems)
      if record is :null { none } else { record }
    }
    :rows(fields, rules) => {
      rows = @rows(fields, rules, place, saved.items(), edit problems)
      if rules.is_required and rows.is_empty() { @report(place, :required, edit problems) }
      if rows.is_empty() and saved is :null and origin is :saved { none } else { Node.list(rows) }
    }
  }
}

// Returns none if the control still has the answer that it was first shown with. A box always has
// an answer of its own, since it may have been shown for a value that's missing.
fn answer(control: Control, texts: [Text], saved: Node, origin: Origin) -> Node? fails Reason {
  claim if succeeds and origin is :saved and result is some(node) {
    if control.input is :checkbox {
      node is :bool(is_ticked) and is_ticked == control.input.is_answered(texts)
    } else if control.is_secret {
      control.input.is_answered(texts)
    } else {
      not control.input.gives_same_answer(texts, texts_of(saved))
    }
  }

  // A secret is first shown blank. If it's left so, the saved one is the answer that's required.
  if control.is_secret and origin is :saved and texts.all(is_blank) {
    _ = control.read(saved.texts())
    return none
  }

  value = control.read(texts)
  if origin is not :saved or value is :bool(_) or control.is_secret { return Node.of(value) }

  first = control.input.read(saved.texts()) catch _ { return Node.of(value) }
  if control.input.is_same_answer(value, first) { none } else { Node.of(value) }
}

// The rows are visited in the order of their labels, which is also the order of their problems.
fn Merge.rows(
  self,
  fields: List<Field>,
  rules: RowRules,
  list: Place,
  saved: [Item],
  edit problems: List<Problem>,
) -> List<Item> fails BadEdit {
  proved require @is_at(list, :rows(fields, rules)) and @is_on_form(list)
  claim if @are_on_form(old problems) { @are_on_form(problems) }
  claim if succeeds {
    keeps_rows(@assembly.form, fields, rules, list.path, saved, result)
  }

  key = KeyField.of(fields, rules.key else panic("each list that was shown has a key"))
  var matcher = Matcher.new(key, saved, @is_labeled(list))

  // A row that's removed leaves a gap until the end, so that the others keep their positions.
  var rows: List<Item?> = saved.map(item => some(item))
  for label in @assembly.raw.labels(list.name) {
    invariant @has_matcher(fields, rules, list.path, saved, matcher)
    invariant @keeps_in_place(fields, rules, list.path, saved, rows)

    proof leads_to_row(self, fields, rules, list, label)
    row = @assembly.enter(list, :row(label))
    if not @assembly.is_touched(fields, row) { continue }

    key_place = @assembly.enter(row, :field(key.name))
    if key_place.cover is :nothing { fail :key_not_shown(key_place.name) }

    proof leads_to_control(self, fields, row, key.name)
    proof if fields.first_where(field => field.name == key.name) is some(field) {
      assembly.finds_what_was_sent(@assembly, key_place, field.kind)
    }

    found = matcher.find(label, @assembly.raw.texts(key_place.name))
    prove if found is :saved(position) {
      position < saved.size
        and stands_for(@assembly.form, fields, rules, list.path, label, position, saved[position])
    }

    spec before = rows
    if @is_removed(fields, rules, row) {
      match found {
        :saved(position) => {
          rows[position] = none
          proof replaces_one_row(self, fields, rules, list.path, saved, before, rows, position)
        }
        :new | :unknown => {}  // It was never saved, or it has already gone.
        :misplaced => @report(key_place, no_match, edit problems)
        :unreadable(reason) => @report(key_place, reason, edit problems)
      }
    } else if found is :saved(position) {
      node = @record(fields, rules, row, saved[position].node, :saved, edit problems)
      item = Item { node, label, saved_at: position }
      proof keeps_a_sent_row(
        @assembly.form,
        fields,
        rules,
        list.path,
        row.path,
        position,
        saved[position],
        item,
        label,
      )
      rows[position] = item
      proof replaces_one_row(self, fields, rules, list.path, saved, before, rows, position)
    } else {
      origin: Origin = match found {
        :unknown | :misplaced => :unmatched
        :new if not @shows_all_required(fields, row) => :unkeyed
        else => :new
      }

      rows.push(Item { node: @record(fields, rules, row, :null, origin, edit problems), label })
    }
  }

  spec with_gaps = rows
  kept = without_gaps(rows)
  proof closes_the_gaps(self, fields, rules, list.path, saved, with_gaps, kept)
  kept
}

// Whether the page showed each required control and list of a row or a group, and of its groups.
fn Merge.shows_all_required(self, fields: List<Field>, outer: Place) -> Bool {
  proved require @assembly.is_at(outer, :group(fields))

  for field in fields {
    proof forms.leads_to_field(@assembly.form, outer.path, fields, field)
    place = @assembly.enter(outer, :field(field.name))
    is_lacking = match field.kind {
      :control(control) => control.is_required and place.cover is :nothing
      :rows(_, rules) => rules.is_required and place.cover is :nothing
      :group(inner) => not @shows_all_required(inner, place)
    }

    if is_lacking { return false }
  }

  true
}

fn without_gaps(take rows: List<Item?>) -> List<Item> {
  claim has_each_row(result, old rows)

  var kept = List<Item>()
  for row in take rows {
    if take row is some(item) { kept.push(item) }
  }

  kept
}

// Whether the note names any row of a list by its label.
fn Merge.is_labeled(self, list: Place) -> Bool {
  proved require @is_on_form(list) and @assembly.note.shown.are_labeled_lists(@labeled_lists)
  claim if @assembly.note.shown.names_a_row_of(list.path) { result }

  proof names.parses_back(list.name, list.path)
  steps = names.parse(list.name) else panic("a place has a name")
  @assembly.note.names_a_row_of(steps, @labeled_lists)
}

// A box that was also sent a mistake removes nothing, and is reported with the rest of its row.
fn Merge.is_removed(self, fields: List<Field>, rules: RowRules, row: Place) -> Bool {
  proved require @is_at(row, :group(fields)) and rules.suit(fields)
  claim if result { is_ticked_to_remove(@assembly.form, rules, row.path) }

  box = rules.removal_box else return false
  place = @assembly.enter(row, :field(box))
  if place.cover is :nothing { return false }

  texts = @assembly.raw.texts(place.name)
  (Input.checkbox.read(texts) is :bool(true)) catch _ { false }
}

fn Merge.report(self, place: Place, take reason: Reason, edit problems: List<Problem>) {
  proved require @is_on_form(place)
  claim if @are_on_form(old problems) { @are_on_form(problems) }

  proof names.parses_back(place.name, place.path)
  problems.push(Problem { name: place.name, reason })
}
