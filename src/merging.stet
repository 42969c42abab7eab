// Applies a submitted form to a saved record, by walking the schema and changing only what was
// shown.

part lemmas/merging

import ./assembly { Assembly, Place }
import ./controls { Control, Input }
import ./edit_promises {
  is_kept, is_removed, is_ticked_to_remove, keeps_field, keeps_record, keeps_rows, may_become,
  stands_for,
}
import ./formats { is_blank }
import ./forms { Form }
import ./keys { KeyField, Match, Matcher, has_key, is_label_of }
import ./names { Step, is_path, spelled }
import ./nodes { Item, Node, texts_of }
import ./problems { Problem, Reason }
import ./promises { points_to_my_form }
import ./schemas { Field, Kind, RowRules }

// Each case holds a full name.
pub type BadEdit = no_key(Text) | key_not_shown(Text)

pub BadEdit is Shown {
  fn text(self) -> Text {
    match self {
      :no_key(name) => "the list '{name}' was shown, and can't be edited without a key"
      :key_not_shown(name) => "the key '{name}' wasn't shown, so its row can't be matched"
    }
  }
}

// Whether something is in a saved row or a new one, which gets every control that was shown.
type Origin = saved | new

// What a submitted row does to its list. A saved row that's replaced by none is removed.
type Effect = nothing | replaces(position: Size, Item?) | adds(Item)

// In these methods, `saved` is null for a value that's missing. A result is only right if no
// problem was added.
internal data Merge { assembly: Assembly, labeled_lists: Set<Text> }

// Updates a saved row by its list's rules, or else the form's own record or a group, which have
// none.
internal fn Merge.record(
  self,
  fields: List<Field>,
  rules: RowRules,
  place: Place,
  saved: Node,
  edit problems: List<Problem>,
) -> Node fails BadEdit {
  proved require @is_at(place, :group(fields))
  claim if @are_on_form(old problems) { @are_on_form(problems) }
  claim if succeeds {
    keeps_record(@assembly.form, fields, place.path, saved, result)
  }

  var record = copy saved
  for at, field in fields {
    invariant keeps_record(@assembly.form, fields[..at], place.path, saved, record)

    proof forms.leads_to_field(@assembly.form, place.path, fields, field)
    inner = @assembly.enter(place, :field(field.name))
    if inner.cover is :nothing { continue }

    changed =
      @change(field.kind, inner, saved.member(field.name) else Node.null, :saved, edit problems)
    if changed is some(node) and rules.removal_box != field.name { record.put(field.name, node) }
  }

  record
}

// Makes a new row, or a group in one. A row whose key has a problem is checked as a new one too, so
// that all of its problems are reported, in the schema's order.
fn Merge.new_record(
  self,
  fields: List<Field>,
  rules: RowRules,
  place: Place,
  key_problem: Reason?,
  edit problems: List<Problem>,
) -> Node fails BadEdit {
  proved require @is_at(place, :group(fields))
  claim if @are_on_form(old problems) { @are_on_form(problems) }

  var record = Node.object(Map())
  for field in fields {
    proof forms.leads_to_field(@assembly.form, place.path, fields, field)
    inner = @assembly.enter(place, :field(field.name))
    if inner.cover is :nothing { continue }

    if rules.key == field.name and key_problem is some(reason) {
      @report(inner, reason, edit problems)
    } else {
      changed = @change(field.kind, inner, :null, :new, edit problems)
      if changed is some(node) and rules.removal_box != field.name { record.put(field.name, node) }
    }
  }

  record
}

// What replaces a saved value that was shown, or none if it stays as it is, even missing.
fn Merge.change(
  self,
  kind: Kind,
  place: Place,
  saved: Node,
  origin: Origin,
  edit problems: List<Problem>,
) -> Node? fails BadEdit {
  proved require @is_at(place, kind) and @is_on_form(place)
  claim if @are_on_form(old problems) { @are_on_form(problems) }
  claim if succeeds and origin is :saved and result is some(node) {
    may_become(@assembly.form, kind, place.path, saved, node)
  }

  proof assembly.finds_what_was_sent(@assembly, place, kind)
  match kind {
    :control(control) => {
      texts = @assembly.raw.texts(place.name)
      answer(control, texts, saved, origin) catch reason {
        @report(place, reason, edit problems)
        none
      }
    }
    :group(fields) if origin is :new => @new_record(fields, RowRules {}, place, none, edit problems)
    :group(fields) => {
      record = @record(fields, RowRules {}, place, saved, edit problems)
      if record is :null { none } else { record }
    }
    :rows(fields, rules) => {
      rows = @rows(fields, rules, place, saved.items(), edit problems)
      if rules.is_required and rows.is_empty() { @report(place, :required, edit problems) }
      if rows.is_empty() and saved is :null and origin is :saved { none } else { Node.list(rows) }
    }
  }
}

// Returns none if the control still has the answer that it was first shown with. A box always has
// an answer of its own, since it may have been shown for a value that's missing.
fn answer(control: Control, texts: [Text], saved: Node, origin: Origin) -> Node? fails Reason {
  claim if succeeds and origin is :saved and result is some(node) {
    if control.input is :checkbox {
      node is :bool(is_ticked) and is_ticked == control.input.is_answered(texts)
    } else if control.is_secret {
      control.input.is_answered(texts)
    } else {
      not control.input.gives_same_answer(texts, texts_of(saved))
    }
  }

  // A secret is first shown blank. If it's left so, the saved one is the answer that's required.
  if control.is_secret and origin is :saved and texts.all(is_blank) {
    _ = control.read(saved.texts())
    return none
  }

  value = control.read(texts)
  if origin is not :saved or value is :bool(_) or control.is_secret { return Node.of(value) }

  first = control.input.read(saved.texts()) catch _ { return Node.of(value) }
  if control.input.is_same_answer(value, first) { none } else { Node.of(value) }
}

// The rows are visited in the order of their labels, which is also the order of their problems.
fn Merge.rows(
  self,
  fields: List<Field>,
  rules: RowRules,
  list: Place,
  saved: [Item],
  edit problems: List<Problem>,
) -> List<Item> fails BadEdit {
  proved require @is_at(list, :rows(fields, rules)) and @is_on_form(list)
  claim if @are_on_form(old problems) { @are_on_form(problems) }
  claim if succeeds {
    keeps_rows(@assembly.form, fields, rules, list.path, saved, result)
  }

  key = KeyField.of(fields, rules.key else panic("each list that was shown has a key"))
  var matcher = Matcher.new(key, saved, @is_labeled(list))

  // A row that's removed leaves a gap until the end, so that the others keep their positions.
  var rows: List<Item?> = saved.map(item => some(item))
  for label in @assembly.raw.labels(list.name) {
    invariant @has_matcher(fields, rules, list.path, saved, matcher)
    invariant @keeps_in_place(fields, rules, list.path, saved, rows)

    match take @row(fields, rules, list, label, saved, edit matcher, edit problems) {
      :nothing => {}
      :replaces(position, item) => {
        spec before = rows
        rows[position] = item
        proof replaces_one_row(self, fields, rules, list.path, saved, before, rows, position)
      }
      :adds(item) => rows.push(item)
    }
  }

  spec with_gaps = rows
  kept = without_gaps(rows)
  proof closes_the_gaps(self, fields, rules, list.path, saved, with_gaps, kept)
  kept
}

// Decides what the row that has this label does, by its key and its removal box.
fn Merge.row(
  self,
  fields: List<Field>,
  rules: RowRules,
  list: Place,
  label: Text,
  saved: [Item],
  edit matcher: Matcher,
  edit problems: List<Problem>,
) -> Effect fails BadEdit {
  proved require @is_at(list, :rows(fields, rules)) and @is_on_form(list)
  proved require @assembly.raw.labels(list.name).has(label)
  proved require @has_matcher(fields, rules, list.path, saved, matcher)
  claim @has_matcher(fields, rules, list.path, saved, matcher)
  claim if @are_on_form(old problems) { @are_on_form(problems) }
  claim if succeeds and result is :replaces(position, item) {
    position < saved.size
      and @may_replace(fields, rules, list.path, position, saved[position], item)
  }

  proof leads_to_row(self, fields, rules, list, label)
  row = @assembly.enter(list, :row(label))
  if not @assembly.is_touched(fields, row) { return :nothing }

  key = @assembly.enter(row, :field(matcher.field.name))
  if key.cover is :nothing { fail :key_not_shown(key.name) }

  proof finds_the_key(self, fields, row, matcher.field.name, key)
  found = matcher.find(label, @assembly.raw.texts(key.name))
  proof if found is :saved(position) {
    matches_its_row(self, fields, rules, list.path, label, saved, matcher, position)
  }

  match (found, @is_removed(fields, rules, row)) {
    (:saved(position), true) => :replaces(position, none)
    (:saved(position), false) => {
      node = @record(fields, rules, row, saved[position].node, edit problems)
      item = Item { node, label, saved_at: position }
      proof keeps_a_sent_row(self, fields, rules, list.path, label, position, saved[position], item)
      :replaces(position, item)
    }
    (:new | :unknown, true) => :nothing  // It was never saved, or it has already gone.
    (_, true) => {
      if @key_problem(found, fields, row) is some(reason) { @report(key, reason, edit problems) }
      :nothing
    }
    (_, false) => {
      problem = @key_problem(found, fields, row)
      :adds(Item { node: @new_record(fields, rules, row, problem, edit problems), label })
    }
  }
}

// A key may only be blank on a page that can add a row.
fn Merge.key_problem(self, found: Match, fields: List<Field>, row: Place) -> Reason? {
  proved require @assembly.is_at(row, :group(fields))

  match found {
    :saved(_) => none
    :new => if @shows_all_required(fields, row) { none } else { :required }
    :unknown | :misplaced => :refused("doesn't match a saved row")
    :unreadable(reason) => reason
  }
}

// Whether the page showed each required control and list of a row or a group, and of its groups.
fn Merge.shows_all_required(self, fields: List<Field>, outer: Place) -> Bool {
  proved require @assembly.is_at(outer, :group(fields))

  for field in fields {
    proof forms.leads_to_field(@assembly.form, outer.path, fields, field)
    place = @assembly.enter(outer, :field(field.name))
    is_lacking = match field.kind {
      :control(control) => control.is_required and place.cover is :nothing
      :rows(_, rules) => rules.is_required and place.cover is :nothing
      :group(inner) => not @shows_all_required(inner, place)
    }

    if is_lacking { return false }
  }

  true
}

fn without_gaps(take rows: List<Item?>) -> List<Item> {
  claim has_each_row(result, old rows)

  var kept = List<Item>()
  for row in take rows {
    if take row is some(item) { kept.push(item) }
  }

  kept
}

// Whether the note names any row of a list by its label.
fn Merge.is_labeled(self, list: Place) -> Bool {
  proved require @is_on_form(list) and @assembly.note.shown.are_labeled_lists(@labeled_lists)
  claim if @assembly.note.shown.names_a_row_of(list.path) { result }

  proof names.parses_back(list.name, list.path)
  steps = names.parse(list.name) else panic("a place has a name")
  @assembly.note.names_a_row_of(steps, @labeled_lists)
}

// A box that was also sent a mistake removes nothing, and is reported with the rest of its row.
fn Merge.is_removed(self, fields: List<Field>, rules: RowRules, row: Place) -> Bool {
  proved require @is_at(row, :group(fields)) and rules.suit(fields)
  claim if result { is_ticked_to_remove(@assembly.form, rules, row.path) }

  box = rules.removal_box else return false
  place = @assembly.enter(row, :field(box))
  if place.cover is :nothing { return false }

  texts = @assembly.raw.texts(place.name)
  (Input.checkbox.read(texts) is :bool(true)) catch _ { false }
}

fn Merge.report(self, place: Place, take reason: Reason, edit problems: List<Problem>) {
  proved require @is_on_form(place)
  claim if @are_on_form(old problems) { @are_on_form(problems) }

  proof names.parses_back(place.name, place.path)
  problems.push(Problem { name: place.name, reason })
}
