// Applies a submitted form to a saved record, by walking the schema and changing only what was
// shown.

import ./assembly { Assembly, Place }
import ./controls { Control, Input }
import ./forms
import ./keys { KeyField, Matcher }
import ./names { is_path, spelled }
import ./nodes { Item, Node }
import ./problems { Problem, Reason }
import ./promises { points_to_my_form }
import ./schemas { Field, Kind, RowRules }

// Each case holds a full name.
pub type BadEdit = no_key(Text) | key_not_shown(Text)

pub BadEdit is Shown {
  fn text(self) -> Text {
    match self {
      :no_key(name) => "the list '{name}' was shown, and can't be edited without a key"
      :key_not_shown(name) => "the key '{name}' wasn't shown, so its row can't be matched"
    }
  }
}

const no_match = Reason.refused("doesn't match a saved row")

// Whether something is in a saved row or a new one, which gets every control that was shown. A row
// whose key doesn't match is checked as a new one, so that its other problems are reported too.
internal type Origin = saved | new | unmatched

// In these methods, `saved` is null for a value that's missing. A result is only right if no
// problem was added.
internal data Merge { assembly: Assembly, labeled_lists: Set<Text> }

// Updates a row by its list's rules, or else the form's own record or a group, which have none.
internal fn Merge.record(
  self,
  fields: List<Field>,
  rules: RowRules,
  place: Place,
  saved: Node,
  origin: Origin,
  edit problems: List<Problem>,
) -> Node fails BadEdit {
  proved require @is_at(place, :group(fields))
  claim if @are_on_form(old problems) { @are_on_form(problems) }

  var record = if origin is :saved { copy saved } else { Node.object(Map()) }
  for field in fields {
    proof forms.leads_to_field(@assembly.form, place.path, fields, field)
    inner = @assembly.enter(place, :field(field.name))
    if inner.cover is :nothing { continue }

    changed =
      @change(field.kind, inner, saved.member(field.name) else Node.null, origin, edit problems)
    if changed is some(node) and rules.removal_box != field.name { record.put(field.name, node) }
    if origin is :unmatched and rules.key == field.name { @report(inner, no_match, edit problems) }
  }

  record
}

// What replaces a saved value that was shown, or none if it stays as it is, even missing.
fn Merge.change(
  self,
  kind: Kind,
  place: Place,
  saved: Node,
  origin: Origin,
  edit problems: List<Problem>,
) -> Node? fails BadEdit {
  proved require @is_at(place, kind) and @is_on_form(place)
  claim if @are_on_form(old problems) { @are_on_form(problems) }

  match kind {
    :control(control) => {
      texts = @assembly.raw.texts(place.name)
      answer(control, texts, saved, origin) catch reason {
        @report(place, reason, edit problems)
        none
      }
    }
    :group(fields) => {
      record = @record(fields, RowRules {}, place, saved, origin, edit problems)
      if record is :null { none } else { record }
    }
    :rows(fields, rules) => {
      rows = @rows(fields, rules, place, saved.items(), edit problems)
      if rules.is_required and rows.is_empty() { @report(place, :required, edit problems) }
      if rows.is_empty() and saved is :null and origin is :saved { none } else { Node.list(rows) }
    }
  }
}

// Returns none if the control still has the answer that it was first shown with. A box always has
// an answer of its own, since it may have been shown for a value that's missing.
fn answer(control: Control, texts: [Text], saved: Node, origin: Origin) -> Node? fails Reason {
  value = control.read(texts)
  if origin is not :saved or value is :bool(_) { return Node.of(value) }

  first = control.input.read(saved.texts()) catch _ { return Node.of(value) }
  if control.input.is_same_answer(value, first) { none } else { Node.of(value) }
}

// The rows are visited in the order of their labels, which is also the order of their problems.
fn Merge.rows(
  self,
  fields: List<Field>,
  rules: RowRules,
  list: Place,
  saved: [Item],
  edit problems: List<Problem>,
) -> List<Item> fails BadEdit {
  proved require @is_at(list, :rows(fields, rules)) and @is_on_form(list)
  claim if @are_on_form(old problems) { @are_on_form(problems) }

  key = KeyField.of(fields, rules.key else panic("each list that was shown has a key"))
  var matcher = Matcher.new(key, saved, @is_labeled(list))

  // A row that's removed leaves a gap until the end, so that the others keep their positions.
  var rows: List<Item?> = saved.map(item => some(item))
  for label in @assembly.raw.labels(list.name) {
    invariant rows.size >= saved.size and matcher.is_for(saved)

    proof leads_to_row(self, fields, rules, list, label)
    row = @assembly.enter(list, :row(label))
    if not @assembly.is_touched(fields, row) { continue }

    key_place = @assembly.enter(row, :field(key.name))
    if key_place.cover is :nothing { fail :key_not_shown(key_place.name) }

    found = matcher.find(label, @assembly.raw.texts(key_place.name))
    if @is_removed(rules, row) {
      match found {
        :saved(position) => rows[position] = none
        :new | :unknown => {}  // It was never saved, or it has already gone.
        :misplaced => @report(key_place, no_match, edit problems)
        :unreadable(reason) => @report(key_place, reason, edit problems)
      }
    } else if found is :saved(position) {
      node = @record(fields, rules, row, saved[position].node, :saved, edit problems)
      rows[position] = Item { node, label }
    } else {
      origin: Origin = if found is :unknown | :misplaced { :unmatched } else { :new }
      rows.push(Item { node: @record(fields, rules, row, :null, origin, edit problems), label })
    }
  }

  without_gaps(rows)
}

fn without_gaps(take rows: List<Item?>) -> List<Item> {
  var kept = List<Item>()
  for row in take rows {
    if take row is some(item) { kept.push(item) }
  }

  kept
}

// Whether the note names any row of a list by its label.
fn Merge.is_labeled(self, list: Place) -> Bool {
  steps = names.parse(list.name) else panic("a place has a name")
  @assembly.note.spellings(steps).any(name => @labeled_lists.has(name))
}

// A box that was also sent a mistake removes nothing, and is reported with the rest of its row.
fn Merge.is_removed(self, rules: RowRules, row: Place) -> Bool {
  box = rules.removal_box else return false
  texts = @assembly.raw.texts(names.of_field(row.name, box))
  (Input.checkbox.read(texts) is :bool(true)) catch _ { false }
}

fn Merge.report(self, place: Place, take reason: Reason, edit problems: List<Problem>) {
  proved require @is_on_form(place)
  claim if @are_on_form(old problems) { @are_on_form(problems) }

  proof names.parses_back(place.name, place.path)
  problems.push(Problem { name: place.name, reason })
}

spec fn Merge.is_at(self, place: Place, kind: Kind) -> Bool {
  @assembly.is_at(place, kind) and @assembly.form.has_rows(place.path)
}

// Whether a place is one that was shown, in rows that were sent or named.
spec fn Merge.is_on_form(self, place: Place) -> Bool {
  form = @assembly.form
  place.name == spelled(place.path)
    and is_path(place.path)
    and place.path.size > 0
    and form.schema.kind_at(place.path) is not none
    and form.shown.shows_part_of(place.path)
    and form.has_rows(place.path)
}

spec fn Merge.are_on_form(self, problems: [Problem]) -> Bool {
  every problem in problems { points_to_my_form(@assembly.form, problem.name) }
}

proof fn leads_to_row(
  merge: Merge,
  fields: List<Field>,
  rules: RowRules,
  list: Place,
  label: Text,
) {
  spec form = merge.assembly.form
  spec row = list.path + [:row(label)]

  require merge.is_at(list, :rows(fields, rules)), list.path.size > 0
  require merge.assembly.raw.labels(list.name).has(label)

  claim form.labels(list.path).has(label) and names.is_step(:row(label))
  claim form.leads_to(row, :group(fields)) and form.has_rows(row)
  claim if rules.key is some(key) {
    names.is_word(key)
      and is_path(row + [:field(key)])
      and form.has_rows(row + [:field(key)])
      and form.schema.kind_at(row + [:field(key)]) is some(:control(_))
  }

  assembly.finds_what_was_sent(merge.assembly, list, :rows(fields, rules))
  forms.has_its_labels(form, list.path)
  forms.leads_to_row(form, list.path, fields, rules, label)
  if rules.key is some(key) and fields.first_where(field => field.name == key) is some(field) {
    forms.leads_to_field(form, row, fields, field)
  }
}
