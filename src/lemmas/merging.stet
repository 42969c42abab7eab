// What holds at each place that a merge comes to, and of a list whose rows are being updated.

part of merging

spec fn Merge.is_at(self, place: Place, kind: Kind) -> Bool {
  @assembly.is_at(place, kind)
    and @assembly.form.has_rows(place.path)
    and @assembly.form.shown.are_labeled_lists(@labeled_lists)
}

// Whether a place is one that was shown, in rows that were sent or named.
spec fn Merge.is_on_form(self, place: Place) -> Bool {
  form = @assembly.form
  place.name == spelled(place.path)
    and is_path(place.path)
    and place.path.size > 0
    and form.schema.kind_at(place.path) is not none
    and form.shown.shows_part_of(place.path)
    and form.has_rows(place.path)
}

spec fn Merge.are_on_form(self, problems: [Problem]) -> Bool {
  every problem in problems { points_to_my_form(@assembly.form, problem.name) }
}

spec fn Merge.has_matcher(
  self,
  fields: [Field],
  rules: RowRules,
  list: [Step],
  saved: [Item],
  matcher: Matcher,
) -> Bool {
  matcher.is_for(saved)
    and rules.key == matcher.field.name
    and fields.first_where(field => field.name == matcher.field.name)?.kind
      is some(:control(control))
    and control.input == matcher.field.input
    and (matcher.is_labeled or not @assembly.form.shown.names_a_row_of(list))
}

spec fn Merge.keeps_in_place(
  self,
  fields: [Field],
  rules: RowRules,
  list: [Step],
  saved: [Item],
  rows: [Item?],
) -> Bool {
  saved.size <= rows.size and every position, row in saved {
    @may_replace(fields, rules, list, position, row, rows[position])
  }
}

spec fn Merge.may_replace(
  self,
  fields: [Field],
  rules: RowRules,
  list: [Step],
  position: Int,
  saved: Item,
  row: Item?,
) -> Bool {
  if row is some(item) {
    is_kept(@assembly.form, fields, rules, list, position, saved, item)
  } else {
    is_removed(@assembly.form, fields, rules, list, position, saved)
  }
}

proof fn finds_the_key(merge: Merge, fields: List<Field>, row: Place, name: Str, key: Place) {
  spec form = merge.assembly.form
  spec found = fields.first_where(field => field.name == name)

  require merge.is_at(row, :group(fields)), found?.kind is some(:control(_))
  require key.path == row.path + [:field(name)], key.name == spelled(key.path)
  require form.shown.is_cover(key.cover, key.path), form.shown.shows_part_of(key.path)

  claim merge.assembly.raw.texts(key.name) == form.texts(key.path)

  if found is some(field) {
    forms.leads_to_field(form, row.path, fields, field)
    assembly.finds_what_was_sent(merge.assembly, key, field.kind)
  }
}

// A row stands for the saved one that a matcher finds for it.
proof fn matches_its_row(
  merge: Merge,
  fields: [Field],
  rules: RowRules,
  list: [Step],
  label: Text,
  saved: [Item],
  matcher: Matcher,
  position: Int,
) {
  spec form = merge.assembly.form
  spec sent = list + [:row(label)] + [:field(matcher.field.name)]

  require merge.has_matcher(fields, rules, list, saved, matcher)
  require label.size <= Size.max_items(), form.shown.shows_part_of(sent)
  require not matcher.is_labeled or is_label_of(label, position)
  require any key, found in matcher.positions {
    found == position and has_key(matcher.field.input, form.texts(sent), key)
  }

  claim 0 <= position < saved.size
  claim stands_for(form, fields, rules, list, label, position, saved[position])
}

proof fn leads_to_row(
  merge: Merge,
  fields: List<Field>,
  rules: RowRules,
  list: Place,
  label: Text,
) {
  spec form = merge.assembly.form
  spec row = list.path + [:row(label)]

  require merge.is_at(list, :rows(fields, rules)), list.path.size > 0
  require merge.assembly.raw.labels(list.name).has(label)

  claim form.labels(list.path).has(label) and names.is_step(:row(label))
  claim form.leads_to(row, :group(fields)) and form.has_rows(row)
  claim if rules.key is some(key) {
    names.is_word(key)
      and is_path(row + [:field(key)])
      and form.has_rows(row + [:field(key)])
      and form.schema.kind_at(row + [:field(key)]) is some(:control(_))
  }

  assembly.finds_what_was_sent(merge.assembly, list, :rows(fields, rules))
  forms.has_its_labels(form, list.path)
  forms.leads_to_row(form, list.path, fields, rules, label)
  if rules.key is some(key) and fields.first_where(field => field.name == key) is some(field) {
    forms.leads_to_field(form, row, fields, field)
  }
}

proof fn replaces_one_row(
  merge: Merge,
  fields: [Field],
  rules: RowRules,
  list: [Step],
  saved: [Item],
  before: [Item?],
  after: [Item?],
  position: Int,
) {
  require merge.keeps_in_place(fields, rules, list, saved, before), 0 <= position < saved.size
  require after.size == before.size
  require every at in 0..before.size { at == position or identical(after[at], before[at]) }
  require merge.may_replace(fields, rules, list, position, saved[position], after[position])

  claim merge.keeps_in_place(fields, rules, list, saved, after)
}

proof fn closes_the_gaps(
  merge: Merge,
  fields: [Field],
  rules: RowRules,
  list: [Step],
  saved: [Item],
  rows: [Item?],
  kept: [Item],
) {
  require merge.keeps_in_place(fields, rules, list, saved, rows), has_each_row(kept, rows)
  claim keeps_rows(merge.assembly.form, fields, rules, list, saved, kept)
}

proof fn keeps_a_sent_row(
  merge: Merge,
  fields: [Field],
  rules: RowRules,
  list: [Step],
  label: Text,
  position: Int,
  saved: Item,
  item: Item,
) {
  spec form = merge.assembly.form

  require item.label == some(label), form.labels(list).has(label)
  require stands_for(form, fields, rules, list, label, position, saved)
  require keeps_record(form, fields, list + [:row(label)], saved.node, item.node)

  claim is_kept(form, fields, rules, list, position, saved, item)
}

spec fn has_each_row(kept: [Item], rows: [Item?]) -> Bool {
  every row in rows {
    row is not some(item) or any other in kept { identical(other, item) }
  }
}
