// A saved record that has been checked against a schema, and what a page first shows of it.

import format
import json { Json }
import ./controls { Input }
import ./edit_promises { hides_secrets, saved_at }
import ./formats { Format, Scalar }
import ./forms { Form }
import ./keys { KeyField }
import ./names { Step, spelled }
import ./nodes { Item, Node }
import ./omissions
import ./raw { Raw }
import ./schemas { Field, Kind, RowRules, Schema }

pub type Saved { internal readonly schema: Schema, internal readonly record: Node }

// A name gives its rows by their saved positions, as in `items[1].id`.
pub type BadSaved = not_json(json.Error) | wrong_kind(Text) | missing_key(Text) | repeated_key(Text)

pub BadSaved is Shown {
  fn text(self) -> Text {
    match self {
      :not_json(error) => "the saved record can't be read as JSON: {error}"
      :wrong_kind("") => "the saved record isn't a JSON object"
      :wrong_kind(name) => "the saved '{name}' is the wrong kind of JSON for its field"
      :missing_key(name) => "the saved key '{name}' is missing or blank"
      :repeated_key(name) => "the saved key '{name}' is the same as an earlier row's"
    }
  }
}

// The JSON is shaped as `Submission.json` writes it, and may have members outside the schema.
//
// It fails if a value is the wrong kind of JSON for its field, or a key is missing or repeated.
pub fn Saved.from_json(schema: Schema, text: Str) -> Saved fails BadSaved {
  Saved.checked(schema, parse(text, schema))
}

// The same, for a value of your own type.
pub fn Saved.of<T: Json>(schema: Schema, value: T) -> Saved fails BadSaved | TooDeep {
  var record = parse(json.encode_deep(value), schema)
  omissions.restore(format.layout<T, json.Format>, schema.fields, edit record)
  Saved.checked(schema, record)
}

fn Saved.checked(schema: Schema, take record: Node) -> Saved fails BadSaved {
  check_record(schema.fields, edit record, "")
  Saved { schema, record }
}

fn parse(text: Str, schema: Schema) -> Node fails BadSaved {
  max_depth = json.Options {}.max_depth + depth_of(:group(schema.fields))
  document = json.parse_with(text, json.Options { max_depth, keep_deeper_raw: true }) catch error {
    fail BadSaved.not_json(error)
  }

  Node.parsed(document.root())
}

// The parser reads no deeper than this, whatever it's asked for.
const deepest = 10_000

// A list of rows is two levels of JSON.
fn depth_of(kind: Kind) -> Int {
  claim 0 <= result <= deepest

  var depth = 0
  match kind {
    :control(_) => {}
    :group(fields) | :rows(fields, _) => for field in fields {
      depth = max(depth, depth_of(field.kind))
    }
  }

  min(depth + 2, deepest)
}

fn check_record(fields: [Field], edit record: Node, parent: Str) fails BadSaved {
  :object(members) = edit record else fail :wrong_kind(parent)
  for field in fields {
    edit node = members.get(field.name) else continue
    if node is :null { continue }

    name = names.of_field(parent, field.name)
    match field.kind {
      :control(control) => if not is_kind_for(control.input, node) { fail :wrong_kind(name) }
      :group(inner) => check_record(inner, edit node, name)
      :rows(inner, rules) => check_rows(inner, rules, edit node, name)
    }
  }
}

// A record that was made without a saved one has its removal boxes. They're taken out, or a page
// that showed one as ticked would remove its row though nobody touched it.
fn check_rows(fields: [Field], rules: RowRules, edit list: Node, name: Str) fails BadSaved {
  :list(rows) = edit list else fail :wrong_kind(name)
  for position, edit row in rows {
    check_record(fields, edit row.node, names.of_row(name, "{position}"))
    if rules.removal_box is some(box) { row.node.remove(box) }
  }

  if rules.key is some(key) { check_saved_keys(KeyField.of(fields, key), rows, name) }
}

fn check_saved_keys(field: KeyField, rows: [Item], list: Str) fails BadSaved {
  var seen = Set<Scalar>()
  for position, row in rows {
    name = names.of_field(names.of_row(list, "{position}"), field.name)
    found = field.read_saved(row.node) catch _ { fail BadSaved.wrong_kind(name) }
    key = found else fail :missing_key(name)
    if seen.has(key) { fail :repeated_key(name) }
    seen.add(key)
  }
}

fn is_kind_for(input: Input, node: Node) -> Bool {
  match input {
    :checkbox => node is :bool(_)
    :single(format) => is_one_of(format, node)
    :multiple(format) => node is :list(items) and items.all(item => is_one_of(format, item.node))
  }
}

fn is_one_of(format: Format, node: Node) -> Bool {
  match format {
    :integer | :decimal(_) => node is :number(_)
    :text | :date | :time | :choice(_) => node is :string(_)
  }
}

// The raw text to draw the page with, before anything is submitted. Texts and numbers are as
// they're written, true is `on`, and false, null, a missing value or a secret gives nothing. Each
// list's rows are labeled 0, 1, 2 in their saved order.
pub fn Saved.first_showing(self) -> Raw {
  claim hides_secrets(@schema, @record, result)

  var raw = Raw.empty()
  @show_record(@schema.fields, @record, "", proof_only([]), edit raw)
  raw
}

fn Saved.show_record(
  self,
  fields: List<Field>,
  record: Node,
  parent: Str,
  path: ProofOnly<List<Step>>,
  edit raw: Raw,
) {
  proved require @has_at(path, parent, :group(fields), record)
  claim if hides_secrets(@schema, @record, old raw) { hides_secrets(@schema, @record, raw) }

  for field in fields {
    invariant if hides_secrets(@schema, @record, old raw) { hides_secrets(@schema, @record, raw) }

    node = record.member(field.name) else continue
    name = names.of_field(parent, field.name)
    spec at = path + [:field(field.name)]
    proof forms.leads_to_field(@empty_form(), path, fields, field)
    proof names.parses_back(name, at)
    match field.kind {
      :control(control) => if not control.is_secret { raw.set_texts(name, node.texts()) }
      :group(inner) => @show_record(inner, node, name, proof_only(at), edit raw)
      :rows(inner, rules) => for position, row in node.items() {
        invariant if hides_secrets(@schema, @record, old raw) {
          hides_secrets(@schema, @record, raw)
        }

        label = keys.label_of(position)
        proof int_reads_back(position, 0)
        proof number_reads_back(position, 0)
        proof forms.leads_to_row(@empty_form(), at, inner, rules, label)
        raw.add_label(name, label)
        @show_record(
          inner,
          row.node,
          names.of_row(name, label),
          proof_only(at + [:row(label)]),
          edit raw,
        )
      }
    }
  }
}

// Whether a path has this name, and leads to this kind in the schema and this node in the record.
spec fn Saved.has_at(self, path: [Step], name: Str, kind: Kind, node: Node) -> Bool {
  name == spelled(path)
    and @empty_form().leads_to(path, kind)
    and identical(saved_at(@record, path), some(node))
}

// The facts about a schema's paths are stated of a form.
spec fn Saved.empty_form(self) -> Form { Form { schema: @schema, shown: :all, pairs: [] } }
