// What a form may cost in memory.
import formpairs { Edit, Field, Format, Pair, Saved, Schema }
import json { Json }
import tasks
import ./support/helpers { names_of }

const row_count = 500

// This is 8 KB a row, where a copy of the options takes about 50.
const limits = tasks.Limits { memory: 4_000_000 }

fn zones() -> List<Text> {
  List.filled_by(1000, number => "Region/City number {number}")
}

fn in_each_row(name: Str, value: Str) -> List<Pair> {
  List.filled_by(row_count, label => Pair { name: "rows[{label}].{name}", value })
}

fn count_problems(field: Field, pairs: [Pair]) -> Int {
  schema = Schema.new([Field.rows("rows", [field])])
  tasks.isolated(limits: limits, () => formpairs.decode(schema, :all, pairs).problems.size)
}

test "a wrong choice in each row doesn't fill the memory" {
  zone = Field.single("zone", :choice(zones()))
  expect count_problems(zone, in_each_row("zone", "x")) == row_count
}

test "nothing that's kept for a row grows with a field's options, whatever is sent" {
  format = each(Format.text, Format.choice(zones()))
  required = each(false, true)
  field = each(
    Field.single("zone", format, required, starts_as: zones()[0]),
    Field.multiple("zone", format, required, starts_as: zones()[..3]),
  )

  value = each("x", "Region/City number 7", "")
  is_wrong = if value == "x" { format is :choice(_) } else { value == "" and required }
  group = Field.group("home", [field, Field.checkbox("kept")])
  pairs = in_each_row("home.zone", value) + in_each_row("home.kept", "on")
  expect count_problems(group, pairs) == if is_wrong { row_count } else { 0 }
}

data User { id: Int?, name: Text }
data Team { id: Int?, users: List<User> }
data League is Json { teams: List<Team> }

test "one pair with a long label doesn't fill the memory in an edit" {
  users =
    Field.rows("users", [Field.single("id", :integer), Field.single("name", :text)], key: "id")
  schema = Schema.new([Field.rows("teams", [Field.single("id", :integer), users], key: "id")])
  league = League {
    teams: [Team { id: 1, users: List.filled_by(2000, id => User { id, name: "a" }) }],
  }

  pair = Pair { name: "teams[{"9".repeat(1_000_000)}].id", value: "1" }

  expect tasks.isolated(limits: tasks.Limits { memory: 50_000_000 }, () => {
    var form = formpairs.decode_edit(Saved.of(schema, league), :all, [pair])
    form.json() == json.encode(league) and form.to<League>() == league
  })
}

// Each way that a row can have a lot saved in it. The first three are in the schema.
type Bulk = rows | values | grouped_rows | other_list | other_members

fn saved_member(bulk: Bulk) -> Text {
  rows = List.filled_by(2000, id => "\{\"id\":{id}}").join(",")
  match bulk {
    :rows => "\"rows\":[{rows}]"
    :values => "\"tags\":{json.encode(List.filled(2000, "a"))}"
    :grouped_rows => "\"group\":\{\"rows\":[{rows}]}"
    :other_list => "\"log\":[{rows}]"
    :other_members =>
      "\"log\":\{{List.filled_by(2000, id => "\"{id}\":\{\"stet_version\":2}").join(",")}}"
  }
}

fn bulky_edit(bulk: Bulk, label: Str) -> Edit {
  id = Field.single("id", :integer)
  rows = Field.rows("rows", [id], key: "id")
  inner = [
    id,
    Field.checkbox("box"),
    Field.multiple("tags", :text),
    rows,
    Field.group("group", [rows]),
  ]
  schema = Schema.new([Field.rows("rows", inner, key: "id")])
  saved = Saved.from_json(schema, "\{\"rows\":[\{\"id\":1,{saved_member(bulk)}}]}")
  note: List<Text> = ["rows[].id", "rows[].rows", "rows[].group"]
  formpairs.decode_edit(saved, :only(note), [Pair { name: "rows[{label}].id", value: "1" }])
}

data Bulky<Id> {
  id: Id?,
  tags: List<Text>?,
  rows: List<Bulky<Id>>?,
  group: Box<Bulky<Id>>?,
  log: json.Tree?,
}

Bulky<Id: Json + Owned> is Json

type Even = Int where it % 2 == 0
data Boxed { box: Bool = false }
data Boxes is Json { rows: List<Boxed> }

// All that a caller can get from an edit, with the label taken out.
fn answers(bulk: Bulk, label: Str) -> List<Text> {
  var form = bulky_edit(bulk, label), rejected = bulky_edit(bulk, label)
  rejected.reject("rows[0].id", "is taken")
  var found: List<Text> = [form.json() else "", json.encode_deep(form.to<Bulky<Int>>())]
  _ = form.to<Boxes>() catch error { found.push(error.path) }
  _ = form.to<Bulky<Even>>()
  found += names_of(form.problems + rejected.problems)
  found.map(text => text.replace("rows[{label}]", "rows[9]"))
}

test "a long label takes room for itself alone, whatever is saved under it or asked of the edit" {
  bulk = each(Bulk.all)
  expected = answers(bulk, "9")
  expect expected[2..] == ["rows[9].box", "rows[9].id", "rows[9].id"]

  // That's 100 copies of the label, where each row has 2,000 values or more.
  room = tasks.Limits { memory: 10_000_000 }
  expect tasks.isolated(limits: room, () => answers(bulk, "9".repeat(100_000))) == expected
}
