import formpairs { Field, Format, Pair, Saved, Schema }
import json { Json }
import tasks

const row_count = 500

// This is 8 KB a row, where a copy of the options takes about 50.
const limits = tasks.Limits { memory: 4_000_000 }

fn zones() -> List<Text> {
  List.filled_by(1000, number => "Region/City number {number}")
}

fn in_each_row(name: Str, value: Str) -> List<Pair> {
  List.filled_by(row_count, label => Pair { name: "rows[{label}].{name}", value })
}

fn count_problems(field: Field, pairs: [Pair]) -> Int {
  schema = Schema.new([Field.rows("rows", [field])])
  tasks.isolated(limits: limits, () => formpairs.decode(schema, :all, pairs).problems.size)
}

test "a wrong choice in each row doesn't fill the memory" {
  zone = Field.single("zone", :choice(zones()))
  expect count_problems(zone, in_each_row("zone", "x")) == row_count
}

test "nothing that's kept for a row grows with a field's options, whatever is sent" {
  format = each(Format.text, Format.choice(zones()))
  required = each(false, true)
  field = each(
    Field.single("zone", format, required, starts_as: zones()[0]),
    Field.multiple("zone", format, required, starts_as: zones()[..3]),
  )

  value = each("x", "Region/City number 7", "")
  is_wrong = if value == "x" { format is :choice(_) } else { value == "" and required }
  group = Field.group("home", [field, Field.checkbox("kept")])
  pairs = in_each_row("home.zone", value) + in_each_row("home.kept", "on")
  expect count_problems(group, pairs) == if is_wrong { row_count } else { 0 }
}

data User { id: Int?, name: Text }
data Team { id: Int?, users: List<User> }
data League is Json { teams: List<Team> }

test "one pair with a long label doesn't fill the memory in an edit" {
  users =
    Field.rows("users", [Field.single("id", :integer), Field.single("name", :text)], key: "id")
  schema = Schema.new([Field.rows("teams", [Field.single("id", :integer), users], key: "id")])
  league = League {
    teams: [Team { id: 1, users: List.filled_by(2000, id => User { id, name: "a" }) }],
  }

  pair = Pair { name: "teams[{"9".repeat(1_000_000)}].id", value: "1" }

  expect tasks.isolated(limits: tasks.Limits { memory: 50_000_000 }, () => {
    var form = formpairs.decode_edit(Saved.of(schema, league), :all, [pair])
    form.json() == json.encode(league) and form.to<League>() == league
  })
}
