import formpairs { Field, Format, Pair, Schema }
import tasks

const row_count = 500

// This is 8 KB a row, where a copy of the options takes about 50.
const limits = tasks.Limits { memory: 4_000_000 }

fn zones() -> List<Text> {
  List.filled_by(1000, number => "Region/City number {number}")
}

fn in_each_row(name: Str, value: Str) -> List<Pair> {
  List.filled_by(row_count, label => Pair { name: "rows[{label}].{name}", value })
}

fn count_problems(field: Field, pairs: [Pair]) -> Int {
  schema = Schema.new([Field.rows("rows", [field])])
  tasks.isolated(limits: limits, () => formpairs.decode(schema, :all, pairs).problems.size)
}

test "a wrong choice in each row doesn't fill the memory" {
  zone = Field.single("zone", :choice(zones()))
  expect count_problems(zone, in_each_row("zone", "x")) == row_count
}

test "nothing that's kept for a row grows with a field's options, whatever is sent" {
  format = each(Format.text, Format.choice(zones()))
  required = each(false, true)
  field = each(
    Field.single("zone", format, required, starts_as: zones()[0]),
    Field.multiple("zone", format, required, starts_as: zones()[..3]),
  )

  value = each("x", "Region/City number 7", "")
  is_wrong = if value == "x" { format is :choice(_) } else { value == "" and required }
  group = Field.group("home", [field, Field.checkbox("kept")])
  pairs = in_each_row("home.zone", value) + in_each_row("home.kept", "on")
  expect count_problems(group, pairs) == if is_wrong { row_count } else { 0 }
}
