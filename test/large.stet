// Decodes large and hostile forms. Any step whose cost grew with the square of a form's size, or
// with the value of a label, would take minutes, where each takes under a second.
import formpairs { Field, Pair, Saved, Schema }
import json { Json }
import tasks

const count = 100_000

data Item { sku: Text, qty: Int, gift: Bool }
data Order is Json { tags: List<Text>, items: List<Item> }

fn order_schema() -> Schema {
  item = [Field.single("sku", :text), Field.single("qty", :integer), Field.checkbox("gift")]
  Schema.new([Field.multiple("tags", :text), Field.rows("items", item)])
}

// The rows come last first, with wide gaps between their labels.
fn rows(qty: Str) -> List<Pair> {
  var pairs = List<Pair>()
  for number in reverse 0..count {
    pairs.push(Pair { name: "items[{number}000].sku", value: "{number}" })
    pairs.push(Pair { name: "items[{number}000].qty", value: qty })
  }

  pairs
}

fn has_rows_in_order(shown: formpairs.Controls) -> Bool {
  var form = formpairs.decode(order_schema(), shown, rows("1"))
  order = form.to<Order>() else return false
  order.items.map(item => item.sku) == List.filled_by(count, number => "{number}")
}

data Line { sku: Text, qty: Int, gift: Bool? }
data Lines is Json { items: List<Line> }

fn leaves_every_box_alone() -> Bool {
  var form = formpairs.decode(order_schema(), :only(["items[].sku", "items[].qty"]), rows("1"))
  form.to<Lines>() is some(lines) and lines.items.count(line => line.gift is none) == count
}

fn reports_every_row() -> Bool {
  form = formpairs.decode(order_schema(), :all, rows("x"))
  form.problems.size == count
    and form.raw.labels("items").all(label => form.messages("items[{label}].qty").size == 1)
}

fn gathers_one_name() -> Bool {
  pairs = List.filled_by(count, number => Pair { name: "tags", value: "{number}" })
  var form = formpairs.decode(order_schema(), :all, pairs)
  form.to<Order>() is some(order) and order.tags.size == count
}

fn survives_long_names() -> Bool {
  names = [
    "items[{"9".repeat(10 * count)}].sku",
    "items[0].".repeat(count),
    "a.".repeat(count) + "a",
  ]
  form = formpairs.decode(order_schema(), :all, names.map(name => Pair { name, value: "x" }))
  form.problems.is_empty() and form.raw.labels("items").size == 1 and form.raw.ignored.size == 2
}

data User { mail: Bool }
data Team { users: List<User> }
data League is Json { teams: List<Team> }

// The name with `[]` is in the note once for each team, as a page's loop might put it there.
fn keeps_silent_rows() -> Bool {
  users = Field.rows("users", [Field.checkbox("mail", starts_ticked: true)])
  var note = List<Text>()
  for number in 0..count {
    note += ["teams[].users[9]", "teams[{number}].users[1].mail"]
  }

  var form = formpairs.decode(Schema.new([Field.rows("teams", [users])]), :only(note), [])
  league = form.to<League>() else return false
  league.teams == List.filled(count, Team { users: List.filled(2, User { mail: false }) })
}

type Entry = item(Item) | gap
data Entries is Json { items: List<Entry> }

Entry is Json { tag = :member("kind") }

fn skips_fields_in_every_row() -> Bool {
  entry = [Field.single("kind", :text), Field.single("sku", :text), Field.checkbox("gift")]
  pairs = List.filled_by(count, number => Pair { name: "items[{number}].kind", value: "gap" })
  var form = formpairs.decode(Schema.new([Field.rows("items", entry)]), :all, pairs)
  form.to<Entries>() is some(entries) and entries.items == List.filled(count, Entry.gap)
}

data Part { id: Int?, qty: Int, price: Int? }
data Stock is Json { tags: List<Text>, parts: List<Part> }

fn stock() -> Stock {
  parts = List.filled_by(count, id => Part { id, qty: 1, price: 5 })
  Stock { tags: List.filled_by(count, number => "{number}"), parts }
}

fn saved_stock() -> Saved {
  part = [Field.single("id", :integer), Field.single("qty", :integer), Field.checkbox("remove")]
  parts = Field.rows("parts", part, key: "id", removal_box: "remove")
  Saved.of(Schema.new([Field.multiple("tags", :text), parts]), stock())
}

fn shows_every_row() -> Bool {
  raw = saved_stock().first_showing()
  raw.labels("parts").size == count
    and raw.labels("parts").all(label => raw.text("parts[{label}].id") == label)
}

// It removes every other row, changes the rest, and adds as many as it removed.
fn edits_every_row(shown: formpairs.Controls) -> Bool {
  var pairs = List<Pair>()
  for id in reverse 0..count {
    pairs.push(Pair { name: "parts[{id}].id", value: "{id}" })
    pairs.push(Pair { name: "parts[{id}].qty", value: "2" })
    if id % 2 == 0 {
      pairs.push(Pair { name: "parts[{id}].remove", value: "on" })
      pairs.push(Pair { name: "parts[{count + id}].qty", value: "3" })
    }
  }

  var form = formpairs.decode_edit(saved_stock(), shown, pairs)
  updated = form.to<Stock>() else return false
  for position in 0..count { form.reject("parts[{position}].qty", "is too many") }
  form.messages("parts[1].qty").size == 1
    and updated.parts
      == List.filled_by(count / 2, half => Part { id: 2 * half + 1, qty: 2, price: 5 })
        + List.filled(count / 2, Part { id: none, qty: 3, price: none })
}

fn keeps_reordered_values() -> Bool {
  pairs = stock().tags.reversed().map(value => Pair { name: "tags", value })
  var form = formpairs.decode_edit(saved_stock(), :all, pairs)
  form.to<Stock>() == stock()
}

data Hook { id: Int, token: Text }
data Hooks is Json { hooks: List<Hook> }

// The page is drawn from the first showing, and every other token is typed anew.
fn keeps_blank_secrets() -> Bool {
  hook = [Field.single("id", :integer), Field.secret("token", required: true)]
  stored = Hooks { hooks: List.filled_by(count, id => Hook { id, token: "old-{id}" }) }
  saved = Saved.of(Schema.new([Field.rows("hooks", hook, key: "id")]), stored)
  raw = saved.first_showing()

  var pairs = List<Pair>(), expected = copy stored
  for id in 0..count {
    (key, token) = ("hooks[{id}].id", "hooks[{id}].token")
    if raw.texts(token).size > 0 { return false }
    pairs.push(Pair { name: key, value: raw.text(key) })
    pairs.push(Pair { name: token, value: if id % 2 == 0 { "new" } else { "" } })
    if id % 2 == 0 { expected.hooks[id].token = "new" }
  }

  var form = formpairs.decode_edit(saved, :all, pairs)
  form.to<Hooks>() == expected
}

data Depot { id: Int, tags: List<Text>, parts: List<Part>, log: List<Part> }
data Depots is Json { depots: List<Depot> }

// Under the one row that's sent are many rows, many values, and much that's outside the schema.
fn edits_under_a_long_label() -> Bool {
  id = Field.single("id", :integer)
  depot = [id, Field.multiple("tags", :text), Field.rows("parts", [id], key: "id")]
  Stock { tags, parts } = stock()
  stored = Depots { depots: [Depot { id: 1, tags, parts, log: parts }] }
  saved = Saved.of(Schema.new([Field.rows("depots", depot, key: "id")]), stored)
  pair = Pair { name: "depots[{"9".repeat(100 * count)}].id", value: "1" }

  tasks.isolated(limits: tasks.Limits { cpu: :total(20s), memory: 1 << 30 }, () => {
    var form = formpairs.decode_edit(saved, :only(["depots[].id", "depots[].parts"]), [pair])
    form.json() == json.encode(stored) and form.to<Depots>() == stored
  })
}

data OldFee is Json { cents: u32 }
data Fee { cents: Int, tags: List<Text> = ["due"] }
type Charge = fee(Fee) | free
data Account { id: Int?, charge: Charge }
data Ledger { accounts: List<Account> }

Charge is Json { tag = :member("kind") }
Ledger is Json { is_saved = true }

Fee is Json {
  version = 2

  fn upgrade(take old: OldFee) -> Fee { Fee { cents: Int(old.cents) * 100 } }
}

// Each saved row picks a case that has a version and a default, and as many such rows are added.
fn creates_in_every_row() -> Bool {
  charge = [
    Field.single("kind", :text),
    Field.single("cents", :integer),
    Field.multiple("tags", :text),
  ]
  account = [Field.single("id", :integer), Field.group("charge", charge)]
  stored = Ledger { accounts: List.filled_by(count / 2, id => Account { id, charge: :free }) }
  saved = Saved.of(Schema.new([Field.rows("accounts", account, key: "id")]), stored)

  var pairs = List<Pair>()
  for id in 0..count {
    if id < count / 2 {
      pairs.push(Pair { name: "accounts[{id}].id", value: "{id}" })
    }

    pairs.push(Pair { name: "accounts[{id}].charge.kind", value: "fee" })
    pairs.push(Pair { name: "accounts[{id}].charge.cents", value: "250" })
  }

  var form = formpairs.decode_edit(saved, :all, pairs)
  ledger = form.to<Ledger>() else return false
  ledger.accounts.count(row => row.charge == :fee(Fee { cents: 250, tags: [] })) == count
}

fn check<E>(what: Str, holds: fn() -> Bool fails E) fails E {
  start = Clock.monotonic()
  if not holds() { panic("wrong answer for {what}") }
  elapsed = Clock.monotonic() - start
  Console.print("{what}: {elapsed.ms()} ms")
  if elapsed > 20s { panic("too slow for {what}") }
}

fn main() {
  each_row = List.filled_by(count, number => "items[{number}000]")
  check("many rows", () => has_rows_in_order(:all))
  check("a note that lists each row", () => has_rows_in_order(:only(each_row + ["tags"])))
  check("named rows that send nothing", keeps_silent_rows)
  check("a box left out of each row", leaves_every_box_alone)
  check("a case picked in each row", skips_fields_in_every_row)
  check("a problem in each row", reports_every_row)
  check("one name many times", gathers_one_name)
  check("long names", survives_long_names)
  check("the first showing of many rows", shows_every_row)
  check("an edit of each row", () => edits_every_row(:only(["parts"])))

  each_part = List.filled_by(2 * count, number => "parts[{number}]")
  check("an edit whose note lists each row", () => edits_every_row(:only(each_part)))
  check("many saved values, sent in another order", keeps_reordered_values)
  check("a secret in each row", keeps_blank_secrets)
  check("much that's saved under a long label", edits_under_a_long_label)
  check("something new in each row", creates_in_every_row)
}
