// Compares a type that has versions with its twin that has none, on generated notes, forms and
// saved records. No saved value is of an older version, so nothing may ever be upgraded.
import formpairs { Controls, Field, Pair, Saved, Schema }
import json { Json }
import random { Rng }
import ../support/drawing { pick }

type Cents = Int where 0 <= it <= 999

data Plain {
  id: Int?,
  amount: Cents?,
  news: Bool = true,
  mail: Bool = false,
  topics: List<Text> = ["news"],
  every: Int? = 5,
  pay: Box<PlainPay>?,
  fee: Box<Plain>?,
  items: List<Plain> = [],
}

data Second {
  id: Int?,
  amount: Cents?,
  news: Bool = true,
  mail: Bool = false,
  topics: List<Text> = ["news"],
  every: Int? = 5,
  pay: Box<SecondPay>?,
  fee: Box<Second>?,
  items: List<Second> = [],
}

// It differs from the second in its names, its types and its defaults.
data First is Json { amount: Text?, news: Bool = false, mail: Bool?, rest: json.Unknown }

// The last two cases have a `fee` that has versions, and one that has none.
type PlainPay = cash | debit(Plain) | credit(Plain) | loan(Loan<Plain>) | gift(Loan<Plain>)
type SecondPay = cash | debit(Second) | credit(Second) | loan(Loan<Second>) | gift(Loan<Plain>)
data Loan<Fee> { amount: Cents?, fee: Fee? }

Plain is Json { omits_defaults = true }
PlainPay is Json { tag = :member("kind") }
SecondPay is Json { tag = :member("kind") }

Second is Json {
  omits_defaults = true
  version = 2

  fn upgrade(take _old: First) -> Second { Second { id: -1, amount: none, pay: none, fee: none } }
}

// A Second's JSON only has versions inside one of these.
data Store { top: Second }
data Holder<Top> { top: Top }

Store is Json { is_saved = true }
Holder<Top: Json + Owned> is Json

const kinds: List<Text> = ["cash", "debit", "credit", "loan", "gift"]

fn fields(levels: Int) -> List<Field> {
  controls: List<Field> = [
    Field.single("id", :integer),
    Field.single("amount", :integer),
    Field.checkbox("news"),
    Field.checkbox("mail"),
    Field.multiple("topics", :choice(["news", "ads"])),
    Field.single("every", :integer),
  ]

  if levels == 0 { return controls }
  inner = fields(levels - 1)
  controls + [
    Field.group("pay", inner + [Field.single("kind", :choice(kinds))]),
    Field.group("fee", inner),
    Field.rows("items", inner, key: "id"),
  ]
}

const depth = 2

fn schema() -> Schema { Schema.new([Field.group("top", fields(depth))]) }

fn draw_saved(edit rng: Rng, levels: Int, id: Int = 0) -> Plain {
  var saved = Plain { id, amount: 7, news: rng.chance(0.5), topics: [], pay: none, fee: none }
  if levels == 0 { return saved }

  inner = draw_saved(edit rng, levels - 1)
  loan = Loan<Plain> { amount: 7, fee: inner.fee?.value }
  pays: List<PlainPay> = [:cash, :debit(inner), :credit(inner), :loan(loan), :gift(loan)]
  if rng.chance(if levels == depth { 0.8 } else { 0.2 }) {
    saved.pay = Box.of(pick(edit rng, pays))
  }

  if rng.chance(0.5) { saved.fee = Box.of(draw_saved(edit rng, levels - 1)) }
  if rng.chance(0.8) { saved.items.push(draw_saved(edit rng, levels - 1, id: 1)) }
  saved
}

data Page { note: List<Text> = [], pairs: List<Pair> = [] }

// Shows a control, and fills it in with one of these texts.
fn Page.show(edit self, edit rng: Rng, name: Str, texts: [Str]) {
  @note.push(name)
  @pairs.push(Pair { name, value: pick(edit rng, texts) })
}

// Shows most of an object. What its case lacks is mostly left blank.
fn Page.draw(edit self, edit rng: Rng, name: Str, levels: Int, kind: Str = "debit") {
  has_all = kind is "debit" | "credit" or rng.chance(0.02)
  amounts: List<Str> = if kind == "cash" {
    [""]
  } else if rng.chance(0.02) {
    ["1000"]
  } else {
    ["", "250"]
  }

  @show(edit rng, "{name}.amount", amounts)
  for (field, text) in [("news", "on"), ("mail", "on"), ("topics", "ads"), ("every", "3")] {
    if rng.chance(0.99) {
      @show(edit rng, "{name}.{field}", ["", if has_all { text } else { "" }])
    }
  }

  if levels == 0 { return }
  if rng.chance(0.5) {
    @draw(edit rng, "{name}.fee", levels - 1, if kind == "cash" { kind } else { "debit" })
  }

  if not has_all { return }
  if rng.chance(0.7) {
    picked = pick(edit rng, kinds)
    @show(edit rng, "{name}.pay.kind", [picked])
    @draw(edit rng, "{name}.pay", levels - 1, picked)
  }

  if rng.chance(0.4) {
    @show(edit rng, "{name}.items[0].id", ["", "", "1"])
    @draw(edit rng, "{name}.items[0]", levels - 1)
  }
}

data Trial { saved: Text, shown: Controls, pairs: List<Pair> }

fn draw_trial(seed: u64) -> Trial {
  var rng = random.new(seed), page = Page {}
  page.draw(edit rng, "top", depth)
  saved = json.encode_deep(Holder { top: draw_saved(edit rng, depth) })
  Trial { saved, shown: :only(page.note), pairs: page.pairs }
}

// A value's JSON, without any versions.
fn written<T: Json + Owned>(take value: T) -> Text { json.encode_deep(Holder { top: value }) }

fn Trial.decoded_as<T: Json + Owned>(self) -> Text {
  var form = formpairs.decode(schema(), @shown, @pairs)
  value = form.to<T>() catch error { return "fails at {error.path}" }
  written(value else return "refused: {form.problems}")
}

fn Trial.saved_as<T: Json + Owned>(self) -> Saved {
  Saved.of(schema(), json.decode<Holder<T>>("\{\"top\":{@saved}}").top)
}

fn Trial.edited_as<T: Json + Owned>(self) -> Text {
  var form = formpairs.decode_edit(@saved_as<T>(), @shown, @pairs)
  value = form.to<T>() catch error { return "fails at {error.path}" }
  written(value else return "refused: {form.problems}")
}

test "a Second is one that a Store upgrades" {
  expect json.decode<Store>(`{"top":{}}`).top.id == -1
}

test "a type whose JSON has no versions gives the same answers as one that has none" (seed: u64) {
  set_time_limit(120s)
  trial = draw_trial(seed)
  expect trial.decoded_as<Holder<Second>>() == trial.decoded_as<Holder<Plain>>()
  expect trial.edited_as<Holder<Second>>() == trial.edited_as<Holder<Plain>>()

  (own, twin) = (
    trial.saved_as<Holder<Second>>().first_showing(),
    trial.saved_as<Holder<Plain>>().first_showing(),
  )
  for pair in trial.pairs { expect own.texts(pair.name) == twin.texts(pair.name) }
}

test "so does one that records versions, whatever a form creates in it" (seed: u64) {
  set_time_limit(120s)
  trial = draw_trial(seed)
  expect trial.decoded_as<Store>() == trial.decoded_as<Holder<Plain>>()
  expect trial.edited_as<Store>() == trial.edited_as<Holder<Plain>>()
}

// No saved record has the topic "news", and no form sends it, but it's each type's default.
test "a box that was left unticked never comes back ticked" (seed: u64) {
  set_time_limit(120s)
  trial = draw_trial(seed)
  expect not (trial.edited_as<Holder<Plain>>() + trial.edited_as<Store>()).contains(`["news"]`)
}

test "a new case, group or row is just what the form gives without a saved record" (seed: u64) {
  set_time_limit(120s)
  trial = draw_trial(seed)
  pairs = trial.pairs.filter(pair => not pair.name.ends_with(".id"))
  var form = formpairs.decode(schema(), trial.shown, pairs)
  expected = (form.to<Holder<Plain>>() catch _ { return } else return).top

  pay = if expected.pay is none { "" } else { `"pay":{"kind":"cash"}` }
  var edit_form =
    formpairs.decode_edit(Saved.from_json(schema(), `{"top":{` + pay + "}}"), trial.shown, pairs)
  top = (edit_form.to<Holder<Plain>>() else panic("it's the same form")).top
  expect top.pay == expected.pay and top.fee == expected.fee and top.items == expected.items
}

test "the trials are a mix of values, refusals and failures" {
  trials = List.filled_by(100, seed => draw_trial(u64(seed)))
  for answers in [
    trials.map(trial => trial.decoded_as<Holder<Plain>>()),
    trials.map(trial => trial.edited_as<Holder<Plain>>()),
  ] {
    expect answers.count(answer => answer.starts_with("\{")) >= 40
    expect answers.any(answer => answer.starts_with("refused"))
    expect answers.any(answer => answer.starts_with("fails"))
  }
}
