// Whichever case is picked, and wherever it is in the type, `to` gives the data or the form back,
// and throws nothing away unannounced.
import format { Flat }
import formpairs { Field, Pair, Schema }
import json { Json }
import random
import ../support/helpers { described }
import ../support/samples { One }

// The cases share a control, and parts of a group and of a list. One has cases of its own.
type Delivery = post(Post) | courier(Courier) | collect
type Courier = bike(Bike) | van(Van)

data Post { note: Text?, signed: Bool = false, to: Address, boxes: List<Weighed> }
data Bike { note: Text?, days: List<Int> }
data Van { to: Dock, boxes: List<Measured> }
data Address { city: Text? }
data Dock { city: Text?, has_ramp: Bool }
data Weighed { kg: Int? }
data Measured { kg: Int?, cm: Int? }

Delivery is Json {
  tag = :member("by")
  collect as "pick up"
}

Courier is Json { tag = :member("vehicle") }

table Pick | choice: Str {
  post     | "post"
  bike     | "courier"
  van      | "courier"
  collect  | "pick up"
}

type Answer = emptied | as_started | changed

data Filling {
  pick: Pick,
  vehicle: Answer,
  note: Answer,
  signed: Answer,
  days: Answer,
  city: Answer,
  has_ramp: Answer,
  kg: Answer,
  cm: Answer,
  order_seed: u64,
}

fn Filling.fields(self) -> List<(Text, Field)> {
  boxes = [Field.single("kg", :integer), Field.single("cm", :integer, starts_as: "30")]
  var fields: List<(Text, Field)> = [
    ("by", Field.single("by", :choice(["post", "courier", "pick up"]))),
    ("vehicle", Field.single("vehicle", :choice(["bike", "van"]), starts_as: "bike")),
    ("note", Field.single("note", :text, starts_as: "a\nb")),
    ("signed", Field.checkbox("signed", starts_ticked: true)),
    ("days", Field.multiple("days", :integer, starts_as: ["1", "2"])),
    ("to", Field.group("to", [Field.single("city", :text), Field.checkbox("has_ramp")])),
    ("boxes", Field.rows("boxes", boxes)),
  ]

  var rng = random.new(@order_seed)
  rng.shuffle(edit fields)
  fields
}

fn Answer.pairs(self, name: Str, as_started: [Str], changed: [Str]) -> List<Pair> {
  match self {
    :emptied => [Pair { name, value: "" }]
    :as_started => as_started.map(value => Pair { name, value })
    :changed => changed.map(value => Pair { name, value })
  }
}

fn Filling.pairs(self) -> List<Pair> {
  vehicle: Answer = match @pick {
    :bike => :as_started
    :van => :changed
    :post | :collect => @vehicle
  }

  vehicle.pairs("vehicle", ["bike"], ["van"])
    + [Pair { name: "by", value: @pick.choice }]
    + @note.pairs("note", ["a\r\nb"], ["ring"])
    + @signed.pairs("signed", ["on"], [])
    + @days.pairs("days", ["2", "01"], ["1"])
    + @city.pairs("to.city", [" "], ["Oslo"])
    + @has_ramp.pairs("to.has_ramp", [], ["on"])
    + @kg.pairs("boxes[5].kg", [], ["0"])
    + @cm.pairs("boxes[5].cm", ["30"], ["40"])
}

// What was filled in and has no place in the picked case, in the schema's order.
fn Filling.unwanted(self) -> List<Text> {
  has_address = @pick is :post | :van
  rules = [
    ("vehicle", @vehicle is :changed and @pick is :post | :collect),
    ("note", @note is :changed and @pick is :van | :collect),
    ("days", @days is :changed and @pick is not :bike),
    ("to.city", @city is :changed and not has_address),
    ("to.has_ramp", @has_ramp is :changed and @pick is not :van),
    ("boxes", @has_box() and not has_address),
    ("boxes[5].cm", @cm is :changed and @pick is :post),
  ]

  names = rules.filter(rule => rule.1).map(rule => "{rule.0}")
  @fields().flat_map(((field, _)) => names.filter(name => name.starts_with(field)))
}

fn Filling.has_box(self) -> Bool { @kg is :changed or @cm is :changed }

fn Answer.value<T: Owned>(self, take emptied: T, take as_started: T, take changed: T) -> T {
  match self {
    :emptied => emptied
    :as_started => as_started
    :changed => changed
  }
}

fn Filling.delivery(self) -> Delivery {
  note = @note.value<Text?>(none, "a\r\nb", "ring")
  city = @city.value<Text?>(none, none, "Oslo")
  (kg, cm) = (@kg.value<Int?>(none, none, 0), @cm.value<Int?>(none, 30, 40))
  match @pick {
    :post => :post(Post {
      note,
      signed: @signed is :as_started,
      to: Address { city },
      boxes: if @has_box() { [Weighed { kg }] } else { [] },
    })
    :bike => :courier(:bike(Bike { note, days: @days.value<List<Int>>([], [2, 1], [1]) }))
    :van => :courier(:van(Van {
      to: Dock { city, has_ramp: @has_ramp is :changed },
      boxes: if @has_box() { [Measured { kg, cm }] } else { [] },
    }))
    :collect => :collect
  }
}

// Where the delivery is in the form, and the JSON that's around it.
table Place    | prefix: Str | before: Str   | after: Str {
  top          | ""          | ""            | ""
  group        | "a."        | `{"a":`       | "}"
  row          | "a[7]."     | `{"a":[`      | "]}"
  group_in_row | "a[7].a."   | `{"a":[{"a":` | "}]}"
}

fn Place.around(self, fields: List<Field>) -> List<Field> {
  match self {
    :top => fields
    :group => [Field.group("a", fields)]
    :row => [Field.rows("a", fields)]
    :group_in_row => [Field.rows("a", [Field.group("a", fields)])]
  }
}

fn expect_fair<T: Json + Owned>(filling: Filling, place: Place) {
  schema = Schema.new(place.around(filling.fields().map(named => named.1)))
  pairs = filling.pairs().map(pair => Pair { name: "{place.prefix}{pair.name}", value: pair.value })
  var submission = formpairs.decode(schema, :all, pairs)
  whole = submission.json() else panic("the form is valid")
  typed = submission.to<T>()

  if filling.unwanted().first() is some(name) {
    expect typed is none
    expect described(submission.problems)
      == ["{place.prefix}{name} must be left blank for this choice"]
  } else {
    expected = "{place.before}{json.encode(filling.delivery())}{place.after}"
    expect typed is some(value) and json.equals(json.encode(value), expected)
    expect submission.json() == whole
  }
}

data Flattened is Json { delivery: Flat<Delivery> }
data WithRest is Json { rest: json.Unknown, delivery: Flat<Delivery> }
type Wrapped = distinct Delivery
type Few = List<Delivery> where it.size <= 2
type Named = a(Delivery) | b(Van)
type Untagged = one(Van) | many(List<Delivery>)
type Booking { delivery: Delivery }

Named is Json
Untagged is Json { tag = :untagged }

Booking is StandIn {
  fn stand_in(self) -> Delivery { @delivery }
  fn from_stand_in(take delivery: Delivery) -> Booking? { Booking { delivery } }
}

test "any pick gives its data or the first thing that it can't use, at any depth" (
  filling: Filling,
) {
  expect_fair<Delivery>(filling, :top)
  expect_fair<One<Delivery>>(filling, :group)
  expect_fair<One<List<Delivery>>>(filling, :row)
  expect_fair<One<List<One<Delivery>>>>(filling, :group_in_row)
}

test "and whatever the type keeps its variant in" (filling: Filling) {
  set_time_limit(120s)
  expect_fair<Flattened>(filling, :top)
  expect_fair<WithRest>(filling, :top)
  expect_fair<One<Box<Delivery>?>>(filling, :group)
  expect_fair<One<Frozen<Wrapped>>>(filling, :group)
  expect_fair<One<Booking>>(filling, :group)
  expect_fair<Map<Text, Delivery>>(filling, :group)
  expect_fair<Named>(filling, :group)
  expect_fair<One<Few>>(filling, :row)
  expect_fair<One<Set<Delivery>>>(filling, :row)
  expect_fair<One<[Delivery; 1]>>(filling, :row)
  expect_fair<One<Untagged>>(filling, :row)
}
