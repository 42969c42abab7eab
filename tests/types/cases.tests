// What `to` does when a field of the form picks one of a type's cases.
import format { Flat }
import formpairs { Field, Saved, Schema }
import json { Json }
import url
import ../support/helpers { decoded, described, refusals }
import ../support/samples { Payment }

type Brand = visa | amex
data Card { number: Text, brand: Brand, save: Bool }
data Checkout is Json { pay: Payment<Card> }
data Split is Json { pays: List<Payment<Card>> }

const payment: List<Field> = [
  Field.single("kind", :choice(["card", "cash"]), required: true),
  Field.single("number", :text),
  Field.single("brand", :choice(["visa", "amex"]), starts_as: "visa"),
  Field.checkbox("save"),
]

const pay = Field.group("pay", payment)

fn problems<T: Json + Owned>(field: Field, body: Str) -> List<Text> {
  refusals<T>(decoded([field], :all, body))
}

fn unwanted(name: Str) -> List<Text> { ["{name} must be left blank for this choice"] }

test "picking cash skips the card's fields if they were left alone" {
  var submission =
    decoded([pay], :all, each("pay.kind=cash&pay.number=&pay.brand=visa", "pay.kind=cash"))
  expect submission.to<Checkout>() == Checkout { pay: :cash }
  expect submission.problems == []
}

test "picking a card reads them" {
  var submission = decoded([pay], :all, "pay.kind=card&pay.number=4242&pay.brand=visa")
  expect submission.to<Checkout>()
    == Checkout { pay: :card(Card { number: "4242", brand: :visa, save: false }) }
}

test "the JSON still has what `to` skipped" {
  var submission = decoded([pay], :all, "pay.kind=cash&pay.brand=visa")
  expect submission.to<Checkout>() is not none
  expect submission.json() == `{"pay":{"kind":"cash","number":null,"brand":"visa","save":false}}`
}

test "the first of another case's fields that was filled in is a problem" {
  var submission = decoded([pay], :all, "pay.kind=cash&pay.save=on&pay.number=4242&pay.brand=visa")
  expect submission.to<Checkout>() is none
  expect described(submission.problems) == unwanted("pay.number")
  expect submission.raw.text("pay.number") == "4242"
  expect problems<Checkout>(pay, "pay.kind=cash&pay.brand=amex") == unwanted("pay.brand")
}

test "in a list, that problem has the row's label" {
  body = "pays[2].kind=cash&pays[5].kind=&pays[8].kind=cash&pays[8].save=on"
  expect problems<Split>(Field.rows("pays", payment), body) == unwanted("pays[8].save")
}

test "a field that no case has is the caller's mistake, whatever else was filled in" {
  with_memo = Field.group("pay", payment + [Field.single("memo", :text)])
  body = "pay.kind=cash&pay.memo=" + each("", "&pay.number=4242")
  expect problems<Checkout>(with_memo, body) fails json.Error { path: "pay.memo", .. }
}

type Bill = now(Checkout) | split(Split) | later

Bill is Json { tag = :member("when") }

test "so is one inside a group or a kept row that only another case has" {
  inner = payment + [Field.single("memo", :text)]
  (field, body, name) = each(
    (Field.group("pay", inner), "pay.kind=cash", "pay.memo"),
    (Field.rows("pays", inner), "pays[4].kind=cash", "pays[4].memo"),
  )

  var submission = decoded([Field.single("when", :text), field], :all, "when=later&{body}")
  expect submission.to<Bill>() fails json.Error { path, .. } and path == name
  expect submission.problems == []
}

test "a field that wasn't shown is neither a problem nor a mistake" {
  with_memo = Field.group("pay", payment + [Field.single("memo", :text)])
  var submission = decoded([with_memo], :only(["pay.kind"]), "pay.kind=cash&pay.number=4242")
  expect submission.to<Checkout>() == Checkout { pay: :cash }
}

test "the schema's formats and `required` apply whichever case is picked" {
  needy = Field.group("pay", [payment[0], Field.single("number", :text, required: true)])
  expect problems<Checkout>(needy, "pay.kind=cash") == ["pay.number is required"]
  expect problems<Checkout>(pay, "pay.kind=cash&pay.brand=x")
    == ["pay.brand must be one of the choices"]
}

test "if no case is picked, the problem is on the choice" {
  loose = Field.group("pay", [Field.single("number", :text), Field.single("kind", :text)])
  expect problems<Checkout>(loose, "pay.number=4242") == ["pay.kind is required"]
  expect problems<Checkout>(loose, "pay.number=4242&pay.kind=x")
    == ["pay.kind must be card or cash"]
}

test "a value that the type refuses is the one problem, even beside a field that should be blank" {
  body = "pays[2].kind=cash&pays[2].save=on&pays[8].kind=card&pays[8].brand=visa"
  expect problems<Split>(Field.rows("pays", payment), body) == ["pays[8].number is required"]
}

data Both is Json { pays: (json.Tree, Payment<Card>) }

test "each row of a tuple goes by its own type" {
  body = "pays[2].kind=cash&pays[2].save=on&pays[8].kind=cash"
  expect problems<Both>(Field.rows("pays", payment), body) == []
  expect problems<Both>(Field.rows("pays", payment), "{body}&pays[8].save=on")
    == unwanted("pays[8].save")
}

data Voucher { rest: json.Unknown }
type Open = card(Card) | cash | voucher(Voucher) | other(json.Unknown)
data Tipped is Json { how: Flat<Open>, tip: Int }

Open is Json { tag = :member("kind") }

test "a case that keeps unknown names has every field that isn't declared beside its variant" {
  texts = ["kind", "number", "memo"].map(name => Field.single(name, :text))
  open = Field.group("pay", texts + [Field.single("tip", :integer)])
  name = each("pay.number", "pay.memo")

  var kept = decoded([open], :all, "pay.kind={each("voucher", "cheque")}&pay.tip=1&{name}=4242")
  expect kept.to<Map<Text, Tipped>>() is some(read) and json.encode(read).contains("4242")
  expect problems<Map<Text, Tipped>>(open, "pay.kind=cash&pay.tip=1") == []
  expect problems<Map<Text, Tipped>>(open, "pay.kind=cash&pay.tip=1&{name}=4242") == unwanted(name)
}

type Day = gala(Card) | closed

Day is Json {
  tag = :member("day")
  gala as "2027-01-31"
}

test "a date picks a case as a text does" {
  dated = Field.group("pay", payment[1..] + [Field.single("day", :date)])
  expect problems<Map<Text, Day>>(dated, "pay.day=2027-01-31&pay.number=1&pay.brand=visa") == []
}

type Route = left(Turn) | right(Turn) | stop
data Turn is Json { next: Box<Route> }

Route is Json { tag = :member("way") }

test "cases that contain their own variant don't double the work at each depth" {
  way = Field.single("way", :text)
  var next = Field.group("next", [way])
  for _ in 0..50 { next = Field.group("next", [way, next]) }

  body = "next.way=left&next.next.way=stop"
  expect problems<Turn>(next, body) == []
  expect problems<Turn>(next, "{body}&next.next.next.way=left") == unwanted("next.next.next.way")
}

data Parcel { id: Int?, kg: Int? }
data Parcels { boxes: List<Parcel> }
type Delivery = post(Parcels) | collect

Delivery is Json { tag = :member("by") }

test "another case's list is one problem, and none if its rows are blank, with or without an edit" {
  parcel = [Field.single("id", :integer), Field.single("kg", :integer)]
  schema = Schema.new([Field.single("by", :text), Field.rows("boxes", parcel, key: "id")])
  saved = Saved.from_json(schema, `{"by":"post","boxes":[{"id":1,"kg":5}]}`)
  (body, delivery, expected) = each<(Str, Delivery?, List<Text>)>(
    ("by=collect&boxes[2].kg=1&boxes[7].kg=3", none, unwanted("boxes")),
    ("by=collect&boxes[2].kg=&boxes[7].kg=", some(:collect), []),
  )

  var submission = formpairs.decode(schema, :all, url.parse_query(body))
  expect submission.to<Delivery>() == delivery
  expect described(submission.problems) == expected

  var form = formpairs.decode_edit(saved, :all, url.parse_query(body))
  expect form.to<Delivery>() == delivery and form.problems == submission.problems
}
