// A type's default never unticks a box that wasn't shown.
import format
import formpairs { Field, Submission }
import json { Json }
import ../support/helpers { decoded }
import ../support/unticking { Form, unticked }

fn settings(shown: List<Text>, body: Str = "") -> Submission {
  item = [Field.single("kind", :text), Field.checkbox("news")]
  inner = item[..] + [Field.multiple("topics", :choice(["sales", "tips"]))]
  decoded(inner + [Field.group("alerts", inner), Field.rows("items", item)], :only(shown), body)
}

fn page(shown: List<Text>, body: Str = "") -> Form { :submitted(settings(shown, body)) }

type Consent = distinct Bool

data Unticked is Json { kind: Text?, news: Bool = false }
data Optional is Json { news: Bool? = false }
data Wrapped is Json { news: Consent = Consent(false) }
data Renamed { wants_news: Bool = false }
data Flattened is Json { rest: format.Flat<Unticked> }

Renamed is Json {
  wants_news as "news"
  omits_defaults = true
}

test "a type's default can't untick a box that wasn't shown" {
  expect unticked<Unticked>(page([])) == "news"
  expect unticked<Optional>(page([])) == "news"
  expect unticked<Wrapped>(page([])) == "news"
  expect unticked<Renamed>(page([])) == "news"
  expect unticked<Flattened>(page([])) == "news"
}

test "the same type is fine for a page that showed the box" {
  var ticked = settings(["news"], "news=on"), left = settings(["news"])
  expect ticked.to<Unticked>()?.news == true and left.to<Unticked>()?.news == false
}

data Nested is Json { alerts: Unticked?, items: List<Unticked> = [] }
data Whole is Json { alerts: Unticked = Unticked { kind: none } }

test "nor can it in a group or a row, or by a default for the whole group" {
  expect unticked<Nested>(page(["alerts.kind"])) == "alerts.news"
  expect unticked<Whole>(page([])) == "alerts"
  expect unticked<Nested>(page([])) is none

  body = "items[2].kind=a&items[7].kind=b"
  expect unticked<Nested>(page(["items[].kind", "items[2].news"], body)) == "items[7].news"
  expect unticked<Nested>(page(["items[].kind", "items[2].news", "items[7]"], body)) is none
}

type Tagged = mail(Optional) | never_ask
type Named = alerts(Unticked) | nothing
type Untagged = one(Unticked) | many(List<Untagged>)

Tagged is Json { tag = :member("kind") }
Named is Json
Untagged is Json { tag = :untagged }

test "nor inside a variant or a Map" {
  expect unticked<Tagged>(page(["kind"], "kind=mail")) == "news"
  expect unticked<Named>(page(["alerts.kind"])) == "alerts.news"
  expect unticked<Untagged>(page(["kind"])) == "news"
  expect unticked<Map<Text, Unticked>>(page(["alerts.kind"])) == "alerts.news"
}

data Topics is Json { topics: List<Text> = [] }
data AllTopics is Json { alerts: Topics = Topics {} }

test "nor can it untick boxes that share a name" {
  expect unticked<Topics>(page([])) == "topics"
  expect unticked<AllTopics>(page([])) == "alerts"
  expect unticked<Topics>(page(["topics"])) is none
}

data Switches is Json { alerts: Map<Text, Bool> = Map.of_pairs([("news", false)]) }
data NoSwitches is Json { alerts: Map<Text, Bool> = Map() }

test "nor by a Map that has the box in it, which can't be told from an empty one" {
  expect unticked<Switches>(page([])) == "alerts"
  expect unticked<NoSwitches>(page([])) == "alerts"
}

data Others is Json { kind: Text = "guest", news: Bool = true, items: List<Unticked> = [] }

test "a default that unticks nothing is still taken" {
  var submission = settings([])
  expect submission.to<Others>() == Others {}
  expect unticked<Map<Text, Bool>>(page(["news"])) is none
  expect unticked<json.Tree>(page(["alerts.kind"])) is none
}

type Secret { text: Text }

Secret is format.Confidential

data SignIn is Json { kind: Secret, news: Bool? }

test "a type that can't be written as JSON can still be read" {
  expect unticked<SignIn>(page(["kind"], "kind=hunter2")) is none
}
