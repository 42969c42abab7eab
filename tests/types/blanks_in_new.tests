// Controls that are left blank in something that an edit creates.
import format { Flat }
import formpairs { Controls, Field, Saved, Schema }
import json { Json }
import ../support/helpers { edited }

data Mail { to: Text, topics: List<Text> = ["news"], every: Int? = 5 }
type How = mail(Mail) | off
data Alerts is Json { how: How }
data Optional is Json { how: Mail? }

How is Json { tag = :member("kind") }

const kind = Field.single("kind", :text)
const topics = Field.multiple("topics", :choice(["news", "ads"]))
const mail: List<Field> = [Field.single("to", :text), topics, Field.single("every", :integer)]

const plain_mail = Mail { to: "a", topics: [], every: none }

fn edit_how<T: Json + Owned>(
  fields: List<Field>,
  saved: Str,
  body: Str,
  shown: Controls = :all,
) -> T? {
  schema = Schema.new([Field.group("how", fields)])
  var form = edited(Saved.from_json(schema, "\{\"how\":{saved}}"), shown, body)
  form.to<T>()
}

test "a newly picked case gets no default for what was left blank" {
  saved = each(`{"kind":"off"}`, `{"kind":"off","topics":null,"every":null}`)
  expect edit_how<Alerts>(mail + [kind], saved, "how.kind=mail&how.to=a&how.every=")
    == Alerts { how: :mail(plain_mail) }
}

fn edit_optional(body: Str) -> Optional? {
  saved = Saved.of(Schema.new([Field.group("how", mail)]), Optional { how: none })
  var form = edited(saved, :all, body)
  form.to<Optional>()
}

test "nor does a group that the edit creates" {
  expect edit_optional("how.to=a&how.every=") == Optional { how: plain_mail }
}

test "a group that gets no member stays out" {
  expect edit_optional("how.to=&how.every=") == Optional { how: none }
}

test "what's missing from the case that was saved stays so, and so does what wasn't shown" {
  body = "how.kind=mail&how.to=a&how.every="
  expect edit_how<Alerts>(mail + [kind], `{"kind":"mail","to":"b"}`, body)
    == Alerts { how: :mail(Mail { to: "a" }) }

  shown = Controls.only(["how.kind", "how.to", "how.topics"])
  expect edit_how<Alerts>(mail + [kind], `{"kind":"off"}`, body, shown)
    == Alerts { how: :mail(Mail { to: "a", topics: [] }) }
}

data Titled { title: Text = "Dr", how: Flat<How> }
data Flattened is Json { how: Titled }

test "beside a flattened case that's newly picked, a saved record's own fields aren't new" {
  fields = mail + [kind, Field.single("title", :text)]
  expect edit_how<Flattened>(fields, `{"kind":"off"}`, "how.kind=mail&how.to=a")?.how
    == Titled { how: Flat(How.mail(plain_mail)) }
}

data Login { user: Text?, token: Text? = "guest" }
type Server = smtp(Login) | imap(Login)
data Account is Json { how: Server }

Server is Json { tag = :member("kind") }

fn to_imap(saved: Str) -> Server? {
  fields: List<Field> = [kind, Field.single("user", :text), Field.secret("token")]
  edit_how<Account>(fields, saved, "how.kind=imap&how.user=&how.token=")?.how
}

test "a blank secret keeps a saved one, and is otherwise a blank like any other" {
  expect to_imap(`{"kind":"smtp","user":"","token":"t"}`) == :imap(Login { user: none, token: "t" })
  expect to_imap(`{"kind":"smtp"}`) == :imap(Login { user: none, token: none })
}

data Topics { topics: List<Text> = ["news"] }
data Limit { every: Int? = 5 }
data Row { id: Int? }

data Digest {
  needed: Topics,
  optional: Topics?,
  ticked: Topics = Topics {},
  limit: Limit = Limit {},
  rows: List<Row> = [Row { id: 1 }],
}

type Plan = digest(Digest) | off
data Plans is Json { how: Plan }

Plan is Json { tag = :member("kind") }

test "inside something new, a group stays out unless it's needed or its default could tick a box" {
  fields = ["needed", "optional", "ticked"].map(name => Field.group(name, [topics])) + [
    kind,
    Field.group("limit", [Field.single("every", :integer)]),
    Field.rows("rows", [Field.single("id", :integer)], key: "id"),
  ]

  unticked = Topics { topics: [] }
  saved = each(`{"kind":"off"}`, `{"kind":"off","needed":null,"optional":null}`)
  expect edit_how<Plans>(fields, saved, "how.kind=digest")?.how
    == :digest(Digest { needed: unticked, optional: none, ticked: unticked, rows: [] })
}

data Rule { id: Int?, every: Int? = 5 }
data Rules { rules: List<Rule> }
type Cadence = daily(Rules) | weekly(Rules)
data Schedule is Json { plan: Cadence }

Cadence is Json { tag = :member("kind") }

fn edit_cadence(picked: Str) -> Cadence? {
  rule = [Field.single("id", :integer), Field.single("every", :integer)]
  schema = Schema.new([Field.group("plan", [kind, Field.rows("rules", rule, key: "id")])])
  saved = Saved.from_json(schema, `{"plan":{"kind":"daily","rules":[{"id":1}]}}`)
  var form = edited(saved, :all, "plan.kind={picked}&plan.rules[0].id=1&plan.rules[0].every=")
  form.to<Schedule>()?.plan
}

test "a saved row gets no default for a blank if it's carried into a newly picked case" {
  expect edit_cadence("weekly") == :weekly(Rules { rules: [Rule { id: 1, every: none }] })
  expect edit_cadence("daily") == :daily(Rules { rules: [Rule { id: 1, every: 5 }] })
}
