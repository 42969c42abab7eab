// Secrets, which can be replaced without being shown.
import formpairs { Controls, Edit, Field, Saved, Schema }
import json { Json }
import url
import ../support/helpers { described, edit_refusals, edited }

fn schema(required: Bool = false) -> Schema {
  hook = [
    Field.single("id", :integer),
    Field.single("url", :text, required: true),
    Field.secret("token", required),
    Field.checkbox("remove"),
  ]

  Schema.new([
    Field.single("host", :text, required: true),
    Field.group("mail", [Field.single("user", :text), Field.secret("password", required)]),
    Field.rows("hooks", hook, key: "id", removal_box: "remove"),
  ])
}

const paid = `{"id":4,"url":"/paid","token":"t-41"}`
const sent = `{"id":9,"url":"/sent","token":"t-97"}`

fn settings_with(hooks: [Str]) -> Text {
  `{"host":"mx1","mail":{"user":"ann","password":"plum-7"},"hooks":[` + hooks.join(",") + "]}"
}

fn settings() -> Text { settings_with([paid, sent]) }

fn edit_settings(note: List<Text>, body: Str, required: Bool = false) -> Edit {
  edited(Saved.from_json(schema(required), settings()), :only(note), body)
}

data Mail { user: Text?, password: Text? }
data Hook { id: Int?, url: Text, token: Text? }
data Settings is Json { host: Text, mail: Mail, hooks: List<Hook> }

test "the first showing has everything but the secrets" {
  saved = each(
    Saved.from_json(schema(), settings()),
    Saved.of(schema(), json.decode<Settings>(settings())),
  )

  raw = saved.first_showing()
  expect raw.text("host") == "mx1" and raw.text("mail.user") == "ann"
  expect raw.labels("hooks") == ["0", "1"] and raw.text("hooks[1].url") == "/sent"
  expect raw.texts(each("mail.password", "hooks[0].token", "hooks[1].token")) == []
}

test "it has the label of a row that has only a secret, and doesn't show what a secret starts as" {
  pins = Field.rows("pins", [Field.secret("pin", starts_as: "0000")])
  raw = Saved.from_json(Schema.new([pins]), `{"pins":[{"pin":"0000"},{}]}`).first_showing()
  expect raw.labels("pins") == ["0", "1"] and raw.texts(each("pins[0].pin", "pins[1].pin")) == []
}

test "a saved secret has to be a text" {
  text = settings().replace(`"plum-7"`, "7")
  expect Saved.from_json(schema(), text) fails :wrong_kind("mail.password")
}

test "a secret that's typed replaces the saved one, with its spaces" {
  form = edit_settings(["mail"], "mail.user=ann&mail.password=+pear+8")
  expect form.json() == settings().replace("plum-7", " pear 8")
}

test "it does so even if only their line breaks differ" {
  saved = Saved.from_json(schema(), `{"mail":{"password":"a\nb"}}`)
  form = edited(saved, :only(["mail.password"]), "mail.password=a%0D%0Ab")
  expect form.json() == `{"mail":{"password":"a\r\nb"}}`
}

test "the result has the secrets that weren't shown, as JSON and as the caller's type" {
  var form = edit_settings(["host"], "host=mx2&mail.password=x")
  expected = settings().replace("mx1", "mx2")
  expect form.json() == expected and form.to<Settings>() == json.decode<Settings>(expected)
  expect form.raw.ignored.keys() == ["mail.password"]
}

test "a row's secret is replaced, and a new row has its own" {
  form = edit_settings(
    ["hooks"],
    "hooks[1].id=9&hooks[1].url=/sent&hooks[1].token=t-98"
      + "&hooks[2].id=&hooks[2].url=/lost&hooks[2].token=t-12",
  )

  lost = `{"id":null,"url":"/lost","token":"t-12"}`
  expect form.json() == settings_with([paid, sent.replace("t-97", "t-98"), lost])
}

test "a rejected form has the secret that was typed, and no other" {
  form = edit_settings(["host", "mail.password"], "host=&mail.password=pear-8")
  expect described(form.problems) == ["host is required"]
  expect form.raw.texts("mail.password") == ["pear-8"] and form.raw.texts("hooks[0].token") == []
}

test "two different secrets are a problem" {
  form = edit_settings(["host", "mail.password"], "host=mx1&mail.password=a&mail.password=b")
  expect described(form.problems) == ["mail.password was sent with different values"]
}

test "without a saved record, a secret is an ordinary text" {
  body = "host=mx1&mail.user=bo"
  filled = formpairs.decode(schema(), :all, url.parse_query("{body}&mail.password=fig-2"))
  expect filled.json() == `{"host":"mx1","mail":{"user":"bo","password":"fig-2"},"hooks":[]}`

  blank = formpairs.decode(schema(required: true), :all, url.parse_query(body))
  expect described(blank.problems) == ["mail.password is required"]
}

test "a secret that's left blank stays as saved, even if it's required" {
  blank = each("", "&mail.password=", "&mail.password=+&mail.password=&hooks[0].token=%0D%0A")
  body = "mail.user=ann&hooks[0].id=4&hooks[0].url=/paid{blank}"
  var form = edit_settings(["mail", "hooks"], body, required: each(false, true))
  expect form.json() == settings() and form.to<Settings>() == json.decode<Settings>(settings())
}

test "it stays with its row's key, whatever label that's sent under" {
  body = "hooks[0].id=9&hooks[0].url=/new&hooks[0].token=&hooks[1].id=4&hooks[1].remove=on"
  expect edit_settings(["hooks"], body).json() == settings_with([sent.replace("/sent", "/new")])
}

test "a new row gets no saved secret, even under a saved row's label" {
  body = "hooks[0].id=&hooks[0].url=/paid&hooks[0].token="
  expect edit_settings(["hooks"], body).json()
    == settings_with([paid, sent, `{"id":null,"url":"/paid","token":null}`])
  expect described(edit_settings(["hooks"], body, required: true).problems)
    == ["hooks[0].token is required"]
}

test "where none is saved, a blank changes nothing, or is a problem if one is required" {
  text = each(
    "\{}",
    `{"mail":null}`,
    `{"mail":{}}`,
    `{"mail":{"password":null}}`,
    `{"mail":{"password":" "}}`,
  )

  shown = Controls.only(["mail.password"])
  expect edited(Saved.from_json(schema(), text), shown, "mail.password=").json() == text
  expect described(
    edited(Saved.from_json(schema(required: true), text), shown, "mail.password=").problems
  ) == ["mail.password is required"]
}

type Long = Text where it.size > 20
type Fruit = apple | pear
data Vault<Secret> { secret: Secret }

Vault<Secret: Json + Owned> is Json

fn vault_refusals<Secret: Json + Owned>() -> List<Text> {
  saved = Saved.from_json(Schema.new([Field.secret("secret")]), `{"secret":"plum-7"}`)
  edit_refusals<Vault<Secret>>(edited(saved, :all, "secret="))
}

test "a type's refusal of a saved secret doesn't quote it" {
  expect vault_refusals<Long>() == ["secret must have at least 21 bytes"]
  expect vault_refusals<Fruit>() == ["secret must be apple or pear"]
}

data Password { password: Text }
type Login = password(Password) | anonymous
data Account is Json { login: Login }

Login is Json { tag = :member("kind") }

test "a saved secret doesn't stop another case from being picked, but one that's typed does" {
  login = Field.group("login", [Field.single("kind", :text), Field.secret("password")])
  saved = Saved.of(Schema.new([login]), Account { login: :password(Password { password: "plum" }) })

  var blank = edited(saved, :all, "login.kind=anonymous&login.password=")
  expect blank.to<Account>() == Account { login: :anonymous }
  expect blank.json() == `{"login":{"kind":"anonymous","password":"plum"}}`

  var typed = edited(saved, :all, "login.kind=anonymous&login.password=pear")
  expect typed.to<Account>() is none
  expect described(typed.problems) == ["login.password must be left blank for this choice"]
}
