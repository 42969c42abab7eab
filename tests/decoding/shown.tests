// Only what the page showed is in the record.
import formpairs { Controls, Field, Record, Submission, UnknownName }
import ../support/helpers { decoded, names_of }

fn settings(shown: Controls, body: Str) -> Submission {
  fields: List<Field> = [
    Field.single("name", :text, required: true),
    Field.checkbox("news"),
    Field.checkbox("is_admin"),
    Field.multiple("diet", :choice(["vegan", "halal"])),
    Field.group("alerts", [Field.checkbox("mail"), Field.checkbox("phone")]),
  ]

  decoded(fields, shown, body)
}

fn record_of(shown: Controls, body: Str) -> Record {
  settings(shown, body).record() else panic("the form is valid")
}

test "a missing box is false only if it was shown" {
  record = record_of(:only(["news"]), "")
  expect record.get("news") is some(:bool(false))
  expect record.get("is_admin") is some(:not_shown)
}

test "missing choices are an empty list only if they were shown" {
  expect record_of(:only(["diet"]), "").get("diet") is some(:multiple([]))
  expect record_of(:only(["news"]), "").get("diet") is some(:not_shown)
}

test "a control is required only if it was shown" {
  expect names_of(settings(:only(["name"]), "").problems) == ["name"]
  expect record_of(:only([]), "").members.all(member => member.value is :not_shown)
}

test "a control that wasn't shown can't be submitted" {
  submission = settings(:only(["news"]), "is_admin=1&diet=keto")
  expect submission.record() is some(record) and record.get("is_admin") is some(:not_shown)
  expect submission.raw.ignored.keys() == ["is_admin", "diet"]
}

test "a group can be shown whole or in part" {
  expect record_of(:only(["alerts"]), "").get("alerts") is some(:group(whole))
    and whole.members.map(member => member.value) == [:bool(false), :bool(false)]

  expect record_of(:only(["alerts.phone"]), "alerts.mail=on").get("alerts") is some(:group(part))
    and part.members.map(member => member.value) == [:not_shown, :bool(false)]
}

test "a misspelled name in the note is the caller's mistake" {
  name = each("new", "", "alerts.", "alerts.post", "news.x", "alerts[]")
  expect settings(:only([name]), "") fails UnknownName { .. }
}
