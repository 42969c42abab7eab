// The record that a form is decoded to, or its problems.
import formpairs { Field, Submission }
import ../support/helpers { decoded, described }

fn profile(body: Str) -> Submission {
  fields: List<Field> = [
    Field.single("name", :text, required: true),
    Field.checkbox("news"),
    Field.multiple("diet", :choice(["vegan", "halal"])),
    Field.group("home", [Field.single("floor", :integer)]),
  ]

  decoded(fields, :all, body)
}

test "pairs in any order become a nested record in the schema's order" {
  submission = profile("diet=halal&home.floor=3&name=Ann&diet=vegan")
  record = submission.record() else panic("the form is valid")
  expect record.members.map(member => member.field) == ["name", "news", "diet", "home"]
  expect record.get("name") is some(:single(:text("Ann")))
  expect record.get("news") is some(:bool(false))
  expect record.get("diet") is some(:multiple([:text("halal"), :text("vegan")]))
  expect record.get("home") is some(:group(home))
    and home.get("floor") is some(:single(:integer(3)))
}

test "names outside the schema change nothing" {
  submission = profile("name=Ann&is_admin=1&home.owner=Bo&home=x&name[0]=Cy")
  expect submission.record() == profile("name=Ann").record()
  expect submission.record() is some(record) and record.get("is_admin") is none
  expect submission.raw.ignored.keys() == ["is_admin", "home.owner", "home", "name[0]"]
}

test "a rejected form has all of its problems and its text, and no record" {
  submission = profile("home.floor=third&diet=keto&news=on")
  expect submission.record() is none
  expect described(submission.problems)
    == ["name is required", "diet must be one of the choices", "home.floor must be a whole number"]

  expect submission.raw.text("home.floor") == "third" and submission.raw.is_ticked("news")
}
