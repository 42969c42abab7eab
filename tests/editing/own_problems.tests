// Where a problem goes that the caller gives by its position in an updated record.
import formpairs { Edit, Field, Saved, Schema, UnknownName }
import ../support/helpers { edited }
import ../support/orders { busy_edit, edit_league }

fn rejected(take form: Edit, path: Str) -> Text {
  form.reject(path, "is wrong")
  expect form.json() is none
  problem = form.problems.last() else panic("it was just added")
  expect form.messages(problem.name) == ["is wrong"]
  problem.name
}

test "a problem has its row's label, or is on the list if the row wasn't sent" {
  (path, name) = each(
    ("items[0].qty", "items"),
    ("items[1].qty", "items[2].qty"),
    ("items[2].qty", "items[8].qty"),
    ("items[0]", "items"),
    ("items[2]", "items[8]"),
    ("note", "note"),
    ("", ""),
  )

  expect rejected(busy_edit(), path) == name
}

test "in nested lists, it's on the outermost one whose row wasn't sent" {
  (path, name) = each(
    ("teams[0].users[1].mail", "teams[4].users[6].mail"),
    ("teams[0].users[0].mail", "teams[4].users"),
    ("teams[1].users[0].mail", "teams"),
  )

  expect rejected(edit_league(:all, "teams[4].id=red&teams[4].users[6].id=2"), path) == name
}

test "it may be about a saved member outside the schema" {
  expect rejected(busy_edit(), "paid") == "paid"
  expect rejected(busy_edit(), "items[1].price") == "items[2].price"
}

test "or about a field that was left blank, and is still missing" {
  schema = Schema.new([Field.group("home", [Field.single("city", :text)])])
  form = edited(Saved.from_json(schema, "\{}"), :all, "home.city=")
  expect rejected(form, "home.city") == "home.city"
}

test "a path that leads nowhere is the caller's mistake" {
  path = each(
    "items[3].qty",
    "items[].qty",
    "items.qty",
    "items[2].price",
    "items[0].x",
    "note.x",
    "[0]",
  )
  expect rejected(busy_edit(), path) fails UnknownName { name } and name == path
}
