// Editing a list in which the note names a row by its label.
import ../support/helpers { described }
import ../support/orders { blue, edit_league, edit_order, league_with, order, red }

const only_jam: List<Text> = ["items[1].id", "items[1].gift", "items[1].remove"]

test "a row that's named by its label can be changed" {
  expect edit_order(only_jam, "items[1].id=17&items[1].gift=on").json()
    == order().replace("false", "true")
}

test "another row's key can't be sent in its place" {
  form = edit_order(only_jam, "items[1].id=41" + each("", "&items[1].remove=on"))
  expect described(form.problems) == ["items[1].id doesn't match a saved row"]
}

test "that holds for every row of the list, even beside a name that covers it all" {
  note: List<Text> = ["items[1].gift", each("items", "items[].id")]
  label = each("2", "00", "7")
  form = edit_order(note, "items[{label}].id=41&items[{label}].sku=tea&items[{label}].qty=2")
  expect described(form.problems) == ["items[{label}].id doesn't match a saved row"]
}

test "a row that has already gone can still be removed" {
  expect edit_order(only_jam, "items[1].id=99&items[1].remove=on").json() == order()
}

test "a label in every team fixes the users' labels, and not the teams'" {
  note: List<Text> = ["teams[].id", "teams[].users[].id", "teams[].users[0].mail"]
  expect edit_league(:only(note), "teams[7].id=blue&teams[7].users[0].id=3").json()
    == league_with([red, blue.replace("true", "false")])
  expect described(edit_league(:only(note), "teams[7].id=red&teams[7].users[0].id=2").problems)
    == ["teams[7].users[0].id doesn't match a saved row"]
}

test "a label in one team fixes the teams' labels, and not those of another team's users" {
  note: List<Text> = ["teams", "teams[0].users[1]"]
  expect edit_league(:only(note), "teams[1].id=blue&teams[1].users[5].id=3").problems == []
  expect described(edit_league(:only(note), "teams[2].id=blue").problems)
    == ["teams[2].id doesn't match a saved row"]
}
