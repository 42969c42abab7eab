// What a removal box does in an edit.
import ../support/helpers { described, edited }
import ../support/orders {
  busy_edit, edit_league, edit_order, figs, jam, league_with, order, order_with, red, saved_order,
}

const note: List<Text> = ["items[].id", "items[].qty", "items[].remove"]

test "a ticked box removes its row, whatever else is in it" {
  form = busy_edit()
  expect form.problems == []
  expect form.json() == order_with([
    jam,
    figs.replace("true", "false"),
    `{"id":null,"sku":"rye","qty":2,"gift":false}`,
  ])
}

test "the raw text still has the rows that were removed" {
  form = busy_edit()
  expect form.raw.labels("items") == ["0", "2", "5", "6", "8"]
  expect form.raw.text("items[0].qty") == "lots" and form.raw.is_ticked("items[0].remove")
}

test "a row that has already gone is no problem" {
  form = edit_order(note, "items[12].id=99&items[12].remove=on")
  expect form.json() == order() and form.problems == []
}

test "a removed row's key can have any other problem" {
  (keys, problem) = each(
    ("items[2].id=x", "must be a whole number"),
    ("items[2].id=41&items[2].id=17", "was sent with different values"),
    ("items[1].id=41&items[1].qty=2&items[2].id=41", "doesn't match a saved row"),
    ("items[1].id=99&items[1].remove=on&items[2].id=99", "doesn't match a saved row"),
  )

  expect described(edit_order(note, "{keys}&items[2].remove=on").problems)
    == ["items[2].id {problem}"]
}

test "a required list can't lose its last row" {
  form = edit_order(
    note,
    "items[0].id=41&items[0].remove=on&items[1].id=17&items[1].remove=on"
      + "&items[2].id=30&items[2].remove=on",
  )

  expect described(form.problems) == ["items is required"]
}

test "a row goes with all that's inside it" {
  form = edit_league(
    :all,
    "teams[0].id=red&teams[0].users[1].id=2&teams[1].id=blue&teams[1].remove=on"
      + "&teams[1].users[0].id=x",
  )

  expect form.json() == league_with([red.replace(`2,"mail":true`, `2,"mail":false`)])
}

test "a box that wasn't shown, or that has a mistake, removes nothing" {
  expect edit_order(["items[].id"], "items[0].id=41&items[0].remove=on").json() == order()

  form = edit_order(note, "items[0].id=41&items[0].qty=2&items[0].remove=on&items[0].remove=x")
  expect described(form.problems) == ["items[0].remove must be ticked or left unticked"]
}

test "a ticked box fails if its row's key wasn't shown" {
  expect edit_order(["items[].remove"], "items[0].remove=on") fails :key_not_shown("items[0].id")
}

test "the box is never in the result, even if it was saved" {
  saved = saved_order(`{"items":[{"id":1,"remove":true},{"remove":false,"id":2}]}`)
  expect edited(saved, :only(["items[].id", "items[].remove"]), "items[0].id=1").json()
    == `{"items":[{"id":1},{"id":2}]}`
}
