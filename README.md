# formpairs
A browser submits a form as a flat list of names and texts, and it has some odd habits. It sends
nothing for an unticked box, it repeats a name for each choice, and its rows may have gaps in their
numbering. This Stet package turns that list into a value of your own type. If the form has
mistakes, you get the problems and the text that was typed, so that you can show the form again.

Add it with `stet add DIR forms/formpairs`, where DIR is this folder.

## Decoding a form
You give `decode` three things. The *schema* lists the form's fields. The *note* says which controls
the page showed, so that a box that was left unticked can be told from one that wasn't there. The
*pairs* are what the browser sent.

```stet
import forms/formpairs { Field, Schema }
import json { Json }
import url

data Item { sku: Text, qty: Int, gift: Bool }
data Order is Json { name: Text, rush: Bool?, items: List<Item> }

fn handle(schema: Schema, body: Str) {
  // This page didn't show the box for a rush order.
  var form = formpairs.decode(schema, :only(["name", "items"]), url.parse_query(body))
  if form.to<Order>() is some(order) { Console.print(json.encode(order)) }
  for problem in form.problems { Console.print("{problem}, not {form.raw.text(problem.name)}") }
}

fn main() {
  item = [
    Field.single("sku", :text, required: true),
    Field.single("qty", :integer, required: true),
    Field.checkbox("gift"),
  ]

  schema = Schema.new([
    Field.single("name", :text, required: true),
    Field.checkbox("rush"),
    Field.rows("items", item),
  ])

  handle(schema, "name=Ann&items[3].sku=&items[3].qty=&items[7].sku=tea&items[7].qty=2&price=0")
  handle(schema, "name=Ann&items[7].sku=tea&items[7].qty=two")
}
```
```text
{"name":"Ann","items":[{"sku":"tea","qty":2,"gift":false}]}
items[7].qty must be a whole number, not two
```
In the first form, the blank row is dropped, and `price` is ignored because the schema lacks it.
`gift` is false because it was shown and left unticked, while `rush` has no value because it wasn't
shown. In the second, the problem has the row's *label*, 7, so you can put it beside its control.

demo/main.stet also shows a rejected form again as HTML. Build it with
`stet build demo/main.stet -o tmp/demo`, and run `tmp/demo` or `tmp/demo 'name=Ann'`.

## Editing a saved record
To edit a record, wrap it in a `Saved` and draw the page from its `first_showing`. When the form
comes back, `decode_edit` gives you the whole updated record, in which whatever the page didn't show
is as it was saved. Each list needs a `key`, which tells its rows apart, and may have a box that
removes a row.

```stet
import forms/formpairs { Field, Problem, Raw, Saved, Schema }
import json { Json }
import markup
import url

data Item { id: Int?, qty: Int, price: Int? }
data Order is Json { paid: Int, items: List<Item> }

// One template draws both the first showing and a form that was rejected.
fn page(raw: Raw, problems: [Problem]) -> Html {
  rows: List<Html> = raw.labels("items").map(label => {
    (id, qty, remove) = ("items[{label}].id", "items[{label}].qty", "items[{label}].remove")
    """
      <input type='hidden' name='{id}' value='{raw.text(id)}'>
      <input name='{qty}' value='{raw.text(qty)}'>
      <input type='checkbox' name='{remove}' checked={raw.is_ticked(remove)}>

      """
  })

  messages: List<Html> = problems.map(problem => "<p>{problem.text()}</p>")
  "<form method='post'>{messages}\n{rows}</form>"
}

fn main() {
  item = [
    Field.single("id", :integer),
    Field.single("qty", :integer, required: true),
    Field.checkbox("remove"),
  ]

  schema = Schema.new([Field.rows("items", item, key: "id", removal_box: "remove")])
  stored = `{"paid":20,"items":[{"id":41,"qty":2,"price":3},{"id":17,"qty":1,"price":4}]}`

  // Load the record, and draw its page. For a value of your own type, use `Saved.of`.
  saved = Saved.from_json(schema, stored)
  Console.print(page(saved.first_showing(), []).text())

  // When the form comes back, load the record again and decode with it.
  body = "items[0].id=41&items[0].remove=on&items[1].id=17&items[1].qty=5&items[2].qty=1"
  var form = formpairs.decode_edit(saved, :only(["items"]), url.parse_query(body))
  var order = form.to<Order>() else return Console.print(page(form.raw, form.problems).text())

  // Give each new row a key, and store the whole order.
  var next_id = 42
  for edit row in order.items {
    if row.id is none {
      row.id = next_id
      next_id += 1
    }
  }

  Console.print(json.encode(order))
}
```
```text
<form method='post'>
<input type='hidden' name='items[0].id' value='41'>
<input name='items[0].qty' value='2'>
<input type='checkbox' name='items[0].remove' >
<input type='hidden' name='items[1].id' value='17'>
<input name='items[1].qty' value='1'>
<input type='checkbox' name='items[1].remove' >
</form>
{"paid":20,"items":[{"id":17,"qty":5,"price":4},{"id":42,"qty":1}]}
```
Row 41 is removed, row 17 has its new quantity, and the row with no key is added. `paid` and `price`
aren't in the schema, so they stay as they were.

## The finer rules
What's wrong with a form is a *problem*, which you show to whoever sent it. A mistake in your
program, such as a misspelled name in the note, makes the call *fail*. NOTES.md has the rarer cases.

### The schema
| Field | Its names in the form | If it was shown and nothing was sent |
|-|-|-|
| `Field.single(name, format)` | `qty` | blank |
| `Field.secret(name)` | `password`, a text whose saved value is [never shown](#secrets) | blank |
| `Field.multiple(name, format)` | `tags`, any number of times | an empty list |
| `Field.checkbox(name)` | `gift` | false |
| `Field.group(name, fields)` | `home.city` | a record |
| `Field.rows(name, fields)` | `items[7].qty`, where the label is any digits | an empty list |

A format is `:text`, `:integer`, `:decimal(places)`, `:date`, `:time` or `:choice(options)`. All
fields but a group take `required: true`.

A row that nobody touched is dropped. If your page fills something in for each new row, say so with
`starts_as` or `starts_ticked`. Give a row that's already saved a hidden id, so that it's never
taken for an untouched one.

### The note
Pass `:all`, or `:only(names)`. A name covers all that's inside it, and `items[].gift` means that
box in every row. List hidden inputs, and leave out disabled ones. Work the note out on the server,
and never take it from the form. A control that wasn't shown is `:not_shown` in the record. It isn't
required, and any pair for it is ignored.

A row that the note names by its label, as `users[9]` or `users[9].mail` does, counts as sent even
if it sends no pair, so unticking its only box gives false.

### The submission
| Call | What it gives |
|-|-|
| `to<T>()` | Your own type, or none if there's a problem. A `where` that refuses a value adds one. |
| `record()`, `json()` | The same data as a `Record` of typed `Value`s, or as JSON. |
| `problems`, `messages(name)` | What's wrong, under the names that were submitted. |
| `reject("items[0].qty", message)` | Adds your own problem. You give a row's position, and the problem has its label. |
| `raw.text(name)`, `raw.texts(name)`, `raw.is_ticked(name)` | What was sent, not escaped. |
| `raw.labels("items")` | The labels of the rows that were sent or named, in order, including blank rows. |
| `raw.ignored` | The names that weren't used. Look here if a control seems to have no effect. |

### Your type
Use `T?` for what may be blank or not be shown, or `T??` to tell those apart. A field that wasn't
shown takes its default, but `to` fails if that could untick a box, so write `Bool?` and not
`Bool = false`. The same goes for a multiple control, and for a group that has either. **Any other
default overwrites what's saved if you store the result over it,** so edit with `decode_edit`.

A field can pick a variant's case, as `kind` does for `card(Card) | cash` with
`tag = :member("kind")`. `to` skips the other cases' fields if they're empty or as they started.
Otherwise the first of them has the problem "must be left blank for this choice". The schema's
formats and `required` apply whichever case is picked, so let your type say that a card needs its
number.

### Edits
A saved record is shaped as `json()` writes it. Its first showing labels the rows 0, 1, 2 in their
saved order. Draw whatever that has, since a select that lacks the saved choice sends another one.
An `Edit` has all of a submission's calls but `record()`.

A shown control is checked as usual, and replaces its saved value if its answer changed. Clearing it
gives null or an empty list, and a shown box is always true or false.

A submitted row updates the saved row that has its key, and any other key "doesn't match a saved
row". Saved rows keep their order, and those that weren't sent stay. A ticked removal box removes
its row, and is never in the result.

A touched row with a blank key is new. New rows come last, with null keys, so make the key optional
in your type and fill it in before you save. A page can only add a row if it showed all that the row
requires. Otherwise the row's key has the problem "is required".

`Saved` fails if a value is the wrong kind of JSON for its field, or if a key is missing or
repeated. `decode_edit` fails if a shown list has no key, or if a row was touched whose key wasn't
shown. `to` fails if your type lacks a saved member, unless only a case that wasn't picked has it.

### Versions
If your type records versions, by `is_saved`, whatever a form creates is read as today's version.
That covers a whole new record, a new row, a newly picked case and a group that wasn't saved. Any
other saved object is read as the version that it states, along with what's typed into it.

If an older object has something new inside it, its own `upgrade` is handed that too, and may change
it. If the older version would read it as a record type that today's no longer uses, `to` gives the
problem "can't have anything new until the rest has been saved". To avoid both, read old JSON as
your type first, and use `Saved.of`.

`json()` knows nothing of your type's versions and defaults, so if your type has either, store what
`to` gives.

### Secrets
To keep a saved password or token off the page, use `Field.secret` in place of a single text. The
first showing has no text for it, and a rejected form has only what was typed. What's typed replaces
the saved value, and a blank keeps it, so a required secret needn't be typed again. An edit's
`json()` and `to` give the whole record, **secrets included,** so keep those off the page.

**A secret that's kept follows a changed address.** Whoever may edit a hook's URL can leave its
token blank, and have that token sent to them. A secret also carries over to another case that has a
field of the same name. So when an address or a case changes, ask for the secret again, or clear it
before you save.

### Time and memory
Both grow with the size of the form and of the saved record, and not with the number in a label. The
package sets no limits, so limit the body's size. These times are for rows of three fields, on a
machine with four cores.

| Rows | `decode`, then `to` | `Saved.of`, `decode_edit` of each row, then `to` |
|-|-|-|
| 100,000 | 0.1 to 0.2 s | about 0.4 s |
| 1,000,000 | 1.7 to 2.3 s | 4.6 to 5.4 s |

Each choice that's sent also costs a search of its options, and each field that the picked case
lacks costs a search of the other cases. A name in the note such as `teams[].users[9]` costs a visit
to every team, with a copy of its label.

## Known limits
**Saved values**
- `to` fails on saved JSON that only a lenient reader accepts, such as a null list, `3.0` for an Int
  or half a surrogate pair. Read the JSON as your type first, and use `Saved.of`.
- `Saved.from_json` can't know your type's defaults, so a missing `Bool = true` is shown unticked
  and saved as false, and a missing list is shown empty but keeps its default. Use `Saved.of`.
- A default length of time that `omits_defaults` leaves out is shown as "30.000000" or as nothing,
  so an untouched page may be rejected. Don't use `omits_defaults` on that type.
- A saved infinity gives the problem "must be a finite number" in every edit, even outside the
  schema. Make that field optional, and save none in its place.
- No form can clear a secret, and after another case is picked it stays in `json()`, from where it
  can come back. Add a box of your own to clear it, and store what `to` gives.
- An optional group that has a shown box can't be left empty, since the box's false creates it, and
  clearing a saved group doesn't remove it. Leave the box out of the note, or make the group a case
  that the form picks.

**Rows**
- The last save wins, so a stale page writes back its old values, and an edit that's sent twice adds
  its new rows twice. Keep a version number, and check it when you save.
- If the note lacks a row's key, unticking a box or clearing a text in that row is lost with no
  warning. Put `items[].id` in the note beside any other name in those rows.
- A row that sends nothing is lost unless the note names its label, as when its only box starts
  ticked and is unticked. Put a hidden `0` before such a box.
- If a script removes a row that the note names by label, the row looks as if it had been emptied,
  and an edit may add it as a new one. Name such rows as `users[]`.
- Ticking the removal box of a blank new row adds the blank new row that's around it. Make one of
  the outer row's fields required, and that's a problem instead.

**Your type**
- A shown field that your type lists in `removed` is thrown away with no problem. Take it out of the
  schema too.
- A visitor can make `to` fail by picking a case that gives another type to a saved list, or to a
  member that wasn't shown. Give such members different names in each case.
- A variant with no `tag` can't be picked or changed by a form that shows a group for each case.
  Give it `tag = :member("kind")`.
- With `null_is_none = false`, a `T?` that's left blank "is required". Leave that option off.

**Speed**
- If cases hold different record types that each contain their own variant, the time for `to` about
  triples with each level, to 1.5 s at 14 levels. Let those cases share one record type.
- Choices in a multiple control's `starts_as` can slow every row even if none is sent, so that 250
  of them take a second for 20,000 rows. Keep that list short, or limit the body's size.

## What's proved
The proofs hold for every schema, note, list of pairs and saved record, and they stop at the record
in memory. src/forms.stet says what a form means, and src/promises.stet and src/edit_promises.stet
say what must never happen.

When a form is decoded:
- The record has the schema's fields and no others. A control has a value just if it was shown, and
  that's the value of what was sent for it. So a box is false only if it was shown and not ticked.
- Of the rows that were sent or named, a list has just those that were touched, in the order of
  their labels.
- There's one problem for each shown control or list that has a mistake or lacks a required answer,
  outside the rows that were dropped, and there are no others. Each has the submitted labels.
- `decode` fails just when the note has a name that the schema doesn't.

When a saved record is edited:
- Nothing changes that's outside the schema or wasn't shown, unless a row around it is removed.
- A box only changes to what it was left as. Any other control keeps its saved value if it's left
  as it was first shown.
- A saved row is only changed by a submitted row that has its key. It only goes if its removal box,
  or that of a row around it, was shown and ticked.
- Each problem is on something that was shown, in rows that were sent or named.
- The first showing has no text for a secret, under its own name or another.

In both, `raw.texts` has exactly what was sent for each shown control, and no data is given out
while there's a problem. For `to`, that's proved for sample types and not for yours. No index or
conversion can go out of range. The stack's depth, and a few assumptions about the record and your
type's layout, are checked at run time.

## What's only tested
- **Reading one text:** whether it's blank or ticks a box, what number, date or time it is, and
  whether two texts differ only in their line breaks.
- **All that `json()` and `to` make of the record,** including defaults, cases, versions and blanks,
  and where a refusal goes. `to` goes by your type's declaration, so it can't see what your own
  reader or `upgrade` does.
- **The rest of an edit:** reading the saved record, the rest of the first showing, that each change
  and removal is made, all that's in a new row, and which problems there are.
- Which reason a problem has, which label `reject` finds, that `Field`'s functions make the field
  that you asked for, and that a message doesn't quote a saved secret.

The tests are in tests/, filed by rule. They have examples, and compare the package with slow models
on generated schemas, notes, forms and saved records. test/large.stet runs large and hostile forms.
