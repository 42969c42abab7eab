# formpairs
A Stet package that decodes a submitted form's name and value pairs against a schema. It builds
nested records, gathers multiple choices, orders repeated rows and drops untouched ones. You get
typed data, or else the problems and the raw text to show the form again. A form can also edit a
saved record.

Add it with `stet add DIR forms/formpairs`, where DIR is this folder.

```stet
import json { Json }
import url
import forms/formpairs { Field, Schema }

data Item { sku: Text, qty: Int, gift: Bool }
data Order is Json { name: Text, rush: Bool?, items: List<Item> }

fn main() {
  item = [
    Field.single("sku", :text, required: true),
    Field.single("qty", :integer, required: true),
    Field.checkbox("gift"),
  ]

  schema = Schema.new([
    Field.single("name", :text, required: true),
    Field.checkbox("rush"),
    Field.rows("items", item),
  ])

  for qty in ["2", "two"] {
    body = "name=Ann&items[3].sku=&items[3].qty=&items[7].sku=tea&items[7].qty={qty}&price=0"

    // This page didn't show the box for a rush order.
    var form = formpairs.decode(schema, :only(["name", "items"]), url.parse_query(body))
    if form.to<Order>() is some(order) { Console.print(json.encode(order)) }
    for problem in form.problems { Console.print("{problem}, not {form.raw.text(problem.name)}") }
  }
}
```
```text
{"name":"Ann","items":[{"sku":"tea","qty":2,"gift":false}]}
items[7].qty must be a whole number, not two
```
demo/main.stet also shows a rejected form again as HTML. Build it with
`stet build demo/main.stet -o tmp/demo`, and run `tmp/demo` or `tmp/demo 'name=Ann'`.

## The schema
| Field | Its names in the form | If it was shown and nothing was sent |
|-|-|-|
| `Field.single(name, format)` | `qty` | blank |
| `Field.secret(name)` | `password`, a text whose saved value is [never shown](#secrets) | blank |
| `Field.multiple(name, format)` | `tags`, any number of times | an empty list |
| `Field.checkbox(name)` | `gift` | false |
| `Field.group(name, fields)` | `home.city` | a record |
| `Field.rows(name, fields)` | `items[7].qty`, where the label is any digits | an empty list |

A format is `:text`, `:integer`, `:decimal(places)`, `:date`, `:time` or `:choice(options)`. All
fields but a group take `required: true`. If a new row comes with something filled in, say so with
`starts_as` or `starts_ticked`, so that the row is still dropped when nobody touches it. Give a row
that's already saved a hidden id, so that it's never taken for an untouched one. When free text is
compared with its `starts_as`, CR LF, LF and CR are the same line break.

`Field.rows` may name that id as its `key`, a single text or integer, and with it a checkbox as its
`removal_box`. Neither may be required, be secret or start filled. To `decode`, both are ordinary
controls.

## The note of what was shown
Pass `:all`, or `:only(names)`. A name covers all that's inside it: `home`, `items`, `items[7]`,
`items[7].gift`, or `items[].gift` for every row. List hidden inputs, and leave out disabled ones.
Work the note out on the server, and never take it from the form.

What wasn't shown is `:not_shown` in the record and isn't required, and any pair for it is ignored.

A row that the note names by its label, as `users[9]` or `users[9].mail` does, counts as sent even
if it sends no pair, so unticking its only box gives false. `teams[2].users[9]` names both rows, and
`teams[].users[9]` names row 9 in each team that was sent or named. **A page whose script removes
rows mustn't name those rows by label,** since a removed row would look as if it had been emptied.

`:all`, `users` and `users[]` name no label, so under those a row that sends nothing is absent, even
if a box in it was unticked. There, put a hidden `0` before a box that starts ticked.

## The submission
| Call | What it gives |
|-|-|
| `to<T>()` | Your own type, or none if there's a problem. A `where` that refuses a value adds one. |
| `record()`, `json()` | The same data as a `Record` of typed `Value`s, or as JSON. |
| `problems`, `messages(name)` | What's wrong, under the names that were submitted. |
| `reject("items[0].qty", message)` | Adds your own problem. You give a row's position, and the problem has its label. |
| `raw.text(name)`, `raw.texts(name)`, `raw.is_ticked(name)` | What was sent, not escaped. |
| `raw.labels("items")` | The labels of the rows that were sent or named, in order, including blank rows. |
| `raw.ignored` | The names that weren't used. Look here if a control seems to have no effect. |

In your type, use `T?` for what may be blank or not be shown, or `T??` to tell those apart. A field
that wasn't shown takes its default. But `to` fails if that could untick a box, so write `Bool?` and
not `Bool = false`, and likewise for a multiple control, or a group that has one or a box.
**Any default overwrites what's saved if you store the result over it,** including `Bool = true` and
a default for a list of rows, which `to` accepts. To edit a record, use `decode_edit`, below.

A field can pick a variant's case, as `kind` does for `card(Card) | cash` with
`tag = :member("kind")`. `to` then looks at each shown field that the picked case lacks and another
has. It skips a control that's empty or as it started, and a list with no kept rows, and a group
goes by what's inside it. The first of any others, in the schema's order, has the problem "must be
left blank for this choice", whose reason is `:refused`. A shown field that no case has makes `to`
fail. The schema's formats and `required` apply whichever case is picked, so let your type say that
a card needs its number. `record()` and `json()` have every shown field.

Time and memory grow with the number of pairs and named rows, times the fields in a row, and not
with a label's value. 100,000 rows take about 0.15 s. Each choice that's sent also costs a search of
its options, and each name such as `teams[].users[9]` costs a visit to every team, with a copy of
its label. In `to`, a field that the picked case lacks costs a search of the other cases. The
package sets no limits, so limit the body's size.

## Editing a saved record
```stet
import json { Json }
import markup
import url
import forms/formpairs { Field, Problem, Raw, Saved, Schema }

data Item { id: Int?, qty: Int, price: Int? }
data Order is Json { paid: Int, items: List<Item> }

// One template draws both the first showing and a form that was rejected.
fn page(raw: Raw, problems: [Problem]) -> Html {
  rows: List<Html> = raw.labels("items").map(label => {
    (id, qty, remove) = ("items[{label}].id", "items[{label}].qty", "items[{label}].remove")
    """
      <input type='hidden' name='{id}' value='{raw.text(id)}'>
      <input name='{qty}' value='{raw.text(qty)}'>
      <input type='checkbox' name='{remove}' checked={raw.is_ticked(remove)}>

      """
  })

  messages: List<Html> = problems.map(problem => "<p>{problem.text()}</p>")
  "<form method='post'>{messages}\n{rows}</form>"
}

fn main() {
  item = [
    Field.single("id", :integer),
    Field.single("qty", :integer, required: true),
    Field.checkbox("remove"),
  ]

  schema = Schema.new([Field.rows("items", item, key: "id", removal_box: "remove")])
  stored = `{"paid":20,"items":[{"id":41,"qty":2,"price":3},{"id":17,"qty":1,"price":4}]}`

  // Load the record, and draw its page. For a value of your own type, use `Saved.of`.
  saved = Saved.from_json(schema, stored)
  Console.print(page(saved.first_showing(), []).text())

  // When the form comes back, load the record again and decode with it.
  body = "items[0].id=41&items[0].remove=on&items[1].id=17&items[1].qty=5&items[2].qty=1"
  var form = formpairs.decode_edit(saved, :only(["items"]), url.parse_query(body))
  var order = form.to<Order>() else return Console.print(page(form.raw, form.problems).text())

  // Give each new row a key, and store the whole order.
  var next_id = 42
  for edit row in order.items {
    if row.id is none {
      row.id = next_id
      next_id += 1
    }
  }

  Console.print(json.encode(order))
}
```
```text
<form method='post'>
<input type='hidden' name='items[0].id' value='41'>
…
</form>
{"paid":20,"items":[{"id":17,"qty":5,"price":4},{"id":42,"qty":1}]}
```
**The last save wins.** Nothing detects that the record changed after the page was drawn, so a page
that was open meanwhile writes back its old values for all that it shows. If that matters, keep a
version number and check it when you save.

A saved record is shaped as `json()` writes it, and may have members outside the schema. In its
first showing, texts and numbers are as written, true is `on`, and false, null, missing or a secret
gives nothing. Rows are labeled 0, 1, 2 in their saved order. Draw whatever `raw` has: a select that
lacks the saved choice sends another, and that's a change.

`decode_edit` gives an `Edit`. It has a submission's `raw`, `problems`, `messages` and `reject`, and
its `json()` and `to` give the whole updated record. It has no `record()`. At every depth:

- What wasn't shown, or is outside the schema, stays as saved.
- A shown control is checked as usual, and replaces its saved value, with null or an empty list if
  it's cleared. If it has the first showing's answer, line breaks and the order of its values aside,
  the saved value stays exactly. But a shown box is always true or false, and a secret has the rules
  below.
- A row with a key updates the row with that key in that saved list. Saved rows keep their order,
  and those that weren't sent stay.
- A touched row with a blank key is new. New rows come last, in the order of their labels, with null
  keys. So make the key optional in your type, and fill it in before you save.
- **A page can add a row only if it showed each required control and list of that row,** including
  those in the row's groups. Otherwise a touched row with a blank key has the problem "is required"
  on its key, beside any others, unless its removal box is ticked.
- A key "doesn't match a saved row" if that saved list lacks it, or an earlier label has it. In a
  list where the note names any row by label, so does one that's not under its first label.
- A ticked removal box removes its row, with all that's inside it. Only its key can then have a
  problem, and not for being unknown. The box is never in the result.
- A shown, required list needs a row in the result, sent or not.
- `reject` takes a position in the result. Its problem, or your type's refusal, has the labels that
  were submitted, or is on the list if the row wasn't sent.
- In a newly picked case, or a group that the edit creates, `to` reads a shown control that's left
  blank as it does without a saved record, and never gives it your type's default. But a blank
  secret keeps a saved one, and a group that gets no member stays out.
- The rules on your type's defaults apply only to what the result lacks. Your type has to have every
  saved member, but skips one that wasn't shown if only an unpicked case has it.

These are your mistakes, and fail. `Saved` refuses a value that's the wrong kind of JSON for its
field, and a key that's missing or repeated. `decode_edit` fails if a shown list has no key, or if a
row was touched whose key wasn't shown. Anyone can send a row that `items[].qty` covers, so put
`items[].id` beside such a name in the note.

An edit's time and memory grow with the body's size plus the saved record's, however long a label
is. Loading 100,000 rows, changing each and reading the result as your type takes about a second.

## Versions
If your type records versions, by `is_saved`, **whatever a form creates is read as today's version
of its type, and never upgraded.** That's a whole new record, a new row, a newly picked case, and a
group that wasn't saved. Any other saved object is read as the version that it states, which is the
first if it states none, along with what's typed into it. `Saved.of` makes them all today's. A type
that doesn't record versions gives the same answers as it would with no version.

If a saved object of an older version has something new inside it, its own `upgrade` is handed that
too, and has to pass it on unchanged. Where that version would read it as a record type that today's
no longer uses, `to` gives the problem "can't have anything new until the rest has been saved". To
avoid both, read old JSON as your type first, and use `Saved.of`.

**`json()` knows nothing of your type's versions and defaults.** It gives what's new no version, and
leaves the old one on a newly picked case. So if your type has either, store what `to` gives.

## Secrets
To keep a saved password or token off the page, write `Field.secret("password")` in place of
`Field.single("password", :text)`, at any depth. It takes `required` and `starts_as` too. No other
kind of control can be secret, and `Schema.new` refuses a secret key. Draw it from `raw`, and put it
in the note, as you do any text.

- The first showing has no text for it, whatever is saved.
- What's typed is checked as any text is, and replaces the saved value exactly, with its spaces. A
  rejected form's `raw` has what was typed, and never what's saved.
- **A blank keeps the saved value,** so a form can't clear a secret. To offer that, add a box of
  your own, and clear the secret before you save.
- If it's required, a saved one is enough. It has to be typed only where the saved one is missing,
  null or blank, as in a new row.
- An edit's `json()` and `to` give the whole record, **secrets included,** so keep those off the
  page.
- To `decode`, it's an ordinary text.

## What's proved
The proofs stop at the record in memory. **What `json()` and `to` make of it is only tested,** and
so is how `Saved` reads your JSON or your type.

These hold of the submission that `decode` returns, for every schema, note and list of pairs.
src/forms.stet says what a form means, and src/promises.stet what must never happen.

- A schema has exactly the fields that `Schema.new` was given.
- `decode` fails just when the note has a name that the schema doesn't.
- A record has the schema's fields and no others, at every depth. A field is `:not_shown` just when
  the note names neither it, nor something around it, nor something inside it.
- A control has a value only if it was shown, and that's the value of the texts that were sent under
  its name, with none overwritten. So a box is false only if it was shown and not ticked, and such a
  box is false in every record and row that's given out.
- Of the rows that were sent or that the note names by label, a list has just those that were
  touched, once each, in the numeric order of their labels. A row is touched if a control that was
  shown in it, at any depth, has a mistake or another answer than it starts with. Clearing a single
  value doesn't count.
- A shown control that was changed is in the record, if each row around it was sent or named. That
  includes a box that was unticked, and so sent nothing.
- There's one problem for each shown control that has a mistake or lacks a required answer, and for
  each shown, required list that has no rows, and there are no others. Dropped rows have none. Each
  is under its name in the form, with the labels that were submitted or named.
- `raw.texts` has exactly what was sent for a control that was shown, `raw.labels` has the labels of
  the rows that those were in or that the note names, and `raw.ignored` has every other name that
  was sent. `raw.text` is one of those texts if there are any, and is blank only if all are.
  `raw.is_ticked` agrees with the box's value.

These hold of the edit that `decode_edit` returns, for every saved record, note and list of pairs.
src/edit_promises.stet has the first four, which only say what stays as it was saved. That your
changes are made is only tested, and so is all that's in a new row.

- No saved value changes that's outside the schema or wasn't shown, unless a row around it is
  removed.
- A shown control other than a box keeps its saved value if it has the first showing's answer, which
  for a secret is a blank. A box only changes to what it was left as.
- A saved row goes only if it, or a row around it, was sent with its key, and with its removal box
  shown and ticked.
- A saved row is only changed or removed by a submitted row that has its key. In a list where the
  note names any row by label, the submitted row also needs the label from the first showing. A
  changed row remembers the label that it was sent under.
- Each problem is under the name of something that was shown, in rows that were sent or named.
- The raw text is just as it is for `decode`, so it has a secret only if that was sent.

This holds of the first showing, for every schema and saved record.

- A secret has no text. Any text that a name has is what's saved for the control of that name, so no
  secret turns up as another control's text.

These hold of both a submission and an edit.

- `record()`, `json()` and `to` give nothing while there's a problem, and give data otherwise,
  unless `to` fails or finds a problem. For `to`, that's proved for sample types, and not for yours.
- `messages(name)` has the message of each problem under that name, in order. `reject` adds one
  problem with your message, or fails, and neither it nor `to` changes the raw text.
- A record's `get` gives the value of the field that you name, and none only if it has no such
  field.
- No index or conversion in the package can go out of range.

## What's only tested
- **Reading one text.** The proofs take as given which texts are blank, which tick a box, what
  number, date or time a text is, and which texts differ only in how their line breaks are spelled.
  Free text and choices are proved to be kept exactly.
- **The way from the record to your data:** the text of `json()`, the value that `to` gives, its
  refusal of a default that could untick a box, what it does with the fields of a case that wasn't
  picked, which version it reads, what a blank is in something new, where it puts a problem, and
  whether it blames the form or your type. It goes by your type's declared fields and cases, so it
  can't see what your own reader or `upgrade` does.
- Which label `reject` finds for a position, which reason a problem has, and that `Field`'s
  functions make the field that you asked for.
- **The rest of an edit:** reading the saved record and refusing a bad one, the first showing's
  labels and that it has every other value, that each change, removal and new row is made, the order
  of the rows, which problems there are, and when it fails. So it's tested, and not proved, that a
  whole page that's left alone changes nothing, that a new row gets only what was shown and has
  each required value, and that a saved secret is enough for `required`.
- That a problem's message doesn't quote a saved secret. That's tested for sample types, and a
  message that you write is up to you.

The tests compare these with slow models, on generated schemas, notes, forms and saved records, and
have examples for decimals, dates and times, and for an edit's cases, defaults and failures. Cases
are tested on generated picks and answers, for one variant in many containers. A type that has
versions is compared with a twin that has none, on generated forms and edits, and there are examples
for saved records of an older version. A script runs large and hostile forms.

The stack's depth, and a few assumptions about the record, its JSON and your type's layout, are
checked at run time. Recursion goes only as deep as the schema, or as your type's declaration.
What's outside the schema in a saved record is followed for 100 levels more, and kept as text below
that.
