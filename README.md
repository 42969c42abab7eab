# formpairs
A Stet package that decodes a submitted form's name and value pairs against a schema. It builds
nested records, gathers multiple choices, orders repeated rows and drops untouched ones. You get
typed data, or else the problems and the raw text to show the form again.

Add it with `stet add DIR forms/formpairs`, where DIR is this folder.

```stet
import json { Json }
import url
import forms/formpairs { Field, Schema }

data Item { sku: Text, qty: Int, gift: Bool }
data Order is Json { name: Text, rush: Bool?, items: List<Item> }

fn main() {
  item = [
    Field.single("sku", :text, required: true),
    Field.single("qty", :integer, required: true),
    Field.checkbox("gift"),
  ]

  schema = Schema.new([
    Field.single("name", :text, required: true),
    Field.checkbox("rush"),
    Field.rows("items", item),
  ])

  for qty in ["2", "two"] {
    body = "name=Ann&items[3].sku=&items[3].qty=&items[7].sku=tea&items[7].qty={qty}&price=0"

    // This page didn't show the box for a rush order.
    var form = formpairs.decode(schema, :only(["name", "items"]), url.parse_query(body))
    if form.to<Order>() is some(order) { Console.print(json.encode(order)) }
    for problem in form.problems { Console.print("{problem}, not {form.raw.text(problem.name)}") }
  }
}
```
```text
{"name":"Ann","items":[{"sku":"tea","qty":2,"gift":false}]}
items[7].qty must be a whole number, not two
```
demo/main.stet also shows a rejected form again as HTML. Build it with
`stet build demo/main.stet -o tmp/demo`, and run `tmp/demo` or `tmp/demo 'name=Ann'`.

## The schema
| Field | Its names in the form | If it was shown and nothing was sent |
|-|-|-|
| `Field.single(name, format)` | `qty` | blank |
| `Field.multiple(name, format)` | `tags`, any number of times | an empty list |
| `Field.checkbox(name)` | `gift` | false |
| `Field.group(name, fields)` | `home.city` | a record |
| `Field.rows(name, fields)` | `items[7].qty`, where the label is any digits | an empty list |

A format is `:text`, `:integer`, `:decimal(places)`, `:date`, `:time` or `:choice(options)`. All
fields but a group take `required: true`. If a new row comes with something filled in, say so with
`starts_as` or `starts_ticked`, so that the row is still dropped when nobody touches it. Give a row
that's already saved a hidden id, so that it's never taken for an untouched one.

## The note of what was shown
Pass `:all`, or `:only(names)`. A name covers all that's inside it: `home`, `items`, `items[7]`,
`items[7].gift`, or `items[].gift` for every row. List hidden inputs, and leave out disabled ones.
Work the note out on the server, and never take it from the form.

What wasn't shown is `:not_shown` in the record and isn't required, and any pair for it is ignored.

## The submission
| Call | What it gives |
|-|-|
| `to<T>()` | Your own type, or none if there's a problem. A `where` that refuses a value adds one. |
| `record()`, `json()` | The same data as a `Record` of typed `Value`s, or as JSON. |
| `problems`, `messages(name)` | What's wrong, under the names that were submitted. |
| `reject("items[0].qty", message)` | Adds your own problem. You give a row's position, and the problem has its label. |
| `raw.text(name)`, `raw.texts(name)`, `raw.is_ticked(name)` | What was sent, not escaped. |
| `raw.labels("items")` | The labels of the rows that were sent, in order, including blank rows. |
| `raw.ignored` | The names that weren't used. Look here if a control seems to have no effect. |

In your type, use `T?` for what may be blank or not be shown, or `T??` to tell those apart. A field
that wasn't shown takes its default. But `to` fails if that could untick a box, so write `Bool?` and
not `Bool = false`, and likewise for a group that has a box.

Time and memory grow with the number of pairs times the fields in a row, and not with a label's
value. 100,000 rows take about 0.15 s. The package sets no limits, so limit the body's size.

## What's proved
- A decoded record has the schema's fields and no others, at every depth.
- A field is `:not_shown` exactly where the note is found not to cover it. A missing box that it
  covers is false, unless it's required. Working out what a note covers is only tested.
- A list has exactly its touched rows, in the order of `raw.labels`, and each problem from a row is
  named under that row's label. Finding the labels, their numeric order and which rows were touched
  are only tested.
- A name that's accepted keeps exactly the texts that were sent for it, and no other has any. Which
  names are accepted is only tested.
- If a single or multiple control is read without a problem, each of its texts that isn't blank is
  in its value, so none is overwritten. Reading numbers, dates and times is only tested.
- `record()` gives nothing while there's a problem.
- No index or conversion in the package can go out of range. Recursion goes only as deep as the
  schema, and the stack's depth and three assumptions about the JSON are checked at run time.

`to`, `json`, `reject` and `messages` are only tested. The tests also compare decoding with a slow
model on generated forms and notes, and run large and hostile forms.
