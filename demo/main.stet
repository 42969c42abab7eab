// Decodes an order form. Give it a form's body as its argument, or none to see two samples. It
// prints the order, or else the form again, with what was typed and what's wrong with it.
import formpairs { Field, Schema, Submission }
import json { Json }
import markup
import url

type Quantity = Int where 1 <= it <= 99

data Item { sku: Text, qty: Quantity, gift: Bool }
data Order is Json { name: Text, rush: Bool?, items: List<Item> }

const new_quantity = "1"

const samples = [
  "name=Ann&items[10].sku=jam&items[10].qty=1&items[2].sku=tea&items[2].qty=3&items[2].gift=on"
    + "&items[5].sku=&items[5].qty=1&rush=on&price=0",
  "name=<Bo>&items[3].sku=&items[3].qty=1&items[8].sku=tea&items[8].qty=two&items[8].gift=on",
]

fn order_schema() -> Schema {
  item = [
    Field.single("sku", :text, required: true),
    Field.single("qty", :integer, required: true, starts_as: new_quantity),
    Field.checkbox("gift"),
  ]

  Schema.new([
    Field.single("name", :text, required: true),
    Field.checkbox("rush"),
    Field.rows("items", item, required: true),
  ])
}

fn respond(schema: Schema, body: Str) -> Text {
  // Only staff are shown the box for a rush order, and this page is a customer's.
  var form = formpairs.decode(schema, :only(["name", "items"]), url.parse_query(body))
  order = form.to<Order>() else return form_again(form).text()

  for position, item in order.items {
    if item.sku == "figs" { form.reject("items[{position}].sku", "is out of stock") }
  }

  if form.problems.is_empty() { "Accepted {json.encode(order)}" } else { form_again(form).text() }
}

fn form_again(form: Submission) -> Html {
  var rows = form.raw.labels("items").map(label => {
    name = "items[{label}]"
    row(form, name, form.raw.text("{name}.qty"))
  })

  if rows.is_empty() { rows.push(row(form, "items[0]", new_quantity)) }

  """
    <form method='post'>
    {input(form, "Name", "name", form.raw.text("name"))}
    <p>At least one item {messages(form, "items")}</p>
    {rows}<button>Order</button>
    </form>
    """
}

fn row(form: Submission, name: Str, quantity: Str) -> Html {
  sku = "{name}.sku"
  gift = "{name}.gift"
  """
    <p>
      {input(form, "Product", sku, form.raw.text(sku))}
      {input(form, "Quantity", "{name}.qty", quantity)}
      <label>Gift <input type='checkbox' name='{gift}' checked={form.raw.is_ticked(gift)}></label>
    </p>

    """
}

fn input(form: Submission, label: Str, name: Str, text: Str) -> Html {
  "<label>{label} <input name='{name}' value='{text}'>{messages(form, name)}</label>"
}

fn messages(form: Submission, name: Str) -> List<Html> {
  form.messages(name).map(message => "<em>{message}</em>")
}

fn main() {
  schema = order_schema()
  if Env.args() is [body] {
    Console.print(respond(schema, body.text()))
  } else {
    for body in samples { Console.print("{body}\n{respond(schema, body)}\n") }
  }
}
