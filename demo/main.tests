test "the first sample is accepted, without its blank row or its forged fields" {
  expect respond(order_schema(), samples[0])
    == `Accepted {"name":"Ann","items":[`
      + `{"sku":"tea","qty":3,"gift":true},{"sku":"jam","qty":1,"gift":false}]}`
}

test "the second comes back as it was typed" {
  page = respond(order_schema(), samples[1])
  expect page.contains("value='&lt;Bo&gt;'")
  expect page.contains("<input name='items[3].sku' value=''></label>")
  expect page.contains("<input name='items[8].qty' value='two'><em>must be a whole number</em>")
}

test "the shop's own rule points to the row that was submitted" {
  page = respond(order_schema(), "name=Cy&items[6].sku=figs&items[6].qty=2")
  expect page.contains("<input name='items[6].sku' value='figs'><em>is out of stock</em>")
}

test "a form with no rows gets a new one" {
  page = respond(order_schema(), "name=Di")
  expect page.contains("<em>is required</em>") and page.contains("name='items[0].qty' value='1'")
}
