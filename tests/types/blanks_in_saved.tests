// What `to` gives for a field that's left blank, and that the saved record lacks.
import formpairs { Controls, Edit, Field, Saved, Schema }
import json { Json }
import ../support/helpers { edit_refusals, edited }

data Home { city: Text? }

data Profile is Json {
  name: Text,
  nick: Text??,
  title: Text = "Dr",
  tags: List<Text>,
  home: Home,
  work: Home?,
}

fn edit_profile(shown: Controls, body: Str) -> Edit {
  city = [Field.single("city", :text)]
  fields = ["name", "nick", "title"].map(name => Field.single(name, :text))
    + [Field.multiple("tags", :text), Field.group("home", city), Field.group("work", city)]
  edited(Saved.from_json(Schema.new(fields), "\{}"), shown, body)
}

test "what's missing and left blank is read as a blank just if the type needs it" {
  var form = edit_profile(:all, "name=Ann")
  expect form.to<Profile>()
    == Profile { name: "Ann", nick: none, tags: [], home: Home { city: none }, work: none }
  expect form.json() == `{"name":"Ann"}`
  expect edit_refusals<Profile>(edit_profile(:all, "name=")) == ["name is required"]
}

test "a type that needs what's neither saved nor shown is the caller's mistake" {
  expect edit_refusals<Profile>(edit_profile(:only(["tags", "home"]), "")) fails json.Error {
    path: "name",
    cause: :missing,
    ..,
  }
}

data Address { street: Text, business: Bool }
data Customer is Json { name: Text, billing: Address? }

test "an optional group that was saved as none is created by a shown box, and not by a blank text" {
  billing = Field.group("billing", [Field.single("street", :text), Field.checkbox("business")])
  customer = Customer { name: "a", billing: none }
  saved = Saved.of(Schema.new([Field.single("name", :text), billing]), customer)
  body = "name=a&billing.street="
  expect edit_refusals<Customer>(edited(saved, :all, body)) == ["billing.street is required"]

  var without_box = edited(saved, :only(["name", "billing.street"]), body)
  expect without_box.to<Customer>() == customer
}
