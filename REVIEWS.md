# Reviews
## 2027-01-07, at d8ad09b
I read the library and tried it from callers that aren't committed: secrets read as many types,
nested and flattened cases, each of a type's JSON options, versions, odd saved JSON, and pages that
were left alone. A round trip of 100,000 rows, flat or nested and with every control in the note,
took a few seconds, and grew linearly. I found no way to get a saved secret into the raw text or a
message. All four bugs are in `to` or `Saved.of`, which aren't proved.

### Bugs
Below, `name` is a single text, and all is shown unless a note is given.

**1. With a type that has a version, boxes turn false unasked, and picking a case fails.** This is a
type that's saved inside another, and given to formpairs by itself. Its own JSON then has no
`stet_version`, and `json.decode` reads it as the current version.
```stet
data V1 is Json { name: Text }
data User { name: Text, news: Bool = false }
User is Json {
  version = 2
  fn upgrade(take old: V1) -> User { User { name: old.name } }
}

data Store { user: User }
Store is Json { is_saved = true }  // The program has to decode a Store somewhere.
```
| Input | The right answer | What it did |
|-|-|-|
| `news` is a box, and the note is `name`. Decode `name=a`, and call `to<User>`. | It fails, since the default could untick a box (rule 1). | It gave `news: false`, with no problem. |
| User has `news: Bool = true` and `omits_defaults = true`. Edit `Saved.of(schema, User { name: "a" })`, and leave the page alone. | The box is shown ticked, and stays true (rule 9). | It was shown unticked, and the result has `news: false`. |
| User has `pay`, a `card(Card) \| cash` tagged by `kind`, which V1 lacks. Send `name=a&pay.kind=cash&pay.number=`, to `decode` or in an edit. | Cash (rule 8). | `to` failed: "the name at column 34 isn't allowed here". |
| User has an integer `qty`, from 1 to 99, which was a Text in V1. Decode `qty=100`. | A problem on `qty`, since `qty=10` is accepted. | `to` failed: "has a type that can't hold what its field gives". |

The first three give the right answer if the type has no version.

**2. A saved list that's null makes `to` fail.** The type is
`data Profile is Json { name: Text, tags: List<Text> = [] }`, and `tags` is a multiple text. Edit
`{"name":"a","tags":null}`, which is how Go writes an empty list, with `name=b`.
- It should give "b" and no tags. `Saved` accepts the record, `json.decode<Profile>` reads it, and
  NOTES.md says that a null stays while its control is blank. With `name=b&tags=x` it works, so the
  failure depends on what's sent (rule 8).
- `to` failed with `"tags": is null`. It does the same for a list of rows, and for a list that's
  outside the schema.

**3. An omitted default that's a length of time is shown wrongly.** The type has `omits_defaults`
and `timeout: time.Seconds = time.Seconds(30s)`, and `timeout` is a single integer. Give `Saved.of`
a value with that default, and send the first showing back.
- It should show "30" and change nothing, since such a default counts as saved (NOTES.md). A saved
  31 seconds is shown as "31", and works.
- It showed "30.000000", and the page was rejected: "timeout must be a whole number". With a
  `time.Milliseconds` it showed nothing, and a required one was rejected with "is required".

**4. A saved infinity blocks every edit.** The type is `data Plan is Json { name: Text, limit: F64 }`,
and the schema has only `name`. Give `Saved.of` a Plan whose limit is `F64.infinity()`, and send
`name=b`.
- It should give "b" and the same limit. What's outside the schema stays as saved, and
  `json.decode<Plan>` reads that value back.
- `to` gave no value, and the problem "limit must be a finite number", which no form can mend.

### For the owner to decide
README.md or NOTES.md allows each of these. I tried them, and each could hurt a user.

1. **A new row is read as its type's first version,** in a record that has `is_saved`. If version 2
   changed `price` from dollars to cents, 250 stays 250 in a saved row and becomes 25000 in a new
   one, with no warning. If version 2 added a field that's shown, adding any row makes `to` fail.
2. **A saved secret follows a changed address.** `hooks[0].id=4&hooks[0].url=/mine&hooks[0].token=`
   keeps "t-41", so whoever may edit the URL can have the token sent to them. A secret also carries
   over to another case that has a field of that name. README.md warns of neither.
3. **No form can clear a secret, and picking another case doesn't.** It stays in `json()`. If that's
   stored, picking the first case again with a blank password brings the old one back.
4. **A page can't forbid new rows.** With the note `items[0].id` and `items[0].qty`,
   `items[0].id=&items[0].qty=4` adds `{"id":null,"qty":4}`, though `sku` is required. If the type
   needs `sku`, `to` fails instead, so a visitor can cause that failure at will.
5. **An optional group that has a box can't be left empty.** With `billing: Address?` saved as none,
   a page that's left alone gives `"billing":{"business":false}`, and `to` says that
   `billing.street` is required. Nor does clearing a saved address remove it.
6. **`Saved.from_json` can't know a type's defaults.** If `news: Bool = true` is missing from the
   stored JSON, it's shown unticked, and a page that's left alone saves false. If
   `topics: List<Text> = ["news"]` is missing, it's shown unticked, and `to` still gives "news".
7. **Ticking a removal box can add a row.** In a blank new team, ticking the box of a blank new user
   adds `{"id":null,"name":null,"users":[]}`.

## 2027-01-07, at 82b1fea
I looked where the first review didn't, from callers that aren't committed: edits that change the
case or fill in a missing group, small forms that cost a lot, where a type's refusal lands in rows,
numbers at their limits, odd Map keys, repeated and stale forms, the demo, and README.md's examples
in a project of their own. Each refusal in a row had the right label. The first review's bugs are
still open. Its second also happens for a saved `3.0` in an Int, and for half a surrogate pair.

### Bugs
All is shown unless a note is given, and a saved value is given by `Saved.of`.

**1. A typed 250 becomes 25000, with no warning, outside new rows too.** `pay` is a group with
`kind` (a text) and `amount` (an integer).
```stet
data CardV1 is Json { amount: u32 }  // Dollars.
data Card { amount: Int }            // Cents.
Card is Json {
  version = 2
  fn upgrade(take old: CardV1) -> Card { Card { amount: Int(old.amount) * 100 } }
}

type Pay = card(Card) | cash
Pay is Json { tag = :member("kind") }
data Order { pay: Pay }
Order is Json { is_saved = true }
```
Send `pay.kind=card&pay.amount=250`, and call `to<Order>`.
- The amount should be 250, as it is in an edit of an order that's already paid by card. It's the
  same page, and nothing may be guessed (rule 6).
- It was 25000 in an edit of a cash order, and from plain `decode`. So was a `fee: Card?` that was
  saved as none and sent `fee.amount=250`. NOTES.md allows this for a new row (the first review's
  first question), and a test expects `decode` to read the first version, but neither README.md nor
  NOTES.md warns of it for `decode`, a new case or a new group.

**2. One pair with a long label takes gigabytes in an edit.** `teams` has `id` (the key) and the
list `users`, which has `id` (the key) and `name`. One team is saved, with the id 1 and 2,000 users.
Send only `teams[99…9].id=1`, where the label is a million nines.
- It should take a few MB. With the label `9` it takes 13 MB in all, and README.md says that
  memory doesn't grow with a label's value.
- `to` gave the right record, after taking 5.7 GB. With 1,000 users, `json()` took 290 MB for a body
  of 100 KB, and 2.9 GB for one of 1 MB. So a usual limit on the body doesn't stop anyone who may
  edit from using up a server's memory (rule 7). I stopped short of a crash.

**3. Nobody can leave a case that has a version.** With the types of bug 1, edit an order that's
paid by card, and send `pay.kind=cash&pay.amount=`.
- It should give cash (rule 8).
- `to` gave the problem "pay.stet_version isn't a version that can be read here", which names no
  control, so no form can mend it. It does the same for another case that holds a record with no
  version. Unlike in the first review's bug 1, this is the type that has `is_saved`.

**4. Boxes that were shown and left unticked come back ticked.** `how` is a group with `kind`, `to`
and `topics`, a multiple choice of "news" and "ads". Its type is `mail(Mail) | off`, tagged by
`kind`, with `data Mail { to: Text, topics: List<Text> = ["news"] }`. Edit a record that has `off`,
and send `how.kind=mail&how.to=a`.
- It should give no topics (rule 1), as `decode` does for the same form.
- `to` gave `["news"]`, with no problem. So it did for a `Mail?` that was saved as none, and a blank
  `Int? = 5` became 5. NOTES.md lets a missing value stay missing, but here the type wrote the
  record, so it isn't the first review's sixth question.

**5. `to` takes minutes on nested rules.** The type is
`Rule = all_of(AllOf) | any_of(AnyOf) | none_of(NoneOf) | word(Word)`, tagged by `op`. Each of the
first three is a record of its own, with `id: Int?` and `rules: List<Rule>`. The schema nests the
list `rules` to some depth, with `id` (the key), `op` and `text` in each row. Send one `all_of` at
each level, and words in the last.
- It should take milliseconds. `decode` does, and so does `to` for 1,000 words at 10 levels if the
  three cases share one record type. README.md says that time grows with the pairs and rows.
- The time about triples with each level. At 10 levels, `to` took 16 s for 1,000 words in an edit of
  `{}`, and 175 s for 10,000. After `decode` of just one word, a form of 1.5 KB, it took 13 s at 16
  levels, and I stopped it after 100 s at 18.

**6. Choices that start ticked make each row slow, though none is sent.** The list `z` has a text
`n`, and a multiple choice of 1,000 options that are all in its `starts_as`. Decode `z[0].n=a`,
`z[1].n=a` and so on for 20,000 rows, which is 250 KB.
- It should take about as long as without `starts_as`, which is 17 ms. README.md only counts a
  search for a choice that's sent.
- It took 49 s, and 3.5 s with 250 options, as for a list of countries.

**7. A shown field that the type has retired is thrown away.** The type has only `name`, and
`removed = ["fax"]`. The schema still has both. Send `name=a&fax=1`, to `decode` or in an edit.
- `to` should fail, since the type lacks a field that was shown (NOTES.md). It does for `skip`.
- It gave the name alone, with no problem.

### For the owner to decide
README.md or NOTES.md allows each of these, or leaves it open. I tried them all.

1. **Sending an edit twice adds its new rows twice,** as a double click does. README.md only says
   that the last save wins. That can hurt too: a stale page that was left alone put a quantity of 9
   back to 2.
2. **If the note lacks a row's key, an untick is lost with no warning.** With the note
   `users[0].mail` and a saved true, unticking leaves it true, and clearing a text is lost likewise.
   `decode_edit` only fails once the box is ticked or something is typed.
3. **A row that goes silent can be lost or made up.** Under `:all`, unticking a row's only box,
   which starts ticked, drops the row. In an edit with the note `users[0]`, a script that removes
   such a row leaves it saved, and adds `{"id":null,"mail":false}` as well.
4. **A visitor can make `to` fail by picking a case.** If two cases each have a list `to`, of
   different rows, picking the other and sending no rows fails, since a saved row lacks a field.
   So does picking a case that has an unshown member of the same name and another type.
5. **A variant with no `tag` can't be picked or changed.** With `card(Card) | bank(Bank)` and a
   group for each, `decode` of a card says "pay.card isn't valid". In an edit, clearing the card and
   filling in the bank says "pay.card.number is required".
6. **With `null_is_none = false`, a `Text?` can't be left blank or cleared.** It "is required",
   though README.md says to use `T?` for what may be blank.
