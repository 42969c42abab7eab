# Reviews
## 2027-01-07, at d8ad09b
I read the library and tried it from callers that aren't committed: secrets read as many types,
nested and flattened cases, each of a type's JSON options, versions, odd saved JSON, and pages that
were left alone. A round trip of 100,000 rows, flat or nested and with every control in the note,
took a few seconds, and grew linearly. I found no way to get a saved secret into the raw text or a
message. All four bugs are in `to` or `Saved.of`, which aren't proved.

### Bugs
Below, `name` is a single text, and all is shown unless a note is given.

**1. With a type that has a version, boxes turn false unasked, and picking a case fails.** This is a
type that's saved inside another, and given to formpairs by itself. Its own JSON then has no
`stet_version`, and `json.decode` reads it as the current version.
```stet
data V1 is Json { name: Text }
data User { name: Text, news: Bool = false }
User is Json {
  version = 2
  fn upgrade(take old: V1) -> User { User { name: old.name } }
}

data Store { user: User }
Store is Json { is_saved = true }  // The program has to decode a Store somewhere.
```
| Input | The right answer | What it did |
|-|-|-|
| `news` is a box, and the note is `name`. Decode `name=a`, and call `to<User>`. | It fails, since the default could untick a box (rule 1). | It gave `news: false`, with no problem. |
| User has `news: Bool = true` and `omits_defaults = true`. Edit `Saved.of(schema, User { name: "a" })`, and leave the page alone. | The box is shown ticked, and stays true (rule 9). | It was shown unticked, and the result has `news: false`. |
| User has `pay`, a `card(Card) \| cash` tagged by `kind`, which V1 lacks. Send `name=a&pay.kind=cash&pay.number=`, to `decode` or in an edit. | Cash (rule 8). | `to` failed: "the name at column 34 isn't allowed here". |
| User has an integer `qty`, from 1 to 99, which was a Text in V1. Decode `qty=100`. | A problem on `qty`, since `qty=10` is accepted. | `to` failed: "has a type that can't hold what its field gives". |

The first three give the right answer if the type has no version.

**2. A saved list that's null makes `to` fail.** The type is
`data Profile is Json { name: Text, tags: List<Text> = [] }`, and `tags` is a multiple text. Edit
`{"name":"a","tags":null}`, which is how Go writes an empty list, with `name=b`.
- It should give "b" and no tags. `Saved` accepts the record, `json.decode<Profile>` reads it, and
  NOTES.md says that a null stays while its control is blank. With `name=b&tags=x` it works, so the
  failure depends on what's sent (rule 8).
- `to` failed with `"tags": is null`. It does the same for a list of rows, and for a list that's
  outside the schema.

**3. An omitted default that's a length of time is shown wrongly.** The type has `omits_defaults`
and `timeout: time.Seconds = time.Seconds(30s)`, and `timeout` is a single integer. Give `Saved.of`
a value with that default, and send the first showing back.
- It should show "30" and change nothing, since such a default counts as saved (NOTES.md). A saved
  31 seconds is shown as "31", and works.
- It showed "30.000000", and the page was rejected: "timeout must be a whole number". With a
  `time.Milliseconds` it showed nothing, and a required one was rejected with "is required".

**4. A saved infinity blocks every edit.** The type is `data Plan is Json { name: Text, limit: F64 }`,
and the schema has only `name`. Give `Saved.of` a Plan whose limit is `F64.infinity()`, and send
`name=b`.
- It should give "b" and the same limit. What's outside the schema stays as saved, and
  `json.decode<Plan>` reads that value back.
- `to` gave no value, and the problem "limit must be a finite number", which no form can mend.

### For the owner to decide
README.md or NOTES.md allows each of these. I tried them, and each could hurt a user.

1. **A new row is read as its type's first version,** in a record that has `is_saved`. If version 2
   changed `price` from dollars to cents, 250 stays 250 in a saved row and becomes 25000 in a new
   one, with no warning. If version 2 added a field that's shown, adding any row makes `to` fail.
2. **A saved secret follows a changed address.** `hooks[0].id=4&hooks[0].url=/mine&hooks[0].token=`
   keeps "t-41", so whoever may edit the URL can have the token sent to them. A secret also carries
   over to another case that has a field of that name. README.md warns of neither.
3. **No form can clear a secret, and picking another case doesn't.** It stays in `json()`. If that's
   stored, picking the first case again with a blank password brings the old one back.
4. **A page can't forbid new rows.** With the note `items[0].id` and `items[0].qty`,
   `items[0].id=&items[0].qty=4` adds `{"id":null,"qty":4}`, though `sku` is required. If the type
   needs `sku`, `to` fails instead, so a visitor can cause that failure at will.
5. **An optional group that has a box can't be left empty.** With `billing: Address?` saved as none,
   a page that's left alone gives `"billing":{"business":false}`, and `to` says that
   `billing.street` is required. Nor does clearing a saved address remove it.
6. **`Saved.from_json` can't know a type's defaults.** If `news: Bool = true` is missing from the
   stored JSON, it's shown unticked, and a page that's left alone saves false. If
   `topics: List<Text> = ["news"]` is missing, it's shown unticked, and `to` still gives "news".
7. **Ticking a removal box can add a row.** In a blank new team, ticking the box of a blank new user
   adds `{"id":null,"name":null,"users":[]}`.
