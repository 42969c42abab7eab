# Notes
## Rules that always hold
1. A box that I wasn't shown never turns false, and one that I was shown and left unticked does,
   whatever my type's version, and in something new too. One that starts ticked and that I untick
   comes back false, in every row that the note names by label.
2. Nobody gets a name into the record that the schema doesn't have, or that their page didn't show.
3. An error points to the row that I submitted, whatever gaps were closed, and whatever was removed
   or added.
4. No row that I filled in is lost, merged or out of order, unless I tick its removal box in an
   edit. A new one that I left alone is dropped, however its line breaks were sent.
5. A rejected form comes back with exactly what I typed.
6. A form with a mistake in it gives no record. Nothing is guessed, rounded or overwritten. In a row
   that an edit removes, only the key can have a mistake.
7. No submitted form crashes the program.
8. Whichever case I pick, I get my data or my form back, and nothing that I filled in is thrown away
   unannounced.
9. Saving a page that I left alone changes no saved value, except that a shown box with none becomes
   false.
10. A saved row goes only if I tick its removal box or one around it, and nothing else that I wasn't
    shown changes, whatever I submit. Picking another case is the one exception.
11. A saved secret is never in the raw text, unless it was typed into that form.
12. What I type into something new is never upgraded. The one exception is that an older saved
    object's own `upgrade` may change what's new inside it.
13. An edit never adds a row that lacks a required value.

## Other rules that a user would notice
### Texts
- A text of nothing but white space is blank, even a secret, and whether it's typed or saved. Other
  free text is kept exactly. Numbers, dates and times may have space around them, and a choice may
  not.
- CR LF, LF and CR are the same line break when free text is compared with what it starts as, with
  its saved value or with a key. Everywhere else they differ, as in a choice or a typed secret.
- A decimal with too many places is a problem, even if they're zeros. So is a time that's finer than
  a millisecond.
- A single control may be sent blanks, or the same text again. Two different texts are a problem.
- A multiple control skips blanks and keeps the order that was sent. It keeps a repeated choice
  once, and any other repeated value each time. Reordering its values is no change, so an edit keeps
  the saved order.
- A box is ticked by `on`, `1`, `true` or `yes`, in any case, even beside a hidden `off`, `0`,
  `false`, `no` or blank. Any other text is a problem. A required box has to be ticked.
- A control has at most one problem from decoding.

### Rows and the note
- Labels such as `7` and `07` are different rows, and the shorter comes first. A name whose label
  isn't digits, such as a template's `items[new].qty`, is outside the schema.
- A row is touched if a shown control in it, at any depth, has a mistake or another answer than it
  starts with. Clearing a single value doesn't count. `starts_as` and `starts_ticked` are never a
  default.
- A label in the note names its row even beside a name that covers the whole list.
  `teams[2].users[9]` names both rows, and `teams[].users[9]` names row 9 in each team that was sent
  or named.
- A key is a single text or integer, and a removal box is a checkbox in a list that has a key.
  Neither may be required, be secret or start filled. To `decode`, they're ordinary controls, as a
  secret is.

### Reading a caller's type
- `to` adds one problem at most, and only if there was no other. The first value that the type
  refuses comes before a field that must be left blank, wherever the two are in the schema.
- `to` fails if the type lacks a field that was shown, needs one that wasn't, or can't hold any of a
  field's values, as an Int can't a `:text`. It only finds these in a valid form, and in rows that
  were kept. A type that reads its own text is taken to fit, so a Date for a `:time` gives a
  problem.
- For a box, a multiple control or a group that has either, any default but none or `true` could
  untick, even in a case that wasn't picked. A default for a list of rows can't. In an edit, this
  only matters for what the result lacks, in any row, sent or not, and never for a removal box.
- A rule on the number of rows gives a problem on the list. A repeat in a Set is a problem.
- A float gets the nearest value, so an exact one needs an Int or a Decimal.

### Cases
- If a tag is blank or names no case, the problem is on the tag.
- A field that the picked case lacks may be inside a group or a row that it shares with another
  case. Such a group goes by what's inside it, and such a list has to be left blank only if it keeps
  a row that was sent. The problem's reason is `:refused`. `record()` and `json()` keep these
  fields.
- A shown field that no case has makes `to` fail even if another field must be left blank, and even
  inside a group or a kept row that only another case has.
- A case with a `json.Unknown` or a flattened Map has every field that isn't declared beside its
  variant. An Unknown or a Map beside a flattened variant doesn't get the fields that another case
  declares.
- A case that wasn't picked is judged by today's version. In an edit, its older versions' fields are
  skipped too, and so is its saved secret if that's left blank.

### Saved records
- The first showing has texts and numbers as they're written, `on` for true, and nothing for false,
  null or a missing value. A shown value that its control rejects is a problem even if nobody
  touched it.
- A saved key that's null or blank is missing. An integer key that no Int can hold, such as 1.5, is
  the wrong kind of JSON, and so is a null among a multiple control's values or a list's rows.
- A saved row's member with its removal box's name is no saved value. It's never shown as ticked,
  and it's left out of every row of the result.
- A default that the caller's type leaves out of its JSON, by `omits_defaults`, counts as saved.
- A saved member outside the schema can have a problem from `reject` or from the caller's type,
  under its own name. If it's the wrong kind of JSON for that type, `to` fails. It's followed for
  100 levels, and kept as text below that.
- A required secret has to be typed where the saved one is missing, null or blank, as in a new row.

### Rows in an edit
- Keys are compared as answers are, so `041` is the integer 41.
- A key doesn't match if its own saved list lacks it, or an earlier label has it. In a list where
  the note names any row by label, it also has to be under the label of its first showing. A removed
  row's key is no problem just for being unknown.
- New rows are in the order of their labels. To add one, the page has to show each required control
  and list of the row and of its groups, unless its removal box is ticked.
- A row whose key has a problem is checked as a new one, unless its removal box is ticked. So it
  counts for a required list, and no key inside it matches a saved row.
- A shown, required list needs a row in the result, sent or not.
- A ticked removal box makes its row a touched one, so editing fails if that row's key wasn't shown.
  It fails for a shown list with no key even if no row around that list was sent.
- `reject` takes a position in the result. Nothing is checked inside a saved row that wasn't sent,
  except by the caller's type, and any problem there is on the outermost list whose row wasn't sent.

### Blanks and versions in an edit
- A saved value that's missing or null stays so while its control is blank, and so does a list that
  gets no row, or a group that gets no member. If it's missing and the caller's type needs it, `to`
  reads it as a blank, as it would without a saved record.
- In a newly picked case, or a group that the edit creates, `to` reads each shown blank so, and each
  shown list that gets no row as empty, at any depth. A blank secret there still keeps a saved one.
  A group there that gets no member stays out, unless the type needs it, or has a default for it and
  it has a shown multiple control, which that default could tick (rule 1).
- A saved object that states no version is of the first. A type whose JSON doesn't record versions
  gives the same answers as it would with no version.
- A saved group or row that a newly picked case shares with the old one is still read as the version
  that it states, unless the two cases give it different types. Then it's read as today's.
- `json()` gives what's new no version, and leaves the old one on a newly picked case.
