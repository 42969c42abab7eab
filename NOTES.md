# Notes
## Settled by the owner
- A pair for a control that wasn't shown is ignored. So a hidden input has to be in the note too.
- Names have one spelling, `address.city` and `items[7].qty`, and a row's label is a run of digits.
- A row that's exactly as a new one starts is dropped, so a saved row carries a hidden id.
- `to` accepts `Bool = true`, and a default for a list of rows that wasn't shown, since a new record
  may want them.
- `to` adds only one problem. A value that the type refuses comes before a field that must be left
  blank, wherever the two are in the schema.
- A case with a `json.Unknown` or a flattened Map has every field that isn't declared beside its
  variant. An Unknown or a Map beside a flattened variant doesn't get the fields that another case
  declares.
- A default that could untick a box makes `to` fail even in a case that wasn't picked.
- A saved row's member with its removal box's name is no saved value. It's never shown as ticked,
  and it's left out of every row of the result.
- A shown value that its control rejects, such as a choice that's no longer offered, is a problem
  even if nobody touched it.
- Reordering a multiple control is no change, whatever its format, so the saved order stays.
- `to` fails if the caller's type lacks a saved member, unless another case has it.
- A blank secret keeps the saved one, even if its row's other values change or another case is
  picked. So no form can clear one, short of removing its row.
- A required secret needn't be typed again if a saved one isn't blank.
- A list's key can't be a secret.
- What REVIEWS.md left for the owner to decide stays as it is, unless a rule here says otherwise.

## Rules that always hold
1. A box that I wasn't shown never turns false, and one that I was shown and left unticked does,
   whatever my type's version, and in something new too. One that starts ticked and that I untick
   comes back false, in every row that the note names by label.
2. Nobody gets a name into the record that the schema doesn't have, or that their page didn't show.
3. An error points to the row that I submitted, whatever gaps were closed, and whatever was removed
   or added.
4. No row that I filled in is lost, merged or out of order, unless I tick its removal box in an
   edit. A new one that I left alone is dropped, however its line breaks were sent.
5. A rejected form comes back with exactly what I typed.
6. A form with a mistake in it gives no record. Nothing is guessed, rounded or overwritten. In a row
   that an edit removes, only the key can have a mistake.
7. No submitted form crashes the program.
8. Whichever case I pick, I get my data or my form back, and nothing that I filled in is thrown away
   unannounced.
9. Saving a page that I left alone changes no saved value, except that a shown box with none becomes
   false.
10. A saved row goes only if I tick its removal box or one around it, and nothing else that I wasn't
    shown changes, whatever I submit. Picking another case is the one exception.
11. A saved secret is never in the raw text, unless it was typed into that form.
12. What I type into something new is never upgraded. The one exception is that an older saved
    object's own `upgrade` may change what's new inside it.
13. An edit never adds a row that lacks a required value.

## Other rules that a user would notice
- A text of nothing but white space is blank. Other free text is kept exactly, with its spaces and
  its CR LF. Numbers, dates and times may have space around them, and a choice may not.
- CR LF, a lone LF and a lone CR are each the same one line break when free text, single or
  multiple, is compared with what it starts as. Everywhere else they differ, as in a choice.
- A decimal with too many places is a problem, even if they're zeros. So is a time that's finer than
  a millisecond.
- A single control may be sent blanks, or the same text again. Two different texts are a problem.
- A multiple control skips blanks and keeps the order that was sent. It keeps a repeated choice
  once, and any other repeated value each time. If `to` reads values or rows into a Set, a repeat is
  a problem.
- A box is ticked by `on`, `1`, `true` or `yes`, in any case, even beside a hidden `off`, `0`,
  `false`, `no` or blank. Any other text is a problem. A required box has to be ticked.
- A control has at most one problem from decoding. `to` adds only the first value that the caller's
  type refuses, or else the first that must be left blank, and only if there was no other problem.
- A label in the note names its row even beside a name that covers the whole list, as `users[9]`
  does beside `users`.
- Labels such as `7` and `07` are different rows, and the shorter comes first. A name whose label
  isn't digits, such as a template's `items[new].qty`, is outside the schema.
- `starts_as` and `starts_ticked` only decide whether a row, or a field of a case that wasn't
  picked, was touched. They're never a default.
- For a box that wasn't shown, a multiple control, or a group that has either, `to` fails on any
  default but none or `true`. In an edit, that's only if the result lacks it, in any row, sent or
  not. A removal box may have any default there.
- A field that the picked case lacks may be inside a group or a row that it shares with another
  case. If a tag is blank or names no case, the problem is on the tag.
- A shown field that no case has makes `to` fail even if another field must be left blank, and even
  inside a group or a kept row that only another case has.
- A mistake in the calling program is a failure, and not a problem with the form: a bad schema, an
  unknown name in the note or in `reject`, or a type that lacks a field that was shown, needs one
  that wasn't, could untick a box, or can't hold any of a field's values, as an Int can't a `:text`.
  `to` only finds a type's mistakes in a valid form, and in rows that were kept. A type that reads
  its own text is taken to fit, so a Date for a `:time` gives a problem.
- A type's rule on the number of rows gives a problem on the list, and not on a row.
- A float in the caller's type gets the nearest value, so use an Int or a Decimal for an exact one.
- A saved key that's null or blank is missing. An integer key that no Int can hold, such as 1.5, is
  the wrong kind of JSON, and so is a null among a multiple control's values or a list's rows.
- Keys are compared as answers are, so `041` is the integer 41, and line breaks are all the same.
- A saved value that's missing or null stays so while its control is blank, and so does a list that
  gets no row, or a group that gets no member. If it's missing and the caller's type needs it, `to`
  reads it as a blank, as it would without a saved record.
- But in a newly picked case, or a group that the edit creates, `to` reads each shown blank so, and
  each shown list that gets no row as empty, at any depth. A group there that gets no member stays
  out, unless the type needs it, or has a default for it and it has a shown multiple control, which
  that default could tick (rule 1).
- A row whose key has a problem is checked as a new one, unless its removal box is ticked. So it
  counts for a required list, and no key inside it matches a saved row.
- A removed row's key is a problem if an earlier label has it, even if the saved list doesn't.
- A ticked removal box makes its row a touched one, so editing fails if that row's key wasn't shown.
- Editing fails for a shown list with no key even if no row around that list was sent.
- Nothing is checked inside a saved row that wasn't sent, except by the caller's type. A problem
  there is on the outermost list whose row wasn't sent.
- In an edit, a list that only an unpicked case has must be left blank only if it keeps a row that
  was sent.
- A saved member outside the schema can have a problem from `reject` or from the caller's type,
  under its own name. If it's the wrong kind of JSON for that type, `to` fails.
- A default that the caller's type leaves out of its JSON, by `omits_defaults`, counts as saved.
- A saved group or row that a newly picked case shares with the old one is still read as the version
  that it states, unless the two cases give it different types. Then it's read as today's.
- A case that wasn't picked is judged by today's version. In an edit, its older versions' fields are
  skipped too.
- A secret of nothing but white space is blank, whether it's typed or saved. Any other that's typed
  replaces the saved one, even if only their line breaks differ.
- A saved secret that only an unpicked case has is skipped by `to` if it's left blank, and stays in
  `json()`.
