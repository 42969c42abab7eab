# Notes
## Open questions about the spec
- **Which comes first, a value that the type refuses or a field that must be left blank?** `to` adds
  only one problem, and we give the refusal, wherever the two are in the schema.
- **Which fields does a case with a `json.Unknown` or a flattened Map have?** We say every one that
  isn't declared beside its variant, so in such a type no shown field is the caller's mistake. But
  an Unknown or a Map beside a flattened variant doesn't get the fields that another case declares.

## Settled by the owner
- A pair for a control that wasn't shown is ignored. So a hidden input has to be in the note too.
- Names have one spelling, `address.city` and `items[7].qty`, and a row's label is a run of digits.
- A row that's exactly as a new one starts is dropped, so a saved row carries a hidden id.
- `to` accepts `Bool = true`, and a default for a list of rows that wasn't shown, since a new record
  may want them.

## Rules that always hold
1. A box that I wasn't shown never turns false, and one that I was shown and left unticked does. One
   that starts ticked and that I untick comes back false, in every row that the note names by label.
2. Nobody gets a name into the record that the schema doesn't have, or that their page didn't show.
3. An error points to the row that I submitted, whatever gaps were closed.
4. No row that I filled in is lost, merged or out of order, and one that I left alone is dropped,
   however its line breaks were sent.
5. A rejected form comes back with exactly what I typed.
6. A form with a mistake in it gives no record. Nothing is guessed, rounded or overwritten.
7. No submitted form crashes the program.
8. Whichever case I pick, I get my data or my form back, and nothing that I filled in is thrown away
   unannounced.

## Other rules that a user would notice
- A text of nothing but white space is blank. Other free text is kept exactly, with its spaces and
  its CR LF. Numbers, dates and times may have space around them, and a choice may not.
- CR LF, a lone LF and a lone CR are each the same one line break when free text, single or
  multiple, is compared with what it starts as. Everywhere else they differ, as in a choice.
- A decimal with too many places is a problem, even if they're zeros. So is a time that's finer than
  a millisecond.
- A single control may be sent blanks, or the same text again. Two different texts are a problem.
- A multiple control skips blanks and keeps the order that was sent. It keeps a repeated choice
  once, and any other repeated value each time. If `to` reads values or rows into a Set, a repeat is
  a problem.
- A box is ticked by `on`, `1`, `true` or `yes`, in any case, even beside a hidden `off`, `0`,
  `false`, `no` or blank. Any other text is a problem. A required box has to be ticked.
- A control has at most one problem from decoding. `to` adds only the first value that the caller's
  type refuses, or else the first that must be left blank, and only if there was no other problem.
- A label in the note names its row even beside a name that covers the whole list, as `users[9]`
  does beside `users`.
- Labels such as `7` and `07` are different rows, and the shorter comes first. A name whose label
  isn't digits, such as a template's `items[new].qty`, is outside the schema.
- `starts_as` and `starts_ticked` only decide whether a row, or a field of a case that wasn't
  picked, was touched. They're never a default.
- For a box that wasn't shown, a multiple control, or a group that has either, `to` fails on any
  default but none or `true`. That includes a default in a case that wasn't picked.
- A field that the picked case lacks may be inside a group or a row that it shares with another
  case. If a tag is blank or names no case, the problem is on the tag.
- A shown field that no case has makes `to` fail even if another field must be left blank, and even
  inside a group or a kept row that only another case has.
- A mistake in the calling program is a failure, and not a problem with the form: a bad schema, an
  unknown name in the note or in `reject`, or a type that lacks a field that was shown, needs one
  that wasn't, could untick a box, or can't hold any of a field's values, as an Int can't a `:text`.
  `to` only finds a type's mistakes in a valid form, and in rows that were kept. A type that reads
  its own text is taken to fit, so a Date for a `:time` gives a problem.
- A type's rule on the number of rows gives a problem on the list, and not on a row.
- A float in the caller's type gets the nearest value, so use an Int or a Decimal for an exact one.
