# Notes
## Open questions about the spec
- **What if a control that wasn't shown is submitted anyway?** The spec only covers one that's
  missing. Its pair is ignored, since otherwise anyone could tick an `is_admin` box that their page
  didn't have. So a hidden input has to be in the note too.
- **What is an untouched blank row?** We take it to be one in which every control that was shown
  still has the value that the schema says a new row starts with (blank, unless it says otherwise),
  or is a single value that was cleared. So a row that someone wanted exactly as it started is
  dropped too. So is a row that sends no pair at all, even if the note lists it, since that can't be
  told from one that a script removed. A row that's already saved should carry a hidden id.
- **How are nested names spelled?** The spec doesn't say. There is one spelling, `address.city` and
  `items[7].qty`, and a row's label is a run of digits.

## Rules that always hold
1. A box that I wasn't shown never turns false, and one that I was shown and left unticked does.
2. Nobody gets a name into the record that the schema doesn't have, or that their page didn't show.
3. An error points to the row that I submitted, whatever gaps were closed.
4. No row that I filled in is lost, merged or out of order, and one that I left alone is dropped.
5. A rejected form comes back with exactly what I typed.
6. A form with a mistake in it gives no record. Nothing is guessed, rounded or overwritten.
7. No submitted form crashes the program.
