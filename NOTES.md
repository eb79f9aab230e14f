# Notes

## Rules that must always hold
1. Every moment when a room had too few adults is in the report, however brief, and no other is.
   With `--room`, that's so of the one room, and no other room's shortage is shown or counted.
2. The youngest child present sets the ratio for the whole room, and the adults needed round up.
3. Someone on a break never counts as on duty. A break takes nobody else off duty, and takes its own
   adult off only while it could have lasted.
4. A handoff recorded at a single instant never creates a shortage.
5. Nobody counts twice in a room, and no adult counts in two rooms at once.
6. A missing or contradictory record is flagged. The audit assumes the worst about it, unless README.md
   says that it's used as written, as a break outside its adult's working day is.
7. A flagged row never leads to an all-clear, unless `--room` leaves its problem out. It does that only
   where README.md says, and the report says how many it left out. It never leaves out a problem about
   someone who has a row for this room that day.
8. Rooms or people whose names really differ are never counted as one.
9. With `--triage`, every moment of the plain report's shortages is in exactly one stretch, and no other
   moment is.
10. A confirmed stretch is still short however the doubts that README.md lists are settled. Every stretch
    in doubt names a row to check, and records with no problems leave nothing in doubt.
11. The order of the rows never changes the exit code, with or without `--room`.
12. Two ditto marks never make a row vanish unreported.

## Other rules

### Reading the files
- Rows whose cells are all blank are skipped.
- After a ditto mark, any space or invisible character is a space. So is a lone CR, unless nothing else
  parts the file's lines. Marks that join rows are reported as such even if the result is blank, or has
  the wrong number of cells.
- Other stray quotes are taken to have joined rows if two of a row's lines each have a date and a whole
  row's commas.
- In a numbered time heading, a digit of any script is a digit, and a symbol such as `+` is punctuation.

### Names and ages
- Turkish's dotted and dotless i are one letter in a name, since their capitals can't be told apart.
  Likewise, ß is ss.
- A child born on the 31st, or on 29 February, gets a month older on the 1st of the next month where a
  month has no such day. That keeps the younger ratio for a day longer.

### Times and breaks
- A time with a fraction of a second, one that the clocks skipped, and a repeated one with no zone are
  all unreadable. They're never rounded or guessed. So is the second pass of a time before midnight, where
  the clocks go back from after midnight. But a `00:00` that the clocks skipped is the start of its day.
- A row whose two times are the same covers no time, since an instant must never create a shortage.
- A break is outside its adult's working day if it takes some time, and is before all of their rows for
  that date, or after them all. A doubtful row counts here for all the time that it could cover.
- Breaks that overlap each other aren't flagged.

### The report
- Shortages are listed by date, then room, then time, and problems by file and line.
- A shortage that runs past midnight is two, one under each date.
- Of children with the same birth date, the report names the first by name.

### `--triage`
- Someone with a trusted stay in one room and a doubtful stay in another may be in either, wherever both
  could cover the moment. So may a repeated name with stays in two rooms at once.
- One adult in two rooms can leave both in doubt, though one must be short.
- A child who may be absent may also be there. Where the table is stricter for older children, a baby who
  may be there can put a shortage in doubt.
- A shortage is cut only where it passes between confirmed and in doubt. Confirmed stretches come first,
  and each group is in the order of the shortages.
- `check` gives the rows for all of a stretch's moments, once each, by file and line, even those that
  couldn't change the answer. With no rows it's left out, as is an empty section.
- "By room" is in the order of rooms within a date, which ignores capitals. Each is spelled as in its
  earliest shortage, confirmed or not. A total of zero is `none`.
- "Check first" is longest first, then by file and line. It counts a moment once for each room, and leaves
  out a row with no moment in doubt.

### `--room`
- `check` and "Check first" name another room's row if it bears on this room's shortage.
- The room is spelled by its first row only in the "Audited" and "never short" lines.
- `--room` twice is refused even with the same name.
- If the records stop the audit, that's what is reported, whether or not they name the room.
