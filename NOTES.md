# Notes

## Open questions about the spec
- **What if the table lets an adult supervise fewer older children than younger ones?** The spec
  says that the youngest child sets the ratio, so that's what happens, even though it then asks for
  fewer adults than an older child would. The table's row is flagged as a likely mistake.
- **When does a child born on the 31st, or on 29 February, get a month older in a shorter month?**
  On the 1st of the next month, which keeps the younger ratio for a day longer.
- **Is a shortage that runs past midnight one interval or two?** Two, one under each date.
- **Is a name that children.csv repeats one child or two?** The records can't say, so it's as many as
  are listed, where their stays overlap (rule 6). One child whose listing and sign-in were both typed
  twice then counts as two until that's corrected. A name that's listed once counts once (rule 5).
- **How far does "the worst" go?** It covers the readings of the rows that are there, on their own
  dates. README.md lists what's left out. A row whose two times are the same is flagged and covers no
  time, since an instant must never create a shortage (rule 4).
- **Should these be flagged? Each gets an all-clear today,** because the records could be right.
  - A stay that ends at 24:00 with no row from 00:00 the next day. Flagging it would also flag a child
    who did leave at midnight, and the last night of every audit.
  - A break between two of an adult's shifts, since some staff sign out for their breaks. So for a night
    worker, `11:00` written for `23:00` isn't noticed.
  - One adult under two spellings, such as Jose and José, who can then cover two rooms. Catching it
    would take a list of the staff.
- **Should a doubtful shift make its adult's breaks doubtful too?** It doesn't: a break is within the
  working day if any of that adult's rows could put it there. So a blank time can hide a misplaced
  break, and its shortage, until the blank is corrected.

## Rules that must always hold
1. Every moment when a room had too few adults is in the report, however brief, and no other is.
2. The youngest child present sets the ratio for the whole room, and the adults needed round up.
3. Someone on a break never counts as on duty.
4. A handoff recorded at a single instant never creates a shortage.
5. Nobody counts twice in a room, and no adult counts in two rooms at once.
6. A missing or contradictory record is flagged, and the audit assumes the worst about it, apart from
   those that README.md says are used as written, such as a break outside its adult's working day.
7. A flagged row never leads to an all-clear.
8. A break never takes anyone off duty but the adult it names, and only while it could have lasted.
9. Rooms or people whose names really differ are never counted as one.

## Other rules
- Of children with the same birth date, the report names the first by name.
- Shortages are listed by date, then room, then time, and problems by file and line.
- A time with a fraction of a second, one that the clocks skipped, and a repeated one with no zone are
  all unreadable. They're never rounded or guessed. So is the second pass of a time before midnight, where
  the clocks go back from after midnight.
- The exception is a `00:00` that the clocks skipped, which is the start of its day.
- Turkish's dotted and dotless i are one letter in a name, since their capitals can't be told apart.
- Breaks that overlap each other aren't flagged.
- Rows whose cells are all blank are skipped.
- A quoted cell may have several lines. But in attendance.csv, staff.csv or breaks.csv, if two of a
  row's lines each have a date and a whole row's commas, stray quotes have joined them: that's broken CSV.
- In a numbered time heading, a digit of any script is a digit, and a symbol such as `+` is punctuation.
