# Reviews
Each is of the program as it was then. Since mended: the first review's gaps 1 to 3, and the second's
`12:00 AM`, gap 6 and `P.M.`. The owner chose to leave the other gaps as they are.

## 2027-01-06, at ba50115 (with `--triage` and `--room`)
**No bug found.**

### What I tried
- 8,000 generated folders against a model of my own, written from README.md and NOTES.md, most of them
  with doubtful rows. Shortages, figures, `--triage` verdicts, rows to check, exit codes, and
  `--room`'s problems and totals all agreed.
- 34 ways to write a time, clock changes in three zones, odd room names, and odd uses of `--room`.
- Files with a BOM, CR or CRLF endings, in UTF-16 or Latin-1, empty, cut short, pasted twice, with stray
  quotes, and reached through links. A full disk for the report.
- 1,200 days of 320 children, with times to the second: 4 s, or 5 s with `--triage`. With every child
  listed 60 times, `--triage` takes 19 s.

### Gaps for the owner to decide
README.md, NOTES.md or the ticket allows each of these. I saw each one, and the worst come first. The
table is `0,4`, `18,6` and `36,10`, and "all-clear" means exit 0 and that nothing was ever short.

1. **With `--room`, a misspelled room gives an all-clear with no hint.** Maria has five babies in Infants
   from 08:00 to 16:00, and one baby's row says `Infant`. `--room Infants` gives an all-clear, with no
   "Left out" line. Infants was really short for 8 h. The whole report does show a shortage, in "Infant".
2. **With `--room`, a problem that's left out can matter to this room** (the open question in NOTES.md).
   Each of these ends with a "Left out" line:
   - Maria is alone in Infants from 08:00 to 16:00, and then in Toddlers with `out` blank. Her 10:00 AM
     break is typed as PM. Infants gets an all-clear, though it had no adult during the break. The break
     is flagged only once the Toddlers row is corrected.
   - A child who isn't in children.csv is in Toddlers on their first row, and in Infants the next day.
     Infants gets an all-clear, and isn't told of the missing birth date.
   - Maria is also signed in to Toddlers from 10:00 to 11:00. Infants is short for that hour, with no
     problem listed and no "Correct the" line.
3. **Two ditto marks (`"`) typed in a notes column can swallow a row, with no warning.** The result is
   valid CSV, and only attendance.csv, staff.csv and breaks.csv are checked for it.
   - ratios.csv has `0,4,state`, `12,4,"` and `18,6,"`. The last row is lost, so one adult with five
     two-year-olds is reported short for 8 h at 1:4.
   - children.csv has `Ava,2025-01-01,"` and `Ava,2026-06-01,"`. Maria has Ava and four two-year-olds.
     That's an all-clear. Without the marks it's 8 h short, and the repeated name is flagged.
   - In breaks.csv, a break is still lost if its date is written `1/5/2027`, or if the first of the two
     quotes is in the headings. Both gave an all-clear for a baby who was left alone.
4. **Times under another heading go unread.** The only adult's break is under `lunch start` and
   `lunch end`, beside the usual columns: all-clear.
5. **Any text in `adult` counts as an adult.** A baby whose only staff row names `none` gets an all-clear.
6. **The four mistakes that README.md says aren't flagged each gave an all-clear:** an adult's 7:00 PM
   arrival typed as `7:00`, with a baby there from 6:00 PM; a stay to `24:00` with no next row; a break
   misplaced between two shifts; and Jose and José covering two rooms. So did a baby's birth year typed
   as 1926, among four two-year-olds with one adult.
7. **"Audited 2 days …, Infants only" counts the center's days.** If Infants has no rows at all for one
   of them, as when both its sheets are missing, it still gets an all-clear for both.

### Small things
- A CSV file that's a link to outside the folder, such as a shared ratios.csv, stops the audit with 2.
  The message is for a programmer, and README.md doesn't mention it. A link to the whole folder works.
- On 9999-12-31 in New York, a time after 18:59:59 is printed as 18:59:59. The lengths are right.

## 2027-01-06, at 2865871 (a second look, where the review above didn't go)
**No bug found.**

### What I tried
- The flags for overlaps, stray breaks and missing sheets, in 2,500 generated folders: each names the right
  rows, and none is missing. Shuffling the rows changed no shortage, total or exit code of the whole report.
- Stays across every clock change of 2026 and 2027, in 201 zones, and 11 ways to set `TZ`. Old and odd dates.
- Every birth date of two years, around the ages of 12, 18 and 36 months. The largest ratio.
- 6,000 damaged copies of example/: no panic, and no terminal escape in a report. Two ditto marks in every
  pair of a file's cells, below the headings: each was refused or flagged.
- Odd folder names, one folder of records inside another, and a named pipe.
- A year of 320 children with one mistake throughout: no birth dates, every `out` unreadable, columns
  swapped, rows pasted twice, one room or one date. A million blank rows, and 16,384 columns. All took
  under 4 s and 400 MB.

### More gaps for the owner to decide
README.md, NOTES.md or the ticket allows each of these. I saw each one, and the worst come first.

1. **An adult's noon arrival typed as `12:00 AM` covers the whole morning.** A baby is there from 08:00 to
   16:00, and Maria from `12:00 AM` to `4:00 PM`: all-clear, though the baby was alone for 4 h. So is
   `01:00` to `4:00 PM`, for an arrival at 1 PM. README.md's list of unflagged mistakes has neither.
2. **A child's row that's pasted into staff.csv counts as an adult.** Maria has five babies, and the row of
   Ava, who is 7 months old by children.csv, is in both files: all-clear, where 8 h were short.
3. **Some numbered columns still go unread.** Breaks kept in staff.csv, under `start`, `end`, `start 2` and
   `end 2`, don't stop the audit, as those aren't that file's time headings. Nor does a fifth baby under
   `child 2` in attendance.csv. Each gave an all-clear for a room that was short.
4. **Other files in the folder are ignored without a word.** The only adult's break is in
   `breaks (1).csv`, beside breaks.csv: all-clear.
5. **A ratio table typed in years is taken as months.** With `0,4`, `2,6` and `3,10`, one adult with five
   7-month-olds gets an all-clear, which doesn't show the table that was used.
6. **With `--room`, the order of the rows can decide the exit code.** Ava is in both Infants and Toddlers
   from 08:00, and each has an adult. `--room Infants` exits with 0 if her Infants row is first, and with 3
   if it's second. This belongs with the open question in NOTES.md.

### Small things
- `4:00 P.M.` is flagged with "could be morning or afternoon, so it needs AM or PM", which doesn't say
  that the dots are the trouble.
- An adult who is in one room twice, and in another at the same time, is flagged with both "Counted once"
  and "Counted in neither". She's counted in neither, which is right.
