# ratio-audit

Replays a child care center's sign-in records, and reports every stretch of time when a room had too
few adults. Build it with `stet build`, and give it a folder of records:

    tmp/main example

```text
2027-01-05 Toddlers: short from 15:00 to 15:30 (30 min)
  15:00-15:15  required 2, on duty 1 (Priya); 5 children at 1:4, set by Ava Lee (7 months)
  15:15-15:20  required 2, on duty 0; 5 children at 1:4, set by Ava Lee (7 months)
  15:20-15:30  required 1, on duty 0; 4 children at 1:4, set by Ava Lee (7 months)

Problems in the records
  staff.csv line 5: "out" is blank. Jon isn't counted by this row, or in any other room, on 2027-01-05 from 15:00 to 24:00

Audited 1 day (2027-01-05).
Found 1 shortage, 30 min in all.
Correct the 1 problem in the records and audit again, as the result may change.
```

A shortage has a line for each change in its figures. The exit code is 0 if all is well, 1 for a
shortage, 2 if the audit couldn't be done, and 3 if there was no shortage but the records have problems.

## The files
The folder holds five CSV files in UTF-8 (in a spreadsheet, save as "CSV UTF-8"). Start from a copy of
example/. Rows and columns may be in any order, and other columns are ignored.

Each stay or break needs a row of its own. If one of a file's time headings comes with a number after
it, such as `start 2`, `In2` or `out (2)`, the audit stops, even if those cells are blank. **Times under
any other heading go unread,** as with `lunch start` or `second in`.

Two ditto marks (`"`) would make one cell of the rows between them. So in all five files, headings
included, the audit stops when a quoted cell runs over several lines and its opening quote stands alone,
with nothing but spaces before the next comma or the line's end. Other notes of several lines are read,
unless the lines look like whole rows with dates. **Other stray quotes may go unnoticed,** and hide a row.

| File | Headings | A row for each |
|-|-|-|
| ratios.csv | `from_months,children_per_adult` | age at which the ratio changes, in whole numbers. One must be 0 |
| children.csv | `child,born` | child |
| attendance.csv | `date,child,room,in,out` | stay of a child in a room |
| staff.csv | `date,adult,room,in,out` | stay of an adult in a room |
| breaks.csv | `date,adult,start,end` | break |

- Write dates as `2027-01-31`, and times as `16:30`, `16:30:15` or `4:30 PM`. `a.m.` and `p.m.` are AM
  and PM, in any capitals, with or without the last dot.
- A time from `1:00` to `5:59:59` could be morning or afternoon, so it's unreadable unless it has AM or
  PM, or a two-digit hour as in `01:00`. **With no PM, 6:00 to 11:59 are in the morning.**
- A time from `12:00 AM` to `12:59:59 AM` could be meant for midday, so it's unreadable. For the night,
  write `00:30` or `0:30`. `12:30` is midday.
- Someone is there from the `in` time, and gone at the `out` time.
- Each person needs a name of their own. Capitals and the style of an apostrophe or a hyphen don't
  matter, but any other difference makes another person, as with Jose and José.
- Extra spaces and invisible characters are ignored in every cell.
- A stay that goes past midnight takes two rows, one until `24:00` and one from `00:00`.
- Times are in the computer's time zone, or the one that `TZ` names. In the hour that's repeated when
  the clocks go back, say which is meant, as in `01:30 EDT` or `01:30 EST`.

## Missing and contradictory records
Each is listed in the report with its file and line, and rules out an all-clear, unless `--room`
leaves it out. For those in this table, the audit assumes the worst, so a shortage may disappear once
the record is corrected.

| Record | What's assumed |
|-|-|
| A time is blank or unreadable | The row runs from the start, or to the end, of its day. The child is present, or the break lasts, for all of that. An adult isn't counted by the row, or in any other room during it |
| A row ends before it starts | The same, for the whole day |
| An adult is in two rooms at once | They count in neither |
| A child is in two rooms at once | They count in both |
| Someone is in one room twice | They count once, unless they're a child whose name children.csv repeats |
| A birth date is missing, or after the stay | The child is a newborn |
| A name is in children.csv twice or more | There may be that many children, all of the youngest age given. Stays that overlap in a room count as different children, up to that many |

These are flagged and used as written: a row whose two times are the same, a room with staff but no
children all day, an empty attendance file, and a ratio that's stricter than a younger child's.

So is a room of attendance.csv that staff.csv names on no date, since it may be misspelled. It's flagged
once, on its first row. **A wrong room that staff.csv does name isn't caught.**

So is **a break outside its adult's working day,** since the records can't tell a floater's own break
from a wrong name or time. It takes nobody else off duty, and leaves that adult's time in the rooms
alone. This is an exception to assuming the worst: correcting such a row can bring a shortage to light.
If the name and the times are right, remove the row.

**A correction can still bring a shortage to light,** so audit again after each. The worst case covers
only the rows that are there, on their own dates. The audit doesn't guess at:
- a row that's missing, such as the second half of a stay past midnight, or a room's whole sheet
- a wrong date or room, a row under someone else's name, or any mistake that leaves the records
  looking right
- a misplaced break that a flagged row of its adult's could cover, as when a shift's time is blank
- a second child under a name that children.csv doesn't repeat
- a ratio that's stricter for older children, where a newborn isn't the worst case

**These aren't flagged, and can get an all-clear,** because the records could be right:
- a stay that ends at `24:00`, with no row from `00:00` the next day
- an evening time from 6:00 to 11:59 with no PM, or `01:00` typed for 1 PM
- a misplaced break that falls between two of its adult's shifts, since some staff sign out for breaks
- one adult under two spellings, such as Jose and José, who can then cover two rooms
- a child's name or `none` given as an adult
- a ratio table in years, which are taken as months
- records in any other file of the folder, such as `breaks (1).csv`, which go unread

A missing file, broken CSV, a needed heading that's missing or repeated, a numbered time heading, an
unusable ratio table, or a row with no date, name or room stops the audit, and what to correct is listed.

## Which shortages are real
Assuming the worst can turn a few blank cells into hours of shortages. To tell those from the real ones,
add `--triage`, before or after the folder. The exit code is the same.

    tmp/main --triage example

```text
2027-01-05 Toddlers: short from 15:15 to 15:20 (5 min)
  15:15-15:20  required 2, on duty 0; 5 children at 1:4, set by Ava Lee (7 months)
  check staff.csv line 5

2027-01-05 Toddlers: may be short from 15:00 to 15:15 (15 min)
  check staff.csv line 5

2027-01-05 Toddlers: may be short from 15:20 to 15:30 (10 min)
  check staff.csv line 5

By room
  Toddlers: 5 min confirmed, 25 min in doubt

Check first
  staff.csv line 5: 25 min in doubt

Problems in the records
  staff.csv line 5: "out" is blank. Jon isn't counted by this row, or in any other room, on 2027-01-05 from 15:00 to 24:00

Audited 1 day (2027-01-05).
Found 1 shortage, 30 min in all.
Of that: 5 min confirmed, 25 min in doubt.
Correct the 1 problem in the records and audit again, as the result may change.
```

A moment of a shortage is **confirmed** ("short") if the room is short however these doubts turn out, in
any combination. Otherwise it's **in doubt** ("may be short"). Each room and moment is judged alone.

| Doubt | How it may turn out | Rows to check |
|-|-|-|
| A stay's or a break's times are blank, unreadable or reversed | It may or may not include any moment that it's assumed to cover | That row |
| Someone is in several rooms at once | They may be in any one of them | All their stays that could cover the moment |
| A child has no usable birth date for the day, or children.csv repeats the name | They may be any age. Overlapping stays under a repeated name may be one child | Their lines in children.csv, or else their stays that could cover the moment |

The rows are those of everyone who could be in the room then, except adults who are surely on a break.
"Check first" totals the time in doubt for which each row is to be checked, over all rooms. A confirmed
stretch's figures are still the worst case.

Everything else is taken as written, including a table that's stricter for older children. **A missing
row, or a mistake in anything taken as written, can still undo a confirmed shortage.**

## Reporting on one room
Add `--room NAME` once, before or after the folder, with or without `--triage`. NAME matches as names
in the files do. If no row of attendance.csv or staff.csv names that room, the exit code is 2.

    tmp/main --room infants example

```text
Problems in the records
  staff.csv line 5: "out" is blank. Jon isn't counted by this row, or in any other room, on 2027-01-05 from 15:00 to 24:00

Audited 1 day (2027-01-05), Infants only.
Found no shortages, but the records don't rule them out.
Correct the 1 problem in the records and audit again, as the result may change.
```

The whole center is still audited, and whatever stops that stops this too. Only this room's shortages are
shown and counted. A problem on a row of attendance.csv or staff.csv that names another room is listed if:
- that row's person has a row for this room, in the same file and on the same date, as Jon does here
- it's about a child's missing or too late birth date, which makes them a newborn for a stay in this room
  on any date
- it's about a room that staff.csv never names, which could be this room misspelled

Otherwise it's left out, as another room's "Is a sheet missing?" always is, and the report's last line
says how many were. All other problems are listed. The exit code goes by what's shown, so it's 3 here.

## What's proved, and what's tested
The proofs start from the rows once they've been read, and end before the report is printed. **Reading
the files and printing the report are only tested.**

**Proved of shortages,** with the assumptions under "Missing and contradictory records". src/rules.stet
states the rules, and src/harms.stet what must never happen.
- On each date with attendance, every second when a room had too few adults is in a shortage, and no
  other second is. No shortage is a mere instant, and a handoff at one instant leaves no gap.
- The figures for each part of a shortage hold throughout it: the number of children, the number of
  adults on duty, and the adults required, rounded up. The youngest child present sets the ratio, by the
  table's row for their age that day.
- An adult is never on duty during their break, or in two rooms at once.
- An adult counts at most once in a room. So does a child, unless children.csv repeats the name, which
  then counts at most once for each listing.
- A room with a child is always short if no adult is signed in, or all of them are on a break. A room
  with no child never is.
- A break never takes anyone off duty but the adult it names, and only while it could have lasted. Every
  adult who is surely in the room, in no other, and not on a break is counted.
- If the ratios never tighten with age, a room that passes meets the ratio of every child in it.

**Proved of doubtful rows.**
- A row is trusted just if both times can be read and the second isn't before the first. Any other covers
  all of its day that it could mean, and is flagged.
- If any row is doubtful in that way, the whole center's audit has at least one problem. That it has one
  for each such row is only tested.
- A break outside its adult's working day is flagged. That's proved for dates with attendance, and only
  tested for others.
- If a child is in a room that staff.csv never names, no report is an all-clear, whichever room it's for.
  That each such room is flagged, once and on its first row, is only tested.
- Without `--room`, the exit code is 0 just if there's no shortage and no problem, and 1 just if there's
  a shortage.

**Proved of `--triage`.** src/outcomes.stet states the ways that the doubts may turn out.
- However they turn out, the room is short at every second of a confirmed stretch.
- Every shortage is kept. Each of its seconds is in exactly one of its stretches, and no other second is.
- Every stretch in doubt has at least one row to check.

**Proved of `--room`, once the room is found.**
- All of that room's shortages are kept unchanged, and no other room's is.
- A problem is left out just where "Reporting on one room" says, and is then counted. So none is left out
  that's on a row of someone who is in the room that day, except another room's missing sheet.
- The exit code is 1 just if the room has a shortage. It's 0 just if it has none, and every problem is one
  that's left out.

**Checked whenever a time is read:** it isn't past the end of its day.

**Only tested:**
- Reading: the CSV and its headings, that none of its rows is left out, the ratio table, the text of
  dates and times, which times need AM or PM, how long each day is, which names are the same, and
  counting a repeated name's listings and keeping its latest birth date.
- That names which really differ are never counted as one. The tests try Unicode's characters one by
  one, short runs of words and marks, added text, and one changed letter in names of up to 80,000 letters.
- Flagging the other problems, such as rows that contradict each other, a child who isn't in
  children.csv, and a missing sheet.
- That the mistakes in the table of missing and contradictory records don't hide a shortage. The tests
  make up to one for each person, in records that are right, and expect a flag and a report at least as
  bad as the true one.
- Printing: that the report shows all that was found, its order, and which adults it names.
- With `--triage`: that no moment in doubt could have been confirmed, that records with no problems leave
  nothing in doubt, that a shortage is cut only where its verdict changes, which rows are to be checked,
  and the totals. The tests compare the stretches with a model that settles the doubts in every way.
- With `--room`: finding the room by its name, its spelling, the refusals, and that each problem has the
  line of its own row, and is marked rightly as about a birth date, a missing sheet or a room's name.
- That the order of the rows never changes the exit code, with or without `--room`.

The tests also compare the audit of generated files with a plain model, to the second, including on the
days when the clocks change. Five years of 320 children take about two seconds. The time grows with the
square of one room's rows for one day, so 20,000 of those take half a minute, or a minute with `--triage`.
