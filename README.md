# ratio-audit

Before an inspection, the director of a child care center wants to know whether any room was ever short
of adults. This command replays the center's sign-in records, and reports every stretch of time when one
was. The youngest child present sets the ratio for the whole room, and nobody counts while on a break.

## Running an audit
Build the program, and give it a folder of records, such as the example that comes with it:

    stet build
    tmp/main example

```text
2027-01-05 Toddlers: short from 15:00 to 15:30 (30 min)
  15:00-15:15  required 2, on duty 1 (Priya); 5 children at 1:4, set by Ava Lee (7 months)
  15:15-15:20  required 2, on duty 0; 5 children at 1:4, set by Ava Lee (7 months)
  15:20-15:30  required 1, on duty 0; 4 children at 1:4, set by Ava Lee (7 months)

Problems in the records
  staff.csv line 5: "out" is blank. Jon isn't counted by this row, or in any other room, on 2027-01-05 from 15:00 to 24:00

Audited 1 day (2027-01-05).
Found 1 shortage, 30 min in all.
Correct the 1 problem in the records and audit again, as the result may change.
```

A shortage has a line for each change in its figures. The exit code is 0 for an all-clear, 1 for a
shortage, 2 if the audit couldn't be done, and 3 if there was no shortage but the records have problems.
Before you rely on an all-clear, read "Mistakes that can get a false all-clear" below.

## Writing your records
Start from a copy of example/. The folder holds five CSV files in UTF-8, which a spreadsheet calls
"CSV UTF-8". Rows and columns may be in any order, and other columns are ignored.

| File | Headings | A row for each |
|-|-|-|
| ratios.csv | `from_months,children_per_adult` | age at which the ratio changes, in whole numbers. One must be 0 |
| children.csv | `child,born` | child |
| attendance.csv | `date,child,room,in,out` | stay of a child in a room |
| staff.csv | `date,adult,room,in,out` | stay of an adult in a room |
| breaks.csv | `date,adult,start,end` | break |

- Each stay or break needs a row of its own. A stay that goes past midnight takes two, one until `24:00`
  and one from `00:00`.
- Someone is there from the `in` time, and gone at the `out` time.
- Each person needs a name of their own. Capitals and the style of an apostrophe or a hyphen don't
  matter, but any other difference makes another person.
- Extra spaces and invisible characters are ignored in every cell.
- Write dates as `2027-01-31`, and times as `16:30`, `16:30:15` or `4:30 PM`. You can write AM and PM as
  `a.m.` and `p.m.`, in any capitals, with or without the last dot.
- A time from `1:00` to `5:59:59` could be morning or afternoon, so it's unreadable unless it has AM or
  PM, or a two-digit hour as in `01:00`.
- A time from `12:00 AM` to `12:59:59 AM` could be meant for midday, so it's unreadable. For the night,
  write `00:30` or `0:30`. A plain `12:30` is midday.
- Times are in the computer's time zone, or the one that `TZ` names. In the hour that's repeated when
  the clocks go back, say which is meant, as in `01:30 EDT` or `01:30 EST`.

## What stops the audit
In these cases nothing is audited, and the program says why.
- A file is missing, is broken CSV, or is a link to somewhere outside the folder.
- A needed heading is missing or repeated.
- One of a file's time headings comes with a number after it, such as `start 2`, `In2` or `out (2)`, even
  if those cells are blank.
- The ratio table can't be used, or a row has no date, name or room.
- Two ditto marks (`"`) have made one cell of the rows between them. That's assumed in any file, headings
  included, when a quoted cell runs over several lines and its opening quote has nothing but spaces before
  the next comma or the line's end. Other notes of several lines are read, unless the lines look like
  whole rows with dates.

## Missing and contradictory records
These are flagged: each is listed in the report with its file and line, and rules out an all-clear unless
`--room` leaves it out. For those in the table, the audit assumes the worst, so a shortage may disappear
once the record is corrected.

| Record | What's assumed |
|-|-|
| A time is blank or unreadable | The row runs from the start, or to the end, of its day. The child is present, or the break lasts, for all of that. An adult isn't counted by the row, or in any other room during it |
| A row ends before it starts | The same, for the whole day |
| An adult is in two rooms at once | They count in neither |
| A child is in two rooms at once | They count in both |
| Someone is in one room twice | They count once, unless they're a child whose name children.csv repeats |
| A birth date is missing, or after the stay | The child is a newborn |
| A name is in children.csv twice or more | There may be that many children, all of the youngest age given. Stays that overlap in a room count as different children, up to that many |

The audit also flags these, but uses them as written:
- A row's two times are the same, or attendance.csv is empty.
- A room has staff but no children all day.
- A ratio is stricter than a younger child's.
- A room of attendance.csv isn't in staff.csv on any date, so it may be misspelled. It's flagged once, on
  its first row.
- A break is outside its adult's working day. The records can't tell a floater's own break from a wrong
  name or time, so it takes nobody else off duty, and leaves that adult's time in the rooms alone. If the
  name and the times are right, remove the row.

## Mistakes that can get a false all-clear
The audit knows only the rows that are there, on their own dates. **It doesn't flag a mistake that leaves
the records looking right,** as each of these can:
- A row is missing, or a room's whole sheet is. A stay may end at `24:00` with no row from `00:00` the
  next day.
- Records are in another file of the folder, such as `breaks (1).csv`, or times are under another heading,
  such as `lunch start` or `second in`. Those go unread.
- Stray quotes other than ditto marks hide a row.
- A row has the wrong date, someone else's name, or a wrong room that staff.csv does name.
- An evening time from 6:00 to 11:59 has no PM, or `01:00` is typed for 1 PM. Both are read as morning.
- A misplaced break falls between two of its adult's shifts. That's allowed, since some staff sign out
  for their breaks.
- One adult has two spellings, such as Jose and José, and so can cover two rooms.
- A child's name or `none` is given as an adult.
- Two children share a name that children.csv doesn't repeat.
- The ratio table is in years, which are taken as months.

**Correcting a flagged row can also bring a shortage to light,** so audit again after each correction.
The worst case doesn't cover the mistakes above, or these:
- A break outside its adult's working day has the wrong name or times.
- A misplaced break goes unnoticed because a flagged row of its adult's could cover it, as when a shift's
  time is blank.
- The table is stricter for older children, so a newborn isn't the worst case.

## Telling which shortages are real
Assuming the worst can turn a few blank cells into hours of shortages. To tell those from the real ones,
add `--triage`, before or after the folder. The exit code is the same.

    tmp/main --triage example

```text
2027-01-05 Toddlers: short from 15:15 to 15:20 (5 min)
  15:15-15:20  required 2, on duty 0; 5 children at 1:4, set by Ava Lee (7 months)
  check staff.csv line 5

2027-01-05 Toddlers: may be short from 15:00 to 15:15 (15 min)
  check staff.csv line 5

2027-01-05 Toddlers: may be short from 15:20 to 15:30 (10 min)
  check staff.csv line 5

By room
  Toddlers: 5 min confirmed, 25 min in doubt

Check first
  staff.csv line 5: 25 min in doubt

Problems in the records
  staff.csv line 5: "out" is blank. Jon isn't counted by this row, or in any other room, on 2027-01-05 from 15:00 to 24:00

Audited 1 day (2027-01-05).
Found 1 shortage, 30 min in all.
Of that: 5 min confirmed, 25 min in doubt.
Correct the 1 problem in the records and audit again, as the result may change.
```

A moment of a shortage is **confirmed** ("short") if the room is short however these doubts turn out, in
any combination. Otherwise it's **in doubt** ("may be short"). Each room and moment is judged alone.

| Doubt | How it may turn out | Rows to check |
|-|-|-|
| A stay's or a break's times are blank, unreadable or reversed | It may or may not include any moment that it's assumed to cover | That row |
| Someone is in several rooms at once | They may be in any one of them | All their stays that could cover the moment |
| A child has no usable birth date for the day, or children.csv repeats the name | They may be any age. Overlapping stays under a repeated name may be one child | Their lines in children.csv, or else their stays that could cover the moment |

The rows are those of everyone who could be in the room then, except adults who are surely on a break.
"Check first" totals the time in doubt for which each row is to be checked, over all rooms. A confirmed
stretch's figures are still the worst case.

Everything else is taken as written, including a table that's stricter for older children. So a missing
row, or a mistake in anything taken as written, can still undo a confirmed shortage.

## Reporting on one room
Add `--room NAME` once, before or after the folder, with or without `--triage`. NAME matches as names
in the files do. If no row of attendance.csv or staff.csv names that room, the exit code is 2.

    tmp/main --room infants example

```text
Problems in the records
  staff.csv line 5: "out" is blank. Jon isn't counted by this row, or in any other room, on 2027-01-05 from 15:00 to 24:00

Audited 1 day (2027-01-05), Infants only.
Found no shortages, but the records don't rule them out.
Correct the 1 problem in the records and audit again, as the result may change.
```

The whole center is still audited, and whatever stops that stops this too. Only this room's shortages are
shown and counted. A problem on a row of attendance.csv or staff.csv that names another room is listed in
three cases:
- That row's person has a row for this room, in the same file and on the same date, as Jon does here.
- It's about a child's missing or too late birth date, which makes them a newborn for a stay in this room
  on any date.
- It's about a room that staff.csv never names, which could be this room misspelled.

Otherwise it's left out, as another room's "Is a sheet missing?" always is, and the report's last line
says how many were. All other problems are listed. The exit code goes by what's shown, so it's 3 here.

## What's proved, and what's only tested
The proofs start from the rows once they've been read, and end before the report is printed. **Reading
the files and printing the report are only tested.** `stet prove` checks the proofs, and
`stet test --scripts` runs the tests.

### Proved
**Shortages** are judged with the assumptions under "Missing and contradictory records". src/rules.stet
states the rules, and src/harms.stet states what must never happen.
- On each date with attendance, every second when a room had too few adults is in a shortage, and no
  other second is. No shortage is a mere instant, and a handoff at one instant leaves no gap.
- The figures for each part of a shortage hold throughout it: the number of children, the number of
  adults on duty, and the adults required, rounded up. The youngest child present sets the ratio, by the
  table's row for their age that day.
- An adult is never on duty during their break, or in two rooms at once.
- An adult counts at most once in a room. So does a child, unless children.csv repeats the name, which
  then counts at most once for each listing.
- A room with a child is always short if no adult is signed in, or all of them are on a break. A room
  with no child never is.
- A break never takes anyone off duty but the adult it names, and only while it could have lasted. Every
  adult who is surely in the room, in no other, and not on a break is counted.
- If the ratios never tighten with age, a room that passes meets the ratio of every child in it.

**Doubtful rows** are flagged as follows.
- A row is trusted just if both times can be read and the second isn't before the first. Any other covers
  all of its day that it could mean, and is flagged.
- If any row is doubtful in that way, the whole center's audit has at least one problem. That it has one
  for each such row is only tested.
- A break outside its adult's working day is flagged. That's proved for dates with attendance, and only
  tested for others.
- If a child is in a room that staff.csv never names, no report is an all-clear, whichever room it's for.
  That each such room is flagged, once and on its first row, is only tested.
- Without `--room`, the exit code is 0 just if there's no shortage and no problem, and 1 just if there's
  a shortage.

**With `--triage`,** src/outcomes.stet states the ways that the doubts may turn out.
- However they turn out, the room is short at every second of a confirmed stretch.
- Every shortage is kept. Each of its seconds is in exactly one of its stretches, and no other second is.
- Every stretch in doubt has at least one row to check.

**With `--room`,** the proofs start once the room is found.
- All of that room's shortages are kept unchanged, and no other room's is.
- A problem is left out just where "Reporting on one room" says, and is then counted. So none is left out
  that's on a row of someone who is in the room that day, except another room's missing sheet.
- The exit code is 1 just if the room has a shortage. It's 0 just if it has none, and every problem is one
  that's left out.

That a time isn't past the end of its day is checked whenever one is read.

### Only tested
- **The files** are read rightly, with no row left out. That covers the CSV, its headings, the ratio table,
  dates and times, which times need AM or PM, each day's length, which names are the same, and a repeated
  name's count and latest birth date.
- **Names** that really differ are never counted as one. The tests try each Unicode character, short runs
  of words and marks, added text, and one changed letter in names of up to 80,000 letters.
- **Other problems** are flagged, such as contradictory rows, an unlisted child and a missing sheet.
- **The mistakes in the table** of missing and contradictory records don't hide a shortage. The tests make
  up to one for each person, and expect a flag and a report at least as bad as the true one.
- **The report** shows all that was found, in order, and names the right adults.
- **With `--triage`,** no moment in doubt could have been confirmed, records with no problems leave nothing
  in doubt, a shortage is cut only where its verdict changes, and the rows to check and the totals are right.
- **With `--room`,** the room is found and spelled rightly, or refused. Each problem has its own row's
  line, and is marked rightly as about a birth date, a missing sheet or a room's name.
- **The order of the rows** never changes the exit code, with or without `--room`.

The tests also compare the audit of generated files with a plain model, to the second, even on days when
the clocks change, and the triage with a model that settles the doubts in every way.

## How long it takes
Five years of 320 children take about two seconds. The time grows with the square of one room's rows for
one day, so 20,000 of those take half a minute, or a minute with `--triage`.
