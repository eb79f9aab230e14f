# ratio-audit

Replays a child care center's sign-in records, and reports every stretch of time when a room had too
few adults. Build it with `stet build`, and give it a folder of records:

    tmp/main example

```text
2027-01-05 Toddlers: short from 15:00 to 15:30 (30 min)
  15:00-15:15  required 2, on duty 1 (Priya); 5 children at 1:4, set by Ava Lee (7 months)
  15:15-15:20  required 2, on duty 0; 5 children at 1:4, set by Ava Lee (7 months)
  15:20-15:30  required 1, on duty 0; 4 children at 1:4, set by Ava Lee (7 months)

Problems in the records
  staff.csv line 5: "out" is blank. Jon isn't counted by this row, or in any other room, on 2027-01-05 from 15:00 to 24:00

Audited 1 day (2027-01-05).
Found 1 shortage, 30 min in all.
Correct the 1 problem in the records and audit again, as the result may change.
```

A shortage has a line for each change in its figures. The exit code is 0 if all is well, 1 for a
shortage, 2 if the audit couldn't be done, and 3 if there was no shortage but the records have problems.

## The files
The folder holds five CSV files in UTF-8 (in a spreadsheet, save as "CSV UTF-8"). Start from a copy of
example/. Rows and columns may be in any order, and other columns are ignored.

| File | Headings | A row for each |
|-|-|-|
| ratios.csv | `from_months,children_per_adult` | age at which the ratio changes, in whole numbers. One must be 0 |
| children.csv | `child,born` | child |
| attendance.csv | `date,child,room,in,out` | stay of a child in a room |
| staff.csv | `date,adult,room,in,out` | stay of an adult in a room |
| breaks.csv | `date,adult,start,end` | break |

- Write dates as `2027-01-31`, and times as `16:30`, `16:30:15` or `4:30 PM`.
- Someone is there from the `in` time, and gone at the `out` time.
- Each person needs a name of their own. Capitals and extra spaces don't matter.
- A stay that goes past midnight takes two rows, one until `24:00` and one from `00:00`.
- Times are in the computer's time zone, or the one that `TZ` names. In the hour that's repeated when
  the clocks go back, say which is meant, as in `01:30 EDT` or `01:30 EST`.

## Missing and contradictory records
Each is listed in the report with its file and line, and the audit assumes the worst. So a shortage
may disappear once the record is corrected.

| Record | What's assumed |
|-|-|
| A time is blank or unreadable | The row runs from the start, or to the end, of its day. The child is present, or the break lasts, for all of that. An adult isn't counted by the row, or in any other room during it |
| A row ends before it starts | The same, for the whole day |
| An adult is in two rooms at once | They count in neither |
| A child is in two rooms at once | They count in both |
| Someone is in one room twice | They count once, unless children.csv repeats the name |
| A break is outside its adult's working day | The name may be wrong, so every room has one adult fewer during it. So may the times, so that adult isn't counted that day |
| A birth date is missing, or after the stay | The child is a newborn |
| A name is in children.csv twice or more | There may be that many children, all of the youngest age given. Stays that overlap in a room count as different children, up to that many |

These are flagged and used as written: a row whose two times are the same, a room with staff but no
children all day, an empty attendance file, and a ratio that's stricter than a younger child's.

A missing file, broken CSV, an unusable ratio table, or a row with no date, name or room stops the
audit, and the lines to correct are listed.

## What's proved, and what's tested
Given one room's children and adults for a day, with their ages and times, these are proved:
- The replay's intervals cover exactly the seconds at which the room was short. None is a mere
  instant, so a handoff can't make one, and none overlaps another.
- Each interval's figures hold throughout it. A youngest child present sets the ratio, from the table's
  row for that age, and the adults required round up.
- Children with no adult on duty are always a shortage. If the ratios never tighten with age, a room
  that passes meets the ratio of every child in it.

Given one adult's rows for a day, it's proved that they're never on duty during a break, or in two rooms
at once.

The rest is only tested: reading the files and times, working out ages, gathering rows by day, room and
person, flagging problems, joining intervals into shortages, and printing the report. The tests compare
the audit of generated files with a plain model. Five years of 320 children take about two seconds.
The time grows with the square of one room's rows for one day, so 20,000 of those take half a minute.
