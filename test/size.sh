#!/bin/sh
# Audits far more than any center would, in two shapes, and checks the totals.
set -eu
export TZ=UTC

start_files() {
  printf 'from_months,children_per_adult\n0,4\n' > ratios.csv
  echo child,born > children.csv
  echo date,child,room,in,out > attendance.csv
  echo date,adult,room,in,out > staff.csv
  echo date,adult,start,end > breaks.csv
}

# Takes the report's last line, and then any options.
expect_total() {
  total=$1
  shift
  start=$(date +%s)
  code=0
  "$PROGRAM" "$@" . > report || code=$?
  echo "$(wc -l < attendance.csv) lines of attendance took $(($(date +%s) - start)) s"
  [ "$code" = 1 ]
  [ "$(tail -n 1 report)" = "$total" ] || { tail -n 3 report; exit 1; }
}

# Five years of 20 rooms, each with 16 children and 4 adults, one of whom takes a break.
start_files
awk 'BEGIN {
  for (c = 0; c < 320; c++) print "child " c ",2021-06-01" >> "children.csv"
  for (y = 2022; y <= 2026; y++) for (m = 1; m <= 12; m++) for (d = 1; d <= 20; d++) {
    date = sprintf("%d-%02d-%02d", y, m, d)
    for (c = 0; c < 320; c++)
      printf "%s,child %d,room %d,8:%02d,16:%02d\n", date, c, c % 20, c % 59, c % 53 >> "attendance.csv"
    for (a = 0; a < 80; a++) print date ",adult " a ",room " a % 20 ",7:30,17:30" >> "staff.csv"
    for (a = 0; a < 20; a++) print date ",adult " a ",12:00,12:30" >> "breaks.csv"
  }
}'
expect_total "Found 24,000 shortages, 12000 h in all."
expect_total "Of that: 12000 h confirmed, none in doubt." --triage
expect_total "Of that: 600 h confirmed, none in doubt." --triage --room "Room 1"

# The same years, with a problem to leave out on each row of the other rooms' children.
sed '/,room 1,/!s/,16:.*/,/' attendance.csv > blanked
mv blanked attendance.csv
expect_total "Left out 364,800 problems in other rooms." --room "Room 1"

# One room, where 3,000 children arrive and leave a second apart, after its only adult has gone.
start_files
echo 2027-01-05,Jo,hall,7:00,8:00 >> staff.csv
awk 'BEGIN {
  for (c = 0; c < 3000; c++) {
    print "child " c ",2026-06-01" >> "children.csv"
    past = sprintf("%02d:%02d", c / 60, c % 60)
    print "2027-01-05,child " c ",hall,8:" past ",16:" past >> "attendance.csv"
  }
}'
expect_total "Found 1 shortage, 8 h 49 min 59 s in all."
expect_total "Of that: 8 h 49 min 59 s confirmed, none in doubt." --triage

# The same room with 3,000 doubts at once, as nobody signs out.
sed 's/,16:.*/,/' attendance.csv > blanked
mv blanked attendance.csv
expect_total "Correct the 3,000 problems in the records and audit again, as the result may change." --triage
grep -qx "Of that: none confirmed, 16 h in doubt." report
