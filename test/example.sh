#!/bin/sh
# Runs the built program on the example folder, and checks that README.md shows each of its reports.
set -eu
project=$(dirname "$0")/..

code=0
"$PROGRAM" "$project/example" > report || code=$?
[ "$code" = 1 ]
code=0
"$PROGRAM" --triage "$project/example" >> report || code=$?
[ "$code" = 1 ]
code=0
"$PROGRAM" --room infants "$project/example" >> report || code=$?
[ "$code" = 3 ]
sed -n '/^```text$/,/^```$/p' "$project/README.md" | sed '/^```/d' | diff - report

# A file that's a link to outside the folder stops the audit.
mkdir linked
cp "$project"/example/*.csv linked
mv linked/breaks.csv .
ln -s ../breaks.csv linked/breaks.csv
code=0
"$PROGRAM" linked > report 2> error || code=$?
[ "$code" = 2 ]
[ ! -s report ]
grep -q breaks.csv error

# A report that couldn't be written mustn't pass for an audit.
if [ -c /dev/full ]; then
  code=0
  "$PROGRAM" "$project/example" > /dev/full 2> error || code=$?
  [ "$code" = 2 ]
fi
