#!/bin/sh
# Runs the built program, $PROGRAM, on 3,000 pages that `pr` has set in three columns, with and
# without their form feeds. Every word has to come back in its place.
set -eu

awk 'BEGIN {
  for (n = 0; n < 500000; n++) print (n % 7 ? "and" : "Now") " item " n (n % 7 == 6 ? " ends." : " goes on")
}' > galley
pr -3 -F -w 84 -h "The Gazette" galley > pages
tr -s ' \n' '\n' < galley > expected

"$PROGRAM" pages --only text | tr -s ' \n' '\n' | cmp - expected

# Each page's first column is split, and its lower part is taken out and then put back.
awk 'BEGIN {
  for (p = 1; p <= 2900; p++) {
    print p ".2 splits at line 30\n" p ".5 is sidebar\n" p ".5 is body\n" p ".5 follows nothing"
    print p ".5 continues " p ".2\n" p ".3 continues " p ".5"
  }
}' > fixes
"$PROGRAM" pages --fixes fixes --only text | tr -s ' \n' '\n' | cmp - expected

# The numbers are all that --numbers adds, and the report has each of the map's once.
"$PROGRAM" pages --fixes fixes > plain
"$PROGRAM" pages --fixes fixes --numbers > numbered
sed '/^==== /,$!s/\[[0-9]*\.[0-9]*\] //g' numbered | cmp - plain
awk '$3 == "lines" { print "[" $1 "]" }' plain | sort > listed
[ -s listed ]
grep -o '\[[0-9][0-9]*\.[0-9][0-9]*\]' numbered | sort | cmp - listed

pr -3 -w 84 -h "The Gazette" galley > padded
"$PROGRAM" padded --page-lines 66 --only text | tr -s ' \n' '\n' | cmp - expected

# As one long page, the headers can't be known for what they are, but still no word is lost.
"$PROGRAM" padded --only text | tr -s ' \n' '\n' | grep -cx item > count
[ "$(cat count)" = 500000 ]
