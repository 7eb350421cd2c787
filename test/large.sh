#!/bin/sh
# Runs the built program, $PROGRAM, on 3,000 pages that `pr` has set in three columns, with and
# without their form feeds. Every word has to come back in its place.
set -eu

awk 'BEGIN {
  for (n = 0; n < 500000; n++) print (n % 7 ? "and" : "Now") " item " n (n % 7 == 6 ? " ends." : " goes on")
}' > galley
pr -3 -F -w 84 -h "The Gazette" galley > pages
tr -s ' \n' '\n' < galley > expected

"$PROGRAM" pages --only text | tr -s ' \n' '\n' | cmp - expected

# Each page's first column is split, and its lower part is taken out and then put back.
awk 'BEGIN {
  for (p = 1; p <= 2900; p++) {
    print p ".2 splits at line 30\n" p ".5 is sidebar\n" p ".5 is body\n" p ".5 follows nothing"
    print p ".5 continues " p ".2\n" p ".3 continues " p ".5"
  }
}' > fixes
"$PROGRAM" pages --fixes fixes --only text | tr -s ' \n' '\n' | cmp - expected

# The numbers are all that --numbers adds, and the report has each of the map's once.
"$PROGRAM" pages --fixes fixes > plain
"$PROGRAM" pages --fixes fixes --numbers > numbered
sed '/^==== /,$!s/\[[0-9]*\.[0-9]*\] //g' numbered | cmp - plain
awk '$3 == "lines" { print "[" $1 "]" }' plain | sort > listed
[ -s listed ]
grep -o '\[[0-9][0-9]*\.[0-9][0-9]*\]' numbered | sort | cmp - listed

pr -3 -w 84 -h "The Gazette" galley > padded
"$PROGRAM" padded --page-lines 66 --only text | tr -s ' \n' '\n' | cmp - expected

# As one long page, the headers can't be known for what they are, but still no word is lost.
"$PROGRAM" padded --only text | tr -s ' \n' '\n' | grep -cx item > count
[ "$(cat count)" = 500000 ]

# One page has 5,000 each of short headlines, bylines, stories of one row and entries that run on.
awk 'BEGIN {
  for (n = 0; n < 5000; n++) {
    print "The supper will be held           on the first Friday in May.\n"
    print "£" n " FOR THE MILL\n"
    print "                                     By Jane Smith\n"
    print "The old mill stood empty for      was opened to visitors in"
    print "forty years, until a trust        May, and the wheel turns on"
    print "was set up to save it. It         Sundays.\n"
    print "THE DIARY FOR THE MONTH OF MARCH, AND WHAT IS ON\n"
    print "Monday 4 March      Parish council meets, and all"
    print "                    are welcome."
    print "Friday 8 March      Fete on the green.\n"
    print "THE SUPPER FOR THE FRIENDS OF THE VILLAGE HALL\n"
  }
  print "Do come."
}' > stacked
awk 'BEGIN {
  for (n = 0; n < 5000; n++) {
    print "The supper will be held on the first Friday in May.\n# £" n " FOR THE MILL\nBy Jane Smith"
    printf "The old mill stood empty for forty years, until a trust was set up to save it. "
    print "It was opened to visitors in May, and the wheel turns on Sundays."
    print "# THE DIARY FOR THE MONTH OF MARCH, AND WHAT IS ON"
    print "Monday 4 March Parish council meets, and all are welcome."
    print "Friday 8 March Fete on the green.\n# THE SUPPER FOR THE FRIENDS OF THE VILLAGE HALL"
  }
  print "Do come."
}' > unstacked
"$PROGRAM" stacked --only text | grep . | cmp - unstacked

# Another has 3,000 each of third columns that stay above, ones that finish the story below, and
# narrow lists beside a story.
awk 'BEGIN {
  for (n = 0; n < 3000; n++) {
    print "The fete is on Friday in the      Stalls may be booked with         The office opens on Mondays,"
    print "hall, and all are welcome.        the secretary, in advance.        to take your money.\n"
    print "The old mill turns again\n"
    print "The old mill stood empty for      It was opened to visitors in"
    print "forty years, until a sale.        May, with a new roof.\n"
    print "THE SUPPER FOR THE FRIENDS OF THE VILLAGE HALL IS TO BE HELD AGAIN THIS YEAR\n"
    print "The supper is on Friday in        Seats may be booked with          wheel turns on Sundays, if"
    print "the hall, at seven or so.         the secretary, in advance.        the river is high enough.\n"
    print "THE MILL\n"
    print "The old mill stood empty for      It was opened to visitors in"
    print "forty years, until a trust        May, with a new roof and new"
    print "was set up to save it.            floors, and now its great\n"
    print "THE TRUSTEES OF THE MILL WOULD LIKE TO HEAR FROM ANYONE WHO IS ABLE TO HELP\n"
    print "Helpers are always welcome,       Jo"
    print "and need no experience, as        Sam"
    print "they will be shown the way.       Ann\n"
    print "THE SUMMER FETE IS BACK ON THE GREEN THIS YEAR, WITH MORE STALLS THAN EVER\n"
  }
  print "Do come."
}' > uneven
"$PROGRAM" uneven --only text > evened
for whole in \
  'in advance. The office opens on Mondays, to take your money.$' \
  'and now its great wheel turns on Sundays, if the river is high enough.$' \
  '^Helpers are always welcome, and need no experience, as they will be shown the way.$' \
  '^\[1\.[0-9]*\] Jo$'
do
  [ "$(grep -c "$whole" evened)" = 3000 ]
done
