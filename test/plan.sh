#!/bin/sh
# Plans for 500 unserved apartments in a building of 125 floors, with risers of 288 fibers. Half of
# them are on the floors, and can't be repaired, since the lowest riser is broken. They come first in
# the report, so they're tried again after each repair to the other half, whose drops are in the hall.
set -e

awk 'function fiber(cable, n) { return cable "." (int(n / 12) + 1) "." (n % 12 + 1) }
BEGIN {
  for (floor = 1; floor <= 125; floor++) {
    print "cable riser-" floor " from floor-" (floor - 1) " to floor-" floor
    for (tube = 1; tube <= 24; tube++) {
      print "tube white 12"
      if (floor == 1) print "broken " tube ".1-12"
    }
    for (n = 2 * floor - 2; n < 2 * floor; n++) {
      print "cable drop-" n " from floor-" floor " to apartment " n "\ntube white 2"
    }
    print "enclosure floor-" floor
    for (n = 2 * floor - 2; n < 250; n++) {
      onward = n < 2 * floor ? "drop-" n ".1.1" : fiber("riser-" (floor + 1), n)
      print "splice " fiber("riser-" floor, n) " to " onward
    }
  }
  for (n = 250; n < 500; n++) print "cable drop-" n " from floor-0 to apartment " n "\ntube white 2"
  print "cable street from incoming to floor-0\ntube blue 12\nenclosure floor-0"
  for (n = 1; n <= 8; n++) print "splitter S" n " 1:64\nsplice street.1." n " to S" n ".in"
}' > broken.txt

# Each takes a second or two. The limit leaves room for a slow machine.
timeout 60 "$PROGRAM" broken.txt -o sheets --plan > plan
test "$(tail -n 1 plan)" = '250 of 500 apartments would be served'
grep -qx "No repair found for $(seq -s ', ' 0 249)" plan
grep -qx '  in floor-0: splice S4.58 to drop-499.white.1' plan

# With the riser whole, each apartment on the floors needs just one splice, in the hall.
grep -v '^broken' broken.txt > whole.txt
timeout 60 "$PROGRAM" whole.txt -o sheets --plan > plan
test "$(tail -n 1 plan)" = '500 of 500 apartments would be served'
test "$(grep -c '^  in ' plan)" -eq 500
test "$(grep -c '^  in floor-0: splice ' plan)" -eq 500

# Every street fiber feeds a splitter that's over the limit, so each repair has to put one out. It's
# only made once every unserved apartment has been tried for a repair that doesn't.
awk 'BEGIN {
  print "cable street from incoming to floor-0"
  for (tube = 1; tube <= 42; tube++) print "tube blue 12"
  for (floor = 1; floor <= 125; floor++) {
    print "cable riser-" floor " from floor-" (floor - 1) " to floor-" floor
    for (tube = 1; tube <= 42; tube++) print "tube white 12"
    for (n = 4 * floor - 4; n < 4 * floor; n++) {
      print "cable drop-" n " from floor-" floor " to apartment " n "\ntube white 2"
    }
    print "enclosure floor-" floor
  }
  print "enclosure floor-0"
  for (n = 0; n < 504; n++) {
    print "splitter S" n " 1:2\nsplice street." (int(n / 12) + 1) "." (n % 12 + 1) " to S" n ".in"
  }
}' > feeds.txt
timeout 60 "$PROGRAM" feeds.txt -o sheets --plan --max-split 1 > plan
test "$(tail -n 1 plan)" = '500 of 500 apartments would be served'
test "$(grep -c '^  in floor-0: S[0-9]* goes dark$' plan)" -eq 500
