#!/bin/sh
# Runs the built program on a tower that's larger than any real one: 144 floors of 32 apartments.
# Each floor takes one fiber from a riser of 144, and passes the others up.
set -e

awk 'BEGIN {
  for (floor = 1; floor <= 144; floor++) {
    print "cable riser-" floor " from " (floor == 1 ? "incoming" : "floor-" floor - 1) " to floor-" floor
    for (tube = 1; tube <= 12; tube++) print "tube white 12"
    for (door = 1; door <= 32; door++) {
      print "cable drop-" floor "-" door " from floor-" floor " to apartment " floor "-" door
      print "tube white 2"
    }
    print "enclosure floor-" floor
    print "splitter S 1:32"
    for (n = 0; n < 144; n++) {
      fiber = "." (int(n / 12) + 1) "." (n % 12 + 1)
      if (n + 1 == floor) print "splice riser-" floor fiber " to S.in"
      else if (floor < 144) print "splice riser-" floor fiber " to riser-" (floor + 1) fiber
    }
    for (door = 1; door <= 32; door++) print "splice S." door " to drop-" floor "-" door ".1.1"
  }
}' > tower.txt

"$PROGRAM" tower.txt -o sheets > report
test "$(tail -n 1 report)" = '4,608 of 4,608 apartments served'
test "$(ls sheets | wc -l)" -eq 144
grep -q '144-32<' sheets/floor-1.svg

# The top floor's path goes down every riser, and the lowest sheet names every apartment.
test "$(grep '^144-32 ' report | grep -o ' < riser-[0-9]*\.12\.12' | wc -l)" -eq 144
named=$(grep -E '>[0-9]+-[0-9]+[,<]' sheets/floor-1.svg | grep -oE '[0-9]+-[0-9]+' | sort -u | wc -l)
test "$named" -eq 4608

# With every drop broken, the lowest sheet still names every apartment, now as cut off.
awk '{ print } $0 == "tube white 2" { print "broken white.1" }' tower.txt > broken.txt
"$PROGRAM" broken.txt -o sheets > report
test "$(tail -n 1 report)" = '0 of 4,608 apartments served'
grep -q '>cut off from 144-1, ' sheets/floor-1.svg
named=$(grep -E '>(cut off from )?[0-9]+-[0-9]+[,<]' sheets/floor-1.svg | grep -oE '[0-9]+-[0-9]+' | sort -u | wc -l)
test "$named" -eq 4608

# With no drop spliced, the plan has a repair for every apartment.
grep -v '^splice S\.' tower.txt > loose.txt
"$PROGRAM" loose.txt -o sheets --plan > plan
test "$(tail -n 1 plan)" = '4,608 of 4,608 apartments would be served'
test "$(tail -n 2 plan | head -n 1)" = '  in floor-144: splice S.32 to drop-144-32.white.1'

# Naming them all gives the same plan.
names=$(awk '$1 == "cable" && $6 == "apartment" { print $7 }' tower.txt | paste -s -d , -)
"$PROGRAM" loose.txt -o sheets --plan --only "$names" > named
cmp plan named

# With every drop broken, each output is the only path of its apartment, so 144-32 takes its own.
"$PROGRAM" broken.txt -o sheets --plan --only 144-32 > plan
test "$(tail -n 1 plan)" = '1 of 4,608 apartments would be served'
test "$(tail -n 2 plan | head -n 1)" = '  in floor-144: splice S.32 to drop-144-32.white.2'
