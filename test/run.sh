#!/bin/sh
# Runs the built program, $PROGRAM, in an empty folder.
set -e

cat > listing.txt <<'END'
cable street from incoming to hall
  tube blue 2
cable drop from hall to apartment 1
  tube white 2
enclosure hall
  splice street.blue.1-2 to drop.white.1-2
END
"$PROGRAM" listing.txt -o sheets > report
grep -qx '1 of 1 apartment served' report
grep -q '<title>hall</title>' sheets/hall.svg

# Standard input can be a pipe or a file. The simulated machine has no `< file`.
cat listing.txt | "$PROGRAM" - -o sheets > piped
"$PROGRAM" - -o sheets < listing.txt > redirected
cmp report piped
cmp report redirected

# A listing that comes by `< file` isn't saved over either.
cp listing.txt sheets/hall.svg
status=0
"$PROGRAM" - -o sheets < sheets/hall.svg 2> complaint || status=$?
test "$status" -eq 2
grep -qx 'splice-sheets: hall.svg would replace the listing' complaint
cmp listing.txt sheets/hall.svg

# Links and odd names are named too, a line each and in byte order, and nothing is changed.
mkdir odd
echo old > outside
ln -s ../outside odd/link.svg
for name in 'two\nlines' '\200' '\303\244'; do echo old > "odd/$(printf "$name").svg"; done
"$PROGRAM" listing.txt -o odd > again 2> warnings
cmp report again
printf "splice-sheets: %s.svg isn't from this listing, and may be out of date\n" \
  link 'two\x0alines' '\x{80}' ä | diff - warnings
test "$(cat odd/link.svg)" = old
