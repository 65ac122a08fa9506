#!/bin/sh
# Runs the built program, $PROGRAM, in an empty folder.
set -e

cat > listing.txt <<'END'
cable street from incoming to hall
  tube blue 2
cable drop from hall to apartment 1
  tube white 2
enclosure hall
  splice street.blue.1-2 to drop.white.1-2
END
"$PROGRAM" listing.txt -o sheets > report
grep -qx '1 of 1 apartment served' report
grep -q '<title>hall</title>' sheets/hall.svg
