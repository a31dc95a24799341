#!/bin/sh
# Checks that the built program prints what README.md shows for example/.
set -eu
project=$(dirname "$0")/..

sed -n '/^    Audit of/,/^    Audit after/p' "$project/README.md" | sed 's/^    //' > expected
code=0
"$PROGRAM" --propose changes.xml "$project"/example/*.xml > report || code=$?
test "$code" = 1
diff expected report
grep -qF '<set-pci pci="0" old-pci="10">' changes.xml
