#!/bin/sh
# Runs each command that README.md shows after a $, and checks that it prints what's shown below it.
set -eu
project=$(dirname "$0")/..

mkdir tmp
ln -s "$PROGRAM" tmp/main
cp -R "$project/example" .

# An example ends at the next paragraph, and the blank line before that isn't part of it.
awk '
  /^    \$ / { in_example = 1; gap = "" }
  /^[^ ]/    { in_example = 0 }
  /^$/       { gap = "\n"; next }
  in_example { print gap substr($0, 5); gap = "" }
' "$project/README.md" > expected

sed -n 's/^\$ //p' expected | while read -r command; do
  echo "\$ $command"
  code=0
  sh -c "$command" < /dev/null 2>&1 || code=$?

  # Each of the program's examples has findings, and leaves none after a proposal.
  case $command in tmp/main*) test "$code" = 1 ;; esac
done > printed

diff expected printed
grep -qF '<set-pci pci="0" old-pci="10">' tmp/changes.xml
