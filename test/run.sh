#!/bin/sh
# Follows README.md's tour with the built program, $PROGRAM, in an empty folder.
set -e

# Each of its commands has to print just what's shown below it.
sed -n '/^## Try it/,/^## Settings/s/^    //p' "$(dirname "$0")/../README.md" > shown
grep -q '^$ cavern compare' shown
sed -n 's/^$ cavern //p' shown > commands
while read -r arguments; do
  echo "$ cavern $arguments"
  "$PROGRAM" $arguments
done < commands > printed
diff shown printed

# The commands that it only mentions work too.
"$PROGRAM" sample recorded --later
"$PROGRAM" sweeps 2026.scs | grep -q '^ *39  1031.000'
"$PROGRAM" roof 2026.scs | grep -q '^3.000,0.00,'
"$PROGRAM" floor 2026.scs | grep -q '^3.000,0.00,'

"$PROGRAM" echoes 2026.scs 39 | grep -q 'Sweep 39, at 1031.000 m'
"$PROGRAM" choose 2026.scs 39 16 none | grep -q 'echo 1 -> estimated (operator)'
"$PROGRAM" outlines 2026.scs --depth 1031 | grep -q '^1031.000,75.00,.*,estimated,,,$'

# Operators who work at the same time all keep their choices.
for direction in 1 2 3 4 5 6 7 8; do
  "$PROGRAM" choose 2026.scs 50 "$direction" none > /dev/null &
done
wait
test "$("$PROGRAM" echoes 2026.scs 50 | grep -c operator)" = 8

cmp -n "$(wc -c < recorded)" recorded 2026.scs
