#!/bin/sh
# Follows README.md's tour with the built program, $PROGRAM, in an empty folder.
set -e

"$PROGRAM" sample 2024.scs
"$PROGRAM" sample 2026.scs --later
cp 2026.scs recorded

"$PROGRAM" build 2026.scs | grep -q 'Volume:   241,878 m³'
"$PROGRAM" compare 2024.scs 2026.scs > report
grep -q 'in 2 places' report
grep -q '^1030.000 to 1036.000   75.00 to 105.00 .* outward' report
grep -q '^1062.000 to 1074.000  200.00 to 250.00 .* inward' report
grep -q '^No compared roof point' report
grep -q '^No compared floor point' report
"$PROGRAM" creep 2024.scs 2026.scs > report
diff - report << END
Cavern Salzgrund 7
Between:  2024-05-14 and 2026-05-14, 730 days
Creep:    no change
Covers:   from 1010.000 m to 1090.000 m
END
"$PROGRAM" roof 2026.scs | grep -q '^3.000,0.00,'
"$PROGRAM" floor 2026.scs | grep -q '^3.000,0.00,'

"$PROGRAM" echoes 2026.scs 39 | grep -q 'Sweep 39, at 1031.000 m'
"$PROGRAM" choose 2026.scs 39 16 none | grep -q 'echo 1 -> estimated (operator)'
"$PROGRAM" outlines 2026.scs --depth 1031 | grep -q '^1031.000,75.00,.*,estimated,,,$'

# Operators who work at the same time all keep their choices.
for direction in 1 2 3 4 5 6 7 8; do
  "$PROGRAM" choose 2026.scs 50 "$direction" none > /dev/null &
done
wait
test "$("$PROGRAM" echoes 2026.scs 50 | grep -c operator)" = 8

cmp -n "$(wc -c < recorded)" recorded 2026.scs
