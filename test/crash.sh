#!/bin/sh
# Runs many writers at once on a real disk, and kills some of them. Every entry that was confirmed
# has to be in the audit, under the number that it was given.
set -eu

"$PROGRAM" book start --artefact R-17 --unit ohm --pilot NPL --on 2020-03-02 > /dev/null 2>&1

for round in 1 2 3 4 5 6 7 8 9 10; do
  for writer in 1 2 3 4 5 6 7 8; do
    "$PROGRAM" book result NPL --on 2020-03-03 --value "$round.$writer" --uncertainty 1 \
      > "confirmed.$round.$writer" 2>> errors &
    if [ $((writer % 2)) = 0 ]; then
      sleep "0.00$((round - 1))"
      kill -9 $! 2> /dev/null || true
    fi
  done
  wait
done

"$PROGRAM" book audit > audit
sed -E 's/^([0-9]+)  [^ ]+  /entry \1: /' audit > replayed
cat confirmed.* | while read -r line; do
  grep -qxF -- "$line" replayed || { echo "this was lost: $line"; exit 1; }
done

# The writers that weren't killed all got their turn.
test "$(cat confirmed.*.[1357] | wc -l)" -eq 40

# Recovery by the next writer changes no earlier entry. A kill may have left the length unnoted.
"$PROGRAM" book ship PTB --on 2020-03-05 > /dev/null
"$PROGRAM" book audit | sed '$d' | sed '$d' > recovered
grep -v "^The ledger's length wasn't noted" audit | sed '$d' | diff - recovered
