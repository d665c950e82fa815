#!/bin/sh
# Checks whether a thousand claims at once, on 100,000 parcels, finish within a minute.
#
# On four cores they usually don't, since those that wait take the processors from the one that's
# working (see `retry_pause` in src/journal.stet). The best run took 55 s, and others took from 80 s
# to over three minutes. So a timeout alone doesn't show that a change made things worse. Five
# hundred claims take about 12 s.
#
# The gate doesn't run this. After `stet build`, run `PROGRAM=tmp/main slow/crowd.sh`.
set -eu

folder=$(mktemp -d)
trap 'rm -r "$folder"' EXIT

"$PROGRAM" "$folder" init
seq -f 'RMA-%06g' 100000 | xargs "$PROGRAM" "$folder" add > /dev/null
seq 1000 | timeout 60 xargs -P 1000 -n 1 "$PROGRAM" "$folder" claim > /dev/null 2>&1
[ "$("$PROGRAM" "$folder" list --only held | wc -l)" -eq 1000 ]
