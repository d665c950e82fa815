#!/bin/sh
# A thousand inspectors claim at once, and those who wait mustn't starve the one who's working.
#
# The time limit is for four cores, where this takes about 25 s, so the gate doesn't run it. After
# `stet build`, run `PROGRAM=tmp/main slow/crowd.sh`.
set -eu

folder=$(mktemp -d)
trap 'rm -r "$folder"' EXIT

"$PROGRAM" "$folder" init
seq -f 'RMA-%06g' 100000 | xargs "$PROGRAM" "$folder" add > /dev/null
seq 1000 | timeout 60 xargs -P 1000 -n 1 "$PROGRAM" "$folder" claim > /dev/null 2>&1
[ "$("$PROGRAM" "$folder" list --only held | wc -l)" -eq 1000 ]
