#!/bin/sh
# README.md's backup relies on commands taking turns with flock(1).
set -eu

command -v flock > /dev/null || { echo "flock isn't installed" > "$SKIP_FILE"; exit 0; }

"$PROGRAM" returns init
"$PROGRAM" returns add A

# This is a slow copy, with an `add` that starts between its two files and has to wait for it.
mkdir backup
exec 9< returns
flock 9
cp -a returns/log.a backup
"$PROGRAM" returns add B 9<&- &
sleep 1
cp -a returns/head backup
exec 9<&-
wait $!
[ "$("$PROGRAM" backup list | cut -f 1)" = A ]
rm -r backup

mkdir backup && flock returns cp -a returns/. backup

# The two queues share nothing.
"$PROGRAM" returns add C
"$PROGRAM" backup claim ann
[ "$("$PROGRAM" returns list --only waiting | cut -f 1 | xargs)" = 'A B C' ]
[ "$("$PROGRAM" backup list | cut -f 1,2 | xargs)" = 'A held B waiting' ]
