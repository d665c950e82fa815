#!/bin/sh
# Runs each command on a queue of a million parcels.
set -eu

"$PROGRAM" q init
seq -f 'RMA-%07g' 0 999999 | xargs -s 120000 sh -c '"$PROGRAM" q add --attempts 1 "$@"' sh > added
[ "$(grep -c 'added$' added)" = 1000000 ]

[ "$("$PROGRAM" q claim ann | cut -f 1,4)" = "$(printf 'RMA-0000000\t1')" ]
"$PROGRAM" q ack RMA-0000000 1
"$PROGRAM" q claim bob --hold 1us
"$PROGRAM" q resolve RMA-0000001
"$PROGRAM" q claim cat --hold 30d
"$PROGRAM" q release RMA-0000002 3
[ "$("$PROGRAM" q list --only set-aside | cut -f 1)" = RMA-0000002 ]
[ "$("$PROGRAM" q allow RMA-0000002 2)" = "$(printf 'RMA-0000002\twaiting\t1/2')" ]
[ "$("$PROGRAM" q claim dan | cut -f 1,3,4)" = "$(printf 'RMA-0000002\t2/2\t4')" ]

"$PROGRAM" q list | cut -f 1 > listed
seq -f 'RMA-%07g' 2 999999 | cmp - listed
