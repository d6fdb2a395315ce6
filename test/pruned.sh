#!/bin/sh
# Deletes rounds from a run, with the built program, $PROGRAM.
set -eu
. "$(dirname "$0")/helpers.sh"

echo 0 > zero

echo "a wrapper that's past the deleted rounds carries on, and everything after it is refused"
"$PROGRAM" init p a --rounds 7 --state zero
prune='if [ $VOTE_ROUND = 6 ]; then rm -r p/round-00000[234]; fi'
expect_exit 0 "$PROGRAM" run p a -- sh -c "$prune; $count"
expect_equal "the number of agreed rounds" "$(grep -c '1 of 1 agreed' out)" 7
expect_text out 'round 7: 1 of 1 agreed on 10159baf262b; a voted 10159baf262b'
expect_exit 2 "$PROGRAM" state p
expect_output ''
expect_text err gone
expect_exit 2 "$PROGRAM" run p a -- sh -c 'echo 9'
expect_output 'round 1: 1 of 1 agreed on 4355a46b19d3; a voted 4355a46b19d3'
expect_text err gone

echo "the later round may be any distance away"
"$PROGRAM" init far a --rounds 1000000000
mkdir far/round-700001
echo '"2020-01-01T00:00:00Z"' > far/round-700001/deadline.json
expect_exit 2 "$PROGRAM" report far
expect_output ''
expect_text err gone
