#!/bin/sh
# Puts another run in a live one's place, with the built program, $PROGRAM.
set -eu
. "$(dirname "$0")/helpers.sh"

echo 0 > zero
echo 100 > hundred

echo "a wrapper leaves a folder that now holds another run, which goes on from its own seed"
"$PROGRAM" init r a --rounds 2 --state zero
"$PROGRAM" init next a --rounds 2 --state hundred
swap='rm -r r/*; cp next/initial-state next/plan.json r; mkdir r/wrappers r/round-000001'
expect_exit 2 "$PROGRAM" run r a -- sh -c "if [ \$VOTE_ROUND = 1 ]; then $swap; fi; $count"
expect_output ''
expect_text err replaced
expect_exit 0 "$PROGRAM" run r a -- sh -c "$count"
expect_output 'round 1: 1 of 1 agreed on 39b8dc3fc8b4; a voted 39b8dc3fc8b4
round 2: 1 of 1 agreed on 496ecdb854d4; a voted 496ecdb854d4'

echo "a run that's moved aside carries on where it now is"
rm -r r
"$PROGRAM" init r a --rounds 2 --state zero
swap='mv r old; mv next r'
expect_exit 0 "$PROGRAM" run r a -- sh -c "if [ \$VOTE_ROUND = 1 ]; then $swap; fi; $count"
expect_output 'round 1: 1 of 1 agreed on 4355a46b19d3; a voted 4355a46b19d3
round 2: 1 of 1 agreed on 53c234e5e847; a voted 53c234e5e847'
