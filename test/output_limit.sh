#!/bin/sh
# Runs steps at the edges of the default limit on output, with the built program, $PROGRAM.
set -eu
. "$(dirname "$0")/helpers.sh"

echo "one byte over the limit fails at once"
"$PROGRAM" init over a --rounds 1
expect_exit 1 "$PROGRAM" run over a -- sh -c 'head -c 67108865 /dev/zero; sleep 100'
expect_output 'round 1: HALTED without a majority; a failed (it printed over 67108864 bytes)'
expect_text err HALTED

echo "--max-output can raise the limit"
"$PROGRAM" init raised a --rounds 1
expect_exit 0 "$PROGRAM" run raised a --max-output 67108865 -- head -c 67108865 /dev/zero
expect_output 'round 1: 1 of 1 agreed on 919909773459; a voted 919909773459'

echo "a large state may double in each round, and no more"
mkdir doubling
cd doubling
"$PROGRAM" init . a --rounds 3 --deadline 1m
expect_exit 1 "$PROGRAM" run . a -- sh -c '
  case $VOTE_ROUND in 1) n=67108864;; 2) n=134217728;; 3) n=268435457;; esac
  exec head -c $n /dev/zero'
expect_output 'round 1: 1 of 1 agreed on 3b6a07d0d404; a voted 3b6a07d0d404
round 2: 1 of 1 agreed on 254bcc3fc4f2; a voted 254bcc3fc4f2
round 3: HALTED without a majority; a failed (it printed over 268435456 bytes)'

echo "the help gives the default"
expect_exit 0 "$PROGRAM" run --help
expect_text out "67108864, or twice the size of the step's state"
