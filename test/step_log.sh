#!/bin/sh
# Floods standard error from a step, with the built program, $PROGRAM, and real files and pipes.
set -eu
. "$(dirname "$0")/helpers.sh"

echo 0 > zero
count='read n; echo $((n + 1))'
new_run() { rm -rf r; "$PROGRAM" init r a --state zero "$@"; }

# Usage: flood BYTES. No message of the wrapper's has an @ in it.
flood() { printf '%s\n' "head -c $1 /dev/zero | tr '\\0' @ >&2 || exit 7"; }

# Usage: expect_log BYTES NOTICES
expect_log() {
  found="$(tr -cd @ < err | wc -c) $(grep -c dropped err || true)"
  [ "$found" = "$1 $2" ] || fail "expected '$1 $2' bytes and notices, but got '$found'"
}

echo "a flood is cut short in each round, and the step still votes"
new_run --rounds 2
expect_exit 0 "$PROGRAM" run r a --max-output 2 -- sh -c "$(flood 5000000); $count"
expect_output 'round 1: 1 of 1 agreed on 4355a46b19d3; a voted 4355a46b19d3
round 2: 1 of 1 agreed on 53c234e5e847; a voted 53c234e5e847'
expect_log 2097152 2
