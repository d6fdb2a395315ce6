#!/bin/sh
# Plays planned rehearsals with the built program, $PROGRAM. One wrapper runs in each, and its step
# posts the others' votes.
set -eu
. "$(dirname "$0")/helpers.sh"

echo "one fault of each kind"
echo 0 > seed
printf '# one of each\n11-12 c silent\n2 c flip 0\n\n5\tc\tstuck\n6  c  crash\n9 c late\n' > drill
expect_exit 0 "$PROGRAM" init r a b c --rounds 12 --probation 2 --deadline 1s --state seed --faults drill
echo '1 c crash' > drill
step='d=$(printf r/round-%06d $VOTE_ROUND); read n; echo $((n + 1)) | tee $d/a.output $d/b.output'
expect_exit 0 "$PROGRAM" run r c -- sh -c "$step"
expect_output 'round 1: 3 of 3 agreed on 4355a46b19d3; c voted 4355a46b19d3
round 2: 2 of 3 agreed on 53c234e5e847; c voted 1121cfccd591: EXCLUDED, reloads the agreed state, 2 rounds to serve [planned: flip 0]
round 3: 2 of 3 agreed on 1121cfccd591; c (on probation, not counted) voted 1121cfccd591: 1 round to serve
round 4: 2 of 3 agreed on 7de1555df0c2; c (on probation, not counted) voted 7de1555df0c2: RETURNS
round 5: 2 of 3 agreed on f0b5c2c2211c; c voted 7de1555df0c2: EXCLUDED, reloads the agreed state, 2 rounds to serve [planned: stuck]
round 6: 2 of 3 agreed on 06e9d52c1720; c (on probation, not counted) failed (a planned crash): probation starts again, 2 rounds to serve [planned: crash]
round 7: 2 of 3 agreed on 10159baf262b; c (on probation, not counted) voted 10159baf262b: 1 round to serve
round 8: 2 of 3 agreed on aa67a169b0bb; c (on probation, not counted) voted aa67a169b0bb: RETURNS
round 9: 2 of 3 agreed on 2e6d31a5983a; c cast no vote in time: EXCLUDED, reloads the agreed state, 2 rounds to serve [planned: late]
round 10: 2 of 3 agreed on 917df3320d77; c (on probation, not counted) voted 917df3320d77: 1 round to serve
round 11: 2 of 3 agreed on 25d4f2a86deb; c (on probation, not counted) cast no vote in time: probation starts again, 2 rounds to serve [planned: silent]
round 12: 2 of 3 agreed on a1fb50e6c86f; c (on probation, not counted) cast no vote in time: probation starts again, 2 rounds to serve [planned: silent]'
expect_exit 0 "$PROGRAM" record r
expect_output 'roster: a b c (a majority is 2)
round 1: 3 of 3 agreed on 4355a46b19d3, sealed by c
  a voted 4355a46b19d3
  b voted 4355a46b19d3
  c voted 4355a46b19d3
round 2: 2 of 3 agreed on 53c234e5e847, sealed by c
  a voted 53c234e5e847
  b voted 53c234e5e847
  c voted 1121cfccd591: EXCLUDED, reloads the agreed state, 2 rounds to serve [planned: flip 0]
round 3: 2 of 3 agreed on 1121cfccd591, sealed by c
  a voted 1121cfccd591
  b voted 1121cfccd591
  c (on probation, not counted) voted 1121cfccd591: 1 round to serve
round 4: 2 of 3 agreed on 7de1555df0c2, sealed by c
  a voted 7de1555df0c2
  b voted 7de1555df0c2
  c (on probation, not counted) voted 7de1555df0c2: RETURNS
round 5: 2 of 3 agreed on f0b5c2c2211c, sealed by c
  a voted f0b5c2c2211c
  b voted f0b5c2c2211c
  c voted 7de1555df0c2: EXCLUDED, reloads the agreed state, 2 rounds to serve [planned: stuck]
round 6: 2 of 3 agreed on 06e9d52c1720, sealed by c
  a voted 06e9d52c1720
  b voted 06e9d52c1720
  c (on probation, not counted) failed (a planned crash): probation starts again, 2 rounds to serve [planned: crash]
round 7: 2 of 3 agreed on 10159baf262b, sealed by c
  a voted 10159baf262b
  b voted 10159baf262b
  c (on probation, not counted) voted 10159baf262b: 1 round to serve
round 8: 2 of 3 agreed on aa67a169b0bb, sealed by c
  a voted aa67a169b0bb
  b voted aa67a169b0bb
  c (on probation, not counted) voted aa67a169b0bb: RETURNS
round 9: 2 of 3 agreed on 2e6d31a5983a, sealed by c
  a voted 2e6d31a5983a
  b voted 2e6d31a5983a
  c cast no vote in time: EXCLUDED, reloads the agreed state, 2 rounds to serve [late: voted 2e6d31a5983a] [planned: late]
round 10: 2 of 3 agreed on 917df3320d77, sealed by c
  a voted 917df3320d77
  b voted 917df3320d77
  c (on probation, not counted) voted 917df3320d77: 1 round to serve
round 11: 2 of 3 agreed on 25d4f2a86deb, sealed by c
  a voted 25d4f2a86deb
  b voted 25d4f2a86deb
  c (on probation, not counted) cast no vote in time: probation starts again, 2 rounds to serve [planned: silent]
round 12: 2 of 3 agreed on a1fb50e6c86f, sealed by c
  a voted a1fb50e6c86f
  b voted a1fb50e6c86f
  c (on probation, not counted) cast no vote in time: probation starts again, 2 rounds to serve [planned: silent]'

ls -lR --full-time --time=ctime r > before
expect_exit 0 "$PROGRAM" report r
expect_output 'round 2: c flip 0: outvoted, returned in round 4
round 5: c stuck: outvoted, returned in round 8
round 6: c crash: outvoted, returned in round 8
round 9: c late: outvoted, still out
round 11: c silent: outvoted, still out
round 12: c silent: outvoted, still out
a: backed 12 of 12, excluded 0
b: backed 12 of 12, excluded 0
c: backed 1 of 12, excluded 3
played 6 of 6 planned faults'
ls -lR --full-time --time=ctime r | cmp - before

echo "faults that get through, have no effect and halt the run"
rm -r r
printf 00 > seed
printf '1 a flip 9\n1 b flip 9\n2 a stuck\n3 a flip 16\n3 c crash\n4-5 b silent' > drill
expect_exit 0 "$PROGRAM" init r a b c --rounds 5 --state seed --faults drill
step='d=r/round-00000$VOTE_ROUND
case $VOTE_ROUND in
  1) printf 13 > $d/b.output; printf 11 | tee $d/c.output;;
  2) tee $d/b.output $d/c.output;;
  3) echo a planned crash > $d/c.failure; printf 14 | tee $d/b.output;;
esac'
expect_exit 1 "$PROGRAM" run r a -- sh -c "$step"
expect_output 'round 1: 2 of 3 agreed on 3fdba35f04dc; a voted 3fdba35f04dc [planned: flip 9]
round 2: 2 of 3 agreed on 3fdba35f04dc; a voted 3fdba35f04dc [planned: stuck]
round 3: HALTED without a majority; a failed (its output has no bit 16) [planned: flip 16]'
expect_text err HALTED
expect_exit 1 "$PROGRAM" report r
expect_output 'round 1: a flip 9: GOT THROUGH
round 1: b flip 9: GOT THROUGH
round 1: c UNPLANNED dissent: outvoted, still out
round 2: a stuck: no effect
round 3: a UNPLANNED failure: run halted
round 3: c crash: run halted
a: backed 2 of 3, excluded 0
b: backed 2 of 3, excluded 0
c: backed 0 of 3, excluded 1
played 4 of 7 planned faults'
expect_text err HALTED

echo "a refused file leaves nothing behind"
rm -r r
echo '10 a crash' > drill
expect_exit 2 "$PROGRAM" init r a b c --rounds 9 --faults drill
expect_text err 'line 1'
[ ! -e r ] || fail "a run was made"

echo "a late vote never counts, though a file's time lags the clock"
echo '1 a late' > drill
for attempt in $(seq 20); do
  "$PROGRAM" init $attempt a --rounds 1 --deadline 50ms --start-within 0s --faults drill
  expect_exit 1 "$PROGRAM" run $attempt a true
done
