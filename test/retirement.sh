#!/bin/sh
# Retires copies with the built program, $PROGRAM.
set -eu
. "$(dirname "$0")/helpers.sh"

# In the first two cases one wrapper runs at a time, and its step posts the others' votes.
echo "a match starts the count again, and three lapses in a row retire a copy"
echo 0 > seed
printf '2-3 c crash\n5 c flip 0\n6 c stuck\n7-8 c crash\n9 c silent\n' > drill
expect_exit 0 "$PROGRAM" init r a b c --rounds 9 --probation 2 --retire-after 3 --deadline 60s \
  --state seed --faults drill
step='d=$(printf r/round-%06d $VOTE_ROUND); read n; echo $((n + 1)) | tee $d/a.output $d/b.output'
expect_exit 4 "$PROGRAM" run r c -- sh -c "$step"
expect_output 'round 1: 3 of 3 agreed on 4355a46b19d3; c voted 4355a46b19d3
round 2: 2 of 3 agreed on 53c234e5e847; c failed (a planned crash): EXCLUDED, reloads the agreed state, 2 rounds to serve [planned: crash]
round 3: 2 of 3 agreed on 1121cfccd591; c (on probation, not counted) failed (a planned crash): probation starts again, 2 rounds to serve [planned: crash]
round 4: 2 of 3 agreed on 7de1555df0c2; c (on probation, not counted) voted 7de1555df0c2: 1 round to serve
round 5: 2 of 3 agreed on f0b5c2c2211c; c (on probation, not counted) voted 7de1555df0c2: probation starts again, 2 rounds to serve [planned: flip 0]
round 6: 2 of 3 agreed on 06e9d52c1720; c (on probation, not counted) voted f0b5c2c2211c: probation starts again, 2 rounds to serve [planned: stuck]
round 7: 2 of 3 agreed on 10159baf262b; c (on probation, not counted) failed (a planned crash): RETIRED [planned: crash]'
expect_text err retired
step='d=$(printf r/round-%06d $VOTE_ROUND); read n; echo $((n + 1)) | tee $d/b.output'
expect_exit 0 "$PROGRAM" run r a -- sh -c "$step"
expect_output 'round 1: 3 of 3 agreed on 4355a46b19d3; a voted 4355a46b19d3
round 2: 2 of 3 agreed on 53c234e5e847; a voted 53c234e5e847
round 3: 2 of 3 agreed on 1121cfccd591; a voted 1121cfccd591
round 4: 2 of 3 agreed on 7de1555df0c2; a voted 7de1555df0c2
round 5: 2 of 3 agreed on f0b5c2c2211c; a voted f0b5c2c2211c
round 6: 2 of 3 agreed on 06e9d52c1720; a voted 06e9d52c1720
round 7: 2 of 3 agreed on 10159baf262b; a voted 10159baf262b
round 8: 2 of 2 agreed on aa67a169b0bb; a voted aa67a169b0bb
round 9: 2 of 2 agreed on 2e6d31a5983a; a voted 2e6d31a5983a'
expect_exit 0 "$PROGRAM" record r
expect_output 'roster: a b c (a majority is 2)
round 1: 3 of 3 agreed on 4355a46b19d3, sealed by c
  a voted 4355a46b19d3
  b voted 4355a46b19d3
  c voted 4355a46b19d3
round 2: 2 of 3 agreed on 53c234e5e847, sealed by c
  a voted 53c234e5e847
  b voted 53c234e5e847
  c failed (a planned crash): EXCLUDED, reloads the agreed state, 2 rounds to serve [planned: crash]
round 3: 2 of 3 agreed on 1121cfccd591, sealed by c
  a voted 1121cfccd591
  b voted 1121cfccd591
  c (on probation, not counted) failed (a planned crash): probation starts again, 2 rounds to serve [planned: crash]
round 4: 2 of 3 agreed on 7de1555df0c2, sealed by c
  a voted 7de1555df0c2
  b voted 7de1555df0c2
  c (on probation, not counted) voted 7de1555df0c2: 1 round to serve
round 5: 2 of 3 agreed on f0b5c2c2211c, sealed by c
  a voted f0b5c2c2211c
  b voted f0b5c2c2211c
  c (on probation, not counted) voted 7de1555df0c2: probation starts again, 2 rounds to serve [planned: flip 0]
round 6: 2 of 3 agreed on 06e9d52c1720, sealed by c
  a voted 06e9d52c1720
  b voted 06e9d52c1720
  c (on probation, not counted) voted f0b5c2c2211c: probation starts again, 2 rounds to serve [planned: stuck]
round 7: 2 of 3 agreed on 10159baf262b, sealed by c
  a voted 10159baf262b
  b voted 10159baf262b
  c (on probation, not counted) failed (a planned crash): RETIRED [planned: crash]
round 8: 2 of 2 agreed on aa67a169b0bb, sealed by a
  a voted aa67a169b0bb
  b voted aa67a169b0bb
round 9: 2 of 2 agreed on 2e6d31a5983a, sealed by a
  a voted 2e6d31a5983a
  b voted 2e6d31a5983a'
expect_exit 0 "$PROGRAM" report r
expect_output 'round 2: c crash: outvoted, retired in round 7
round 3: c crash: outvoted, retired in round 7
round 5: c flip 0: outvoted, retired in round 7
round 6: c stuck: outvoted, retired in round 7
round 7: c crash: outvoted, retired in round 7
a: backed 9 of 9, excluded 0
b: backed 9 of 9, excluded 0
c: backed 1 of 9, excluded 1, retired in round 7
played 5 of 7 planned faults'

echo "output that's lost is an error for a retired wrapper too"
expect_exit 2 sh -c '"$PROGRAM" run r c cat > /dev/full'

echo "a first lapse retires a copy without excluding it, and a halted round retires nobody"
rm -r r
expect_exit 0 "$PROGRAM" init r a b c --rounds 4 --retire-after 1 --deadline 60s
step='d=r/round-00000$VOTE_ROUND
case $VOTE_ROUND in
  1) echo 9 > $d/b.output; echo 1 | tee $d/c.output;;
  2) echo 2 | tee $d/c.output;;
  3) echo it exited with 7 > $d/c.failure; echo 3;;
esac'
expect_exit 1 "$PROGRAM" run r a -- sh -c "$step"
expect_output 'round 1: 2 of 3 agreed on 4355a46b19d3; a voted 4355a46b19d3
round 2: 2 of 2 agreed on 53c234e5e847; a voted 53c234e5e847
round 3: HALTED without a majority; a voted 1121cfccd591'
expect_text err HALTED
expect_exit 1 "$PROGRAM" report r
expect_output 'round 1: b UNPLANNED dissent: outvoted, retired in round 1
round 3: c UNPLANNED failure: run halted
a: backed 2 of 3, excluded 0
b: backed 0 of 3, excluded 0, retired in round 1
c: backed 2 of 3, excluded 0
played 0 of 0 planned faults'
expect_text err HALTED

echo "a copy that hangs costs two deadlines, and not thirty"
"$PROGRAM" init hung a b c --rounds 30 --retire-after 2 --deadline 2s --start-within 2s
timeout 40 "$PROGRAM" run hung a cat > a.log &
a=$!
timeout 40 "$PROGRAM" run hung b cat > b.log &
b=$!
expect_exit 4 timeout 40 "$PROGRAM" run hung c sleep 60
for pid in $a $b; do expect_exit 0 wait "$pid"; done
expect_text a.log 'round 30: 2 of 2 agreed'
