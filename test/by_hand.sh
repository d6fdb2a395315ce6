#!/bin/sh
# Takes runs whose files are partly written by hand through each command of the built program,
# $PROGRAM. One wrapper runs in each, and its step posts the others' votes.
set -eu
. "$(dirname "$0")/helpers.sh"

# Usage: write_run FOLDER ROSTER ROUNDS. Its plan is from before faults and retirement.
write_run() {
  mkdir "$1"
  echo 0 > "$1/initial-state"
  cat > "$1/plan.json" <<END
{"roster": $2, "initial_state": "9a271f2a916b0b6ee6cecb2426f0b3206ef074578be55d9bc94f6f3fe3ab86aa",
 "rounds": $3, "probation": 3, "deadline_ms": 60000, "start_within_ms": 0}
END
}

echo "init clears away what an unfinished one left"
echo 0 > seed
mkdir r
printf '{' > r/.unfinished-vote-init
echo 5 > r/initial-state
expect_exit 0 "$PROGRAM" init r a b c d e --rounds 4 --retire-after 1 --deadline 60s --state seed
expect_output ''

echo "a touched plan and stray folders don't stop a run, and two retirements leave no spare copy"
step='d=r/round-00000$VOTE_ROUND; read n; n=$((n + 1))
case $VOTE_ROUND in
  1) echo 9 > $d/d.output; echo it exited with 7 > $d/e.failure; echo $n > $d/c.output;;
  2) touch r/plan.json; mkdir r/round-4 r/round-000009; echo $n > $d/c.output;;
  3) echo 9 > $d/c.output; echo $n > $d/d.output;;
esac
echo $n | tee $d/b.output'
expect_exit 1 "$PROGRAM" run r a -- sh -c "$step"
expect_output 'round 1: 3 of 5 agreed on 4355a46b19d3; a voted 4355a46b19d3
round 2: 3 of 3 agreed on 53c234e5e847; a voted 53c234e5e847
round 3: HALTED without a majority; a voted 1121cfccd591'
expect_text err HALTED

echo "a damaged output is passed over and flagged, and a damaged decision is an error"
echo 8 > r/round-000002/a.output
expect_exit 1 "$PROGRAM" state r
expect_output 2
expect_text err a.output
expect_exit 1 "$PROGRAM" record r
expect_output 'roster: a b c d e (a majority is 3)
round 1: 3 of 5 agreed on 4355a46b19d3, sealed by a
  a voted 4355a46b19d3
  b voted 4355a46b19d3
  c voted 4355a46b19d3
  d voted 2e6d31a5983a: RETIRED
  e failed (it exited with 7): RETIRED
round 2: 3 of 3 agreed on 53c234e5e847, sealed by a
  a voted 53c234e5e847 [its file has changed since]
  b voted 53c234e5e847
  c voted 53c234e5e847
round 3: HALTED without a majority, sealed by a
  a voted 1121cfccd591
  b voted 1121cfccd591
  c voted 2e6d31a5983a'
expect_text err HALTED
echo '{' > r/round-000002/decision.json
expect_exit 2 "$PROGRAM" report r
expect_output ''
expect_text err damaged

echo "a step that can't be started casts no vote, and one that's killed has failed"
write_run alone '["a"]' 3
expect_exit 2 "$PROGRAM" run alone a -- ./no-such-step
expect_output ''
expect_text err no-such-step
die='if [ $VOTE_ROUND = 2 ]; then kill -KILL $$; fi'
expect_exit 1 "$PROGRAM" run alone a -- sh -c "$count; $die"
expect_output 'round 1: 1 of 1 agreed on 4355a46b19d3; a voted 4355a46b19d3
round 2: HALTED without a majority; a failed (it was killed by signal 9)'
expect_text err HALTED

echo "a wrapper seals the votes that it finds, even its own, and doesn't wait for a dead copy"
write_run resumed '["a", "b", "c"]' 2
mkdir resumed/round-000001
echo '"2100-01-01T00:00:00Z"' > resumed/round-000001/deadline.json
echo 7 | tee resumed/round-000001/a.output > resumed/round-000001/b.output
echo it exited with 7 > resumed/round-000001/c.failure
step='read n; echo $((n + 1)) | tee resumed/round-00000$VOTE_ROUND/b.output'
expect_exit 0 timeout 30 "$PROGRAM" run resumed a -- sh -c "$step"
expect_output 'round 1: 2 of 3 agreed on 10159baf262b; a voted 10159baf262b
round 2: 2 of 3 agreed on aa67a169b0bb; a voted aa67a169b0bb'
