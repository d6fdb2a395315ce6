#!/bin/sh
# Makes steps and wrappers break down, with the built program, $PROGRAM, and real processes, signals
# and locks. Planned faults are in planned.sh.
set -eu
. "$(dirname "$0")/helpers.sh"

# The step counts. It first runs the file NAME.ROUND, if there is one.
cat > step <<'END'
if [ -e "$VOTE_COPY.$VOTE_ROUND" ]; then . "./$VOTE_COPY.$VOTE_ROUND"; fi
read -r count
echo $((count + 1))
END
echo 0 > seed
top=$PWD
started=
trap 'kill -KILL $started 2> /dev/null || true' EXIT

new_run() {
  echo "$1"
  cd "$(mktemp -d "$top/case.XXXXXX")"
  "$PROGRAM" init run a b c --rounds "$2" --state ../seed --probation 1 --deadline 4s
}

start() {
  "$PROGRAM" run run "$1" --max-output 1000 -- sh ../step > "$1.log" 2>&1 &
  started="$started $!"
}

finish() {
  for pid in $started; do expect_exit "$1" wait "$pid"; done
  started=
  expect_exit "$1" "$PROGRAM" state run
  expect_output "$2"
  expect_exit "$1" "$PROGRAM" record run
}

new_run "each way that a step can go wrong" 7
echo 'echo wrong' > c.1
echo 'kill -KILL $$' > c.2
echo 'yes' > c.3
echo 'flock left-behind sleep 60 &' > c.4
echo 'setsid flock hung sleep 60' > c.5
for name in a b c; do start $name; done
finish 0 7
expect_text out 'EXCLUDED'
expect_text out 'failed (it was killed by signal 9)'
expect_text out 'failed (it printed over 1000 bytes)'
expect_text out 'failed (it left a process running)'
expect_text out 'cast no vote in time'
expect_text out 'round 7: 3 of 3'
for file in left-behind hung; do flock -n $file true || fail "a $file process outlived its step"; done

new_run "a step that babbles is stopped, though no limit was given" 3
echo 'yes | head -c 200000000' > c.1  # It ends, so that a failure here can't take all the memory.
for name in a b c; do
  "$PROGRAM" run run $name -- sh ../step > $name.log 2>&1 &
  started="$started $!"
done
finish 0 3
expect_text out 'c failed (it printed over 67108864 bytes): EXCLUDED'
expect_text out 'round 3: 3 of 3'

new_run "a second fault during a probation halts the run" 5
echo 'echo wrong' | tee c.1 > b.2
for name in a b c; do start $name; done
finish 1 1
for file in a.log b.log c.log out; do expect_text $file 'round 2: HALTED'; done

new_run "a pipe in the place of a vote holds nobody up" 1
echo 'mkfifo run/round-000001/c.output; exit 1' > c.1
for name in a b c; do start $name; done
finish 0 1
expect_text out 'c failed (it exited with 1): EXCLUDED'

for signal in KILL STOP; do
  new_run "a wrapper that gets SIG$signal comes back" 4
  echo 'touch began; sleep 2' > c.2
  echo 'until [ -e run/round-000003/c.output ]; do sleep 0.02; done' > a.3
  start c
  victim=$!
  start a
  start b
  wait_for began
  kill -$signal $victim
  wait_for run/round-000002/decision.json
  if [ $signal = STOP ]; then
    kill -CONT $victim
  else
    started=${started#" $victim"}
    start c
  fi
  finish 0 4
  expect_text out 'c cast no vote in time: EXCLUDED'
  expect_text out 'round 4: 3 of 3'
done

echo "a late vote can't be backdated"
"$PROGRAM" init late a b c --rounds 1 --deadline 2s --start-within 0s
expect_exit 2 "$PROGRAM" run late a ./no-such-step  # This opens the round, and casts no vote.
sleep 2.1
echo 1 | tee late/round-000001/a.output > late/round-000001/b.output
touch -d '1 hour ago' late/round-000001/*.output
expect_exit 1 "$PROGRAM" run late c true
expect_exit 1 "$PROGRAM" record late
expect_text out 'b cast no vote in time [late: voted'

echo "output that's lost is an error, however the run stands"
for run in complete open; do "$PROGRAM" init $run c --rounds 1 --state ../seed; done
expect_exit 0 "$PROGRAM" run complete c cat
for command in 'run complete c cat' 'run late c cat' 'record complete' 'record late' 'record open' \
  'report complete' 'report late' 'report open' 'state complete' 'state open'; do
  expect_exit 2 sh -c '"$PROGRAM" $0 > /dev/full' "$command"
done
