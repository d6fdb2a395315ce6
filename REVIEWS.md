# Reviews

## 2027-01-08, at 2dc4716

Two bugs. Both need a user to remove files from a run's folder. None was found in voting, probation, retirement or the report.

Tried, with the built program:
- 300 random runs of 1 to 7 copies, with planned and unplanned faults, 105 retirements and 212 halts. The output and exit code of every wrapper, `record`, `report` and `state` matched a separate model.
- The edges of the options, of the limit on output and of a name's length, and a 200 MB state with its last bit flipped.
- Steps that hang, babble, stop themselves, ignore their input or leave a process. Wrappers that are killed and restarted, or lose their output.
- Files cut short, junk in a vote's place, a run reached by a link, a run inside a run, `state` piped into `init`, and a run that's copied, pruned or replaced.

Both bugs start from this:

    printf '#!/bin/sh\nread n; sleep "$1"; echo $((n + 1))\n' > inc; chmod +x inc
    echo 0 > zero; echo 100 > hundred
    play() { for c in a b c; do vote run "$1" $c -- ./inc "$2" > /dev/null & done; }

### Bug 1: an earlier run's wrappers vote in a new run, which gives a wrong answer with no warning

A user sees that the seed was wrong, empties the folder and starts again, with the first wrappers still in the background.

    vote init r a b c --rounds 3 --state zero
    play r 2; sleep 1
    rm -r r/*; vote init r a b c --rounds 3 --state hundred
    play r 2; wait; vote state r

**Right:** 103, or an error. Every step has to start from the agreed state (NOTES.md, rule 6), and this run's is 100.

**Seen:** 3, with exit code 0, in six tries of six. Each copy had two wrappers at once, and none complained. The record says `3 of 3 agreed` in every round, the report has no finding, and r/initial-state holds 100.

One leftover wrapper that's only waiting does harm too. It halted the new run's round 1 after 1.5 s, at the old run's deadline, though the new run allowed 65 s. When the folder itself was removed, by `rm -r r`, the old wrapper ended with an error and the new run gave 103.

### Bug 2: with two rounds in a row missing, a decided round is decided again

A user deletes the oldest rounds, as one might to free space, since the program never clears any.

    vote init p a b c --rounds 5 --deadline 1s --start-within 1s --state zero
    play p 0; wait
    rm -r p/round-00000[12]
    vote state p; vote run p a -- ./inc 0

**Right:** an error with exit code 2, as when only round 1 is deleted. NOTES.md says that a decision "that's missing before a later round, is an error, and is never decided again", and rule 1 that an announced decision never changes. Rounds 3 to 5 are still there, so this isn't the known gap about the latest decision.

**Seen:** `state` prints 0, says that round 1 isn't decided yet, and exits with 3. `run` then seals `round 1: HALTED without a majority`, and from then on the completed run reads as halted in round 1.

It also happens during a run: a restarted wrapper halted round 1, while the other two went on to agree on round 20. And with rounds 2 and 3 deleted, three wrappers with another step sealed round 2 again, on a different state.

### For the owner to decide

README.md or NOTES.md names each of these. Each was seen, and could hurt a user.
- **A killed copy can be retired before anyone could restart it.** With `--retire-after 10 --deadline 1s` and a quick step, it was retired 0.15 s after it was excluded.
- **Retiring doesn't shrink the majority,** which is NOTES.md's open question. With two of five retired, one flipped bit halts the run. That follows SPEC.md.
- **Copying a run can turn a majority into a halt.** An unsealed round past its deadline had two timely votes of three. The original went on to agree, and a copy made by `cp -a` halted.
- **Deleting the latest decision isn't noticed.** After that and a `chmod -R`, an agreed round was decided again as a halt.
- **A round's time runs while nobody is up.** A run halts for good if all its wrappers are stopped mid-step for longer than the deadline, or if one mistyped `run` opens round 1 and the others start too late.
- **A step can write any copy's vote.** One step that wrote the other two's files got `3 of 3 agreed` with no other wrapper running. One on probation that left a sparse 30 GB file as its own vote held up a round of 1 s for over 35 s, though the others then carried on.

## 2027-01-08, a second review, at 83183d2

Two more bugs, numbered on from those above, which are still open. Both depend on timing, and put out copies that did nothing wrong. No wrong state was ever agreed.

Tried, with the built program:
- About 3,000 kills and restarts of wrappers at random moments, and 570 short freezes. None cost a vote.
- 229 kills and freezes that lasted about a deadline, with `record`, `report` and `state` running between them. Every ballot of those 1,213 rounds matched its file's time.
- A run of 12,000 rounds, with no growth in memory or open files, and a roster of 200.
- Runs made by two earlier versions, and played by old and new wrappers together.
- Odd arguments, names, paths, umasks and files of faults, deadlines of thousands of years, and a seed from a slow pipe.
- Closed standard streams, a slow terminal, a limit on file size, and steps that signal their own group or parent.
- A restart while a round is being sealed, and a run that's renamed while it plays.

### Bug 3: a restarted copy is retired, though it posted the agreed output before both the deadline and the seal

Copy a is on probation and down. It's restarted during a round with large outputs, which are within the default limit.

    printf '#!/bin/sh\n[ $VOTE_ROUND = 1 ] || head -c 60000000 /dev/zero\n' > big; chmod +x big
    echo '1 a crash' > faults
    vote init q a b c d e f g --rounds 2 --deadline 20s --retire-after 2 --faults faults
    timeout 0.5 vote run q a ./big
    for c in b c d e f g; do vote run q $c ./big > /dev/null & done
    until [ -e q/round-000002/b.output ]; do sleep 0.01; done
    vote run q a ./big; wait
    stat -c '%z %n' q/round-000002/a.output q/round-000002/decision.json

**Right:** `a (on probation, not counted) voted 1dd28892ddb4: 2 rounds to serve`, whenever a.output is older than decision.json. A copy that agrees in time "is never excluded or retired" (NOTES.md, rule 5), and the ticket says that posting the agreed output in time starts the count again. README.md's proved rule lets a sealer go without a copy that it once found dead, so it's weaker than rule 5.

**Seen:** a exits with 4, in 11 tries of 14. Its vote was in place 19 s before the deadline, and 0.14 to 0.42 s before the seal. The record says `cast no vote in time: RETIRED [late: voted 1dd28892ddb4]`, and the report says `UNPLANNED absence`. With a last in the roster, and all else the same, it wasn't retired in any of ten tries. It also happened with five copies, by up to 0.05 s.

### Bug 4: a sound run halts if it's moved aside and another run takes its name

A user moves a run aside to let it finish, and starts the next under the same name. The step takes 0.8 s in odd rounds, of the 1 s that's allowed.

    printf '#!/bin/sh\n[ $((VOTE_ROUND %% 2)) = 0 ] || sleep 0.8\ncat\n' > uneven; chmod +x uneven
    start() { for c in a b c; do vote run r $c "$1" > /dev/null & done; }
    vote init r a b c --rounds 6 --deadline 1s; start ./uneven; sleep 0.3
    mv r old; vote init r a b c --rounds 6; start cat
    wait; vote record old

**Right:** `3 of 3 agreed` in every round, or an error. No copy is faulty, and none of the run's files was changed. It ended with `3 of 3` in all 18 tries in which the run wasn't moved, was only moved, or was moved while the new run had another name.

**Seen:** the moved run halted for good in seven tries of ten, as with `round 3: HALTED`, where b and c `cast no vote in time`. In one other, a sound copy was excluded. Nothing names the cause, and the new run is unharmed. Pointing a run's link at another, finished run, by `ln -sfn`, also halted two runs of six.

### For the owner to decide

Each was seen, and could hurt a user.
- **In a long run, a copy can be retired while it catches up.** One was killed after 12,395 rounds and restarted at once, with `--deadline 1s --retire-after 2`. It was retired before it had printed the earlier rounds again. That took 6 s, though only 0.3 to 1 s on later tries.
- **A step's standard error has no limit.** `yes >&2` wrote 1.4 GB to its wrapper's log in a round of 1 s, so it could fill the disk that the sound copies share.
- **On a terminal with `stty tostop`, a sound step fails if it writes to standard error,** even with its wrapper in the foreground. The vote is `failed (it tried to use the terminal)`, which isn't among the failures that NOTES.md lists.
- **Deleting a live wrapper's lock file isn't noticed.** After `rm wrappers/*.lock`, as one might do to clear a stale lock, a sound copy on probation was no longer waited for, and was retired.
