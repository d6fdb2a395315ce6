# Reviews

## 2027-01-08, at 2dc4716

Two bugs. Both need a user to remove files from a run's folder. None was found in voting, probation, retirement or the report.

Tried, with the built program:
- 300 random runs of 1 to 7 copies, with planned and unplanned faults, 105 retirements and 212 halts. The output and exit code of every wrapper, `record`, `report` and `state` matched a separate model.
- The edges of the options, of the limit on output and of a name's length, and a 200 MB state with its last bit flipped.
- Steps that hang, babble, stop themselves, ignore their input or leave a process. Wrappers that are killed and restarted, or lose their output.
- Files cut short, junk in a vote's place, a run reached by a link, a run inside a run, `state` piped into `init`, and a run that's copied, pruned or replaced.

Both bugs start from this:

    printf '#!/bin/sh\nread n; sleep "$1"; echo $((n + 1))\n' > inc; chmod +x inc
    echo 0 > zero; echo 100 > hundred
    play() { for c in a b c; do vote run "$1" $c -- ./inc "$2" > /dev/null & done; }

### Bug 1: an earlier run's wrappers vote in a new run, which gives a wrong answer with no warning

A user sees that the seed was wrong, empties the folder and starts again, with the first wrappers still in the background.

    vote init r a b c --rounds 3 --state zero
    play r 2; sleep 1
    rm -r r/*; vote init r a b c --rounds 3 --state hundred
    play r 2; wait; vote state r

**Right:** 103, or an error. Every step has to start from the agreed state (NOTES.md, rule 6), and this run's is 100.

**Seen:** 3, with exit code 0, in six tries of six. Each copy had two wrappers at once, and none complained. The record says `3 of 3 agreed` in every round, the report has no finding, and r/initial-state holds 100.

One leftover wrapper that's only waiting does harm too. It halted the new run's round 1 after 1.5 s, at the old run's deadline, though the new run allowed 65 s. When the folder itself was removed, by `rm -r r`, the old wrapper ended with an error and the new run gave 103.

### Bug 2: with two rounds in a row missing, a decided round is decided again

A user deletes the oldest rounds, as one might to free space, since the program never clears any.

    vote init p a b c --rounds 5 --deadline 1s --start-within 1s --state zero
    play p 0; wait
    rm -r p/round-00000[12]
    vote state p; vote run p a -- ./inc 0

**Right:** an error with exit code 2, as when only round 1 is deleted. NOTES.md says that a decision "that's missing before a later round, is an error, and is never decided again", and rule 1 that an announced decision never changes. Rounds 3 to 5 are still there, so this isn't the known gap about the latest decision.

**Seen:** `state` prints 0, says that round 1 isn't decided yet, and exits with 3. `run` then seals `round 1: HALTED without a majority`, and from then on the completed run reads as halted in round 1.

It also happens during a run: a restarted wrapper halted round 1, while the other two went on to agree on round 20. And with rounds 2 and 3 deleted, three wrappers with another step sealed round 2 again, on a different state.

### For the owner to decide

README.md or NOTES.md names each of these. Each was seen, and could hurt a user.
- **A killed copy can be retired before anyone could restart it.** With `--retire-after 10 --deadline 1s` and a quick step, it was retired 0.15 s after it was excluded.
- **Retiring doesn't shrink the majority,** which is NOTES.md's open question. With two of five retired, one flipped bit halts the run. That follows SPEC.md.
- **Copying a run can turn a majority into a halt.** An unsealed round past its deadline had two timely votes of three. The original went on to agree, and a copy made by `cp -a` halted.
- **Deleting the latest decision isn't noticed.** After that and a `chmod -R`, an agreed round was decided again as a halt.
- **A round's time runs while nobody is up.** A run halts for good if all its wrappers are stopped mid-step for longer than the deadline, or if one mistyped `run` opens round 1 and the others start too late.
- **A step can write any copy's vote.** One step that wrote the other two's files got `3 of 3 agreed` with no other wrapper running. One on probation that left a sparse 30 GB file as its own vote held up a round of 1 s for over 35 s, though the others then carried on.
