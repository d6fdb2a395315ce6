# Three Copies Take a Vote

`vote` is for rehearsing fault handling on one Linux machine. Separately started wrappers run the same step each round, and post their outputs in that round's folder. Any wrapper that sees a majority of the full roster seals the decision. A copy that dissents, fails or is late reloads the agreed state and serves a probation, and one that keeps doing so can be retired. Without a majority, the run halts.

## Try it

    stet build
    cp tmp/main tmp/vote && cd tmp

    echo "90000 0" > seed
    ./vote init demo alpha beta gamma --rounds 5 --probation 2 --state seed
    ./vote run demo alpha -- ../examples/attitude.sh > /dev/null &
    ./vote run demo beta -- ../examples/attitude.sh > /dev/null &
    UPSET_ROUND=2 ./vote run demo gamma -- ../examples/attitude.sh

A bit of gamma's output flips in round 2, so it prints:

    round 1: 3 of 3 agreed on e66a1c22eeda; gamma voted e66a1c22eeda
    round 2: 2 of 3 agreed on 0d9f79cd9eaf; gamma voted 6d3e063a575e: EXCLUDED, reloads the agreed state, 2 rounds to serve
    round 3: 2 of 3 agreed on b20250bab495; gamma (on probation, not counted) voted b20250bab495: 1 round to serve
    round 4: 2 of 3 agreed on 7a64a8197b4d; gamma (on probation, not counted) voted 7a64a8197b4d: RETURNS
    round 5: 3 of 3 agreed on b3636b997e30; gamma voted b3636b997e30

`./vote record demo` then prints every copy's votes, exclusions and returns, and `./vote state demo` prints the latest agreed state. Both also work during a run, and the record marks a vote that's late or on probation even while its round is open. With a slower step, try `kill -STOP` or `kill -KILL` on a wrapper, and then continue or restart it.

`run`, `record`, `report` and `state` exit with 0 if the run is complete, 1 if it has halted, 2 for an error, and 3 if it's still undecided. A retired copy's `run` exits with 4. `init` takes a new folder or an empty one, such as `.`, and `./vote init --help` lists its options.

## A planned rehearsal

To make a rehearsal repeatable, plan its faults. This one also has an upset that the plan doesn't know of.

    printf '2 gamma flip 12\n5-7 beta silent\n' > faults
    ./vote init drill alpha beta gamma --rounds 10 --probation 2 --deadline 1s --state seed --faults faults
    ./vote run drill alpha -- ../examples/attitude.sh > /dev/null &
    ./vote run drill beta -- ../examples/attitude.sh > /dev/null &
    UPSET_ROUND=10 ./vote run drill gamma -- ../examples/attitude.sh > /dev/null
    ./vote report drill

The report is:

    round 2: gamma flip 12: outvoted, returned in round 4
    round 5: beta silent: outvoted, returned in round 9
    round 6: beta silent: outvoted, returned in round 9
    round 7: beta silent: outvoted, returned in round 9
    round 10: gamma UNPLANNED dissent: outvoted, still out
    alpha: backed 10 of 10, excluded 0
    beta: backed 5 of 10, excluded 1
    gamma: backed 6 of 10, excluded 2
    played 4 of 4 planned faults

Each line of the file has a round or an inclusive range, a copy and a fault, separated by spaces or tabs. Lines come in any order, and blank ones and those that begin with `#` are skipped. `init` names the first line that's malformed, has a copy or a round that isn't in the run, runs backward, or gives a copy a second fault in a round, and then makes no run. It allows faults that defeat the majority. They're saved in the run, so editing the file later changes nothing.

The step runs as usual, and then its wrapper applies the fault, even if it was restarted or is on probation:

| Fault | What the wrapper posts | It was played if the ballot has |
|-|-|-|
| `flip N` | the output with bit N inverted, or a failure if there's no such bit. Bit 0 is the first byte's lowest, and bit 8 the second's | an output |
| `stuck` | the state that the step was given | an output |
| `crash` | the failure "a planned crash" | that failure |
| `late` | its vote, just after the deadline | no vote in time |
| `silent` | nothing | no vote in time |

A step's own failure is posted as usual, except that `late` delays it and `silent` withholds it. In `run` and `record`, the copy's line for that round ends with a mark such as `[planned: flip 12]`.

`report` covers the decided rounds, changes nothing, and works during a run. It lists each played fault, and each other lapse as an `UNPLANNED` dissent, failure or absence. An unreadable vote is a failure, and nobody dissents in a halted round. The verdict is the first of these that applies:
- `run halted`, in a halted round.
- `outvoted`, with the copy's next return or else its retirement, if its vote isn't the agreed state.
- `no effect`, if a copy with no fault planned in that round cast the same vote in time, on probation or not.
- `GOT THROUGH`.

A copy has backed the rounds whose majority included its vote. The total of planned faults is for the whole run, with one for each round of a range.

## Retiring a copy

A copy that's broken for good stays on probation, and if it hangs, every round waits out its deadline. `init --retire-after N` retires a copy once it has lapsed in N agreed rounds in a row, planned or not. N is a whole number of at least 1. Posting the agreed output in time starts the count again, even on probation, and a halted round retires nobody. Without the option, no copy is ever retired.

    echo '2-10 gamma silent' > broken
    ./vote init short alpha beta gamma --rounds 10 --retire-after 2 --deadline 1s --state seed --faults broken
    ./vote run short alpha -- ../examples/attitude.sh > /dev/null &
    ./vote run short beta -- ../examples/attitude.sh > /dev/null &
    ./vote run short gamma -- ../examples/attitude.sh

This run waits out two deadlines, and not nine. Gamma's wrapper ends with these lines, the second on standard error, and exits with 4. It does the same if it's restarted.

    round 3: 2 of 3 agreed on b20250bab495; gamma (on probation, not counted) cast no vote in time: RETIRED [planned: silent]
    vote: gamma was retired in round 3

A retired copy never returns. No later round waits for it, counts a vote from it or lists it in the record, and a headline counts only the others, as in `2 of 2 agreed`. **A majority is still more than half of the full roster.** So with two of five copies retired, all three others have to agree.

Once the others have finished, `./vote report short` prints:

    round 2: gamma silent: outvoted, retired in round 3
    round 3: gamma silent: outvoted, retired in round 3
    alpha: backed 10 of 10, excluded 0
    beta: backed 10 of 10, excluded 0
    gamma: backed 1 of 10, excluded 1, retired in round 3
    played 2 of 9 planned faults

A retirement isn't counted as an exclusion. Faults that were planned for the copy in later rounds stay in the total, but aren't played.

## The step

A step is any program that reads the state on standard input, prints the next state and exits with 0. It gets `VOTE_COPY` and `VOTE_ROUND` in its environment. At the round's deadline its wrapper, unless frozen, kills it with all that it started.

Its output is held in memory, so it has a limit: 67,108,864 bytes, or twice the size of the state that the step is given, whichever is more. A step that prints one byte more is killed at once, and has failed. `run --max-output BYTES` replaces that limit with a lower or a higher one.

Each time a step runs, its wrapper passes on the first 1,048,576 bytes of its standard error, as they come. It discards any more, and says once that the rest was `dropped`. That neither stops the step nor changes its vote, whatever `--max-output` is. The step is killed at the deadline even if nobody is reading the log.

## A round

The first wrapper to reach a round sets its deadline, 5 s later by default. Round 1 gets a minute more, for starting the others. The round is sealed when everyone who isn't retired has voted or the deadline passes.

A copy on probation isn't waited for while it's dead. If it's running again, or has voted, by the time the other votes have all been read, it's treated as if it had never been down. One that comes back while the decision is being saved may still miss that round.

    demo/plan.json, initial-state     fixed by init
    demo/wrappers/NAME.lock           locked for as long as that copy's wrapper lives
    demo/round-000001/deadline.json
    demo/round-000001/NAME.output     a vote: the step's exact output (or NAME.failure, with the reason)
    demo/round-000001/decision.json   the agreed output's SHA-256, or the halt, and the ballots

Each of a round's files is written aside, synced, and renamed into place only if its name is free, so the first seal stands and a frozen wrapper blocks nobody. A vote's time is the ctime that the kernel gives its file. Wrappers wake each other through inotify.

## Moving, replacing or pruning a run

- A run's folder may be renamed, or its link pointed elsewhere, while it plays. Its wrappers carry on in it.
- If the folder is emptied or removed, its wrappers say that the run was `removed or replaced`, and exit with 2. They take no part in a new run there, even one with the same options and seed.
- If a decision is missing before any later round, `run`, `record`, `report` and `state` say that it's `gone`, and exit with 2. A wrapper that's already past it carries on, but can't be restarted.

## Limits

Steps may misbehave, and wrappers may die or freeze. But all run as one user on a local disk, and these cases aren't handled.

- **A step can write any copy's vote.** And a huge file in a vote's place holds up its round for as long as it takes to read.
- **Deleting the latest decision isn't noticed,** nor is deleting the latest rounds. They're decided again, and may end differently. So is a round whose decision alone is deleted just as another wrapper is saving its own. A wrapper that was frozen just as it opened a round may make its deleted folder again, though it's then refused.
- **Copying a run can turn a majority into a halt.** Even `cp -a` dates the votes anew, so those of an unsealed round may become late.
- **A round's time runs while nobody is up.** A run halts for good if all its wrappers are stopped for longer than the deadline, or if a mistyped `run` opens round 1 and the others start too late.
- **A killed copy can be retired before anyone could restart it,** since it lapses in each round without being waited for.
- **In a long run, a restarted copy can be retired while it catches up,** since it first reads and prints all the earlier rounds.
- **Deleting a live wrapper's lock file isn't noticed.** The copy then seems dead, so on probation it isn't waited for, and may be retired.
- **With `stty tostop`, a wrapper in the background is frozen** when it passes its step's standard error on to the terminal. Send that to a file.
- **A log that isn't read can lose text.** While 16 MiB is waiting for it, a step's standard error is dropped whole. A wrapper that has finished gives up on the rest once the log has stalled for `--deadline`, or 5 s if that's more. Its own lines still wait for their reader, so a wrapper whose standard output stalls misses rounds.
- **Pruning can slow a long run.** A wrapper lists the run's folder when it sees signs that rounds were deleted. It does so in every round if names keep coming and going there, and the folder's count of links doesn't match its rounds: after pruning, with other folders in it, on btrfs, or past 65,000 rounds on ext4.
- **An old wrapper can leave an empty folder behind.** That takes one that's frozen in the instant when it joins a run that's then emptied, or when it opens a round of a run whose contents are then moved out. `init`, or the new run, may be refused until that folder is removed.

## What's proved, and what isn't

The proofs are about what one process does with the files that it reads.

Proved, given the votes and times that a wrapper has read:
- A state is agreed exactly when more than half of the full roster posted it before the deadline, and were neither on probation nor retired. Otherwise the round halts. So late votes, votes on probation and a retired copy's votes can't change the outcome. Outputs count as identical if their SHA-256 is.
- Two different outputs can't both have a majority.
- A decision holds every vote that came in time, and no other, from the copies that aren't retired.
- A round is only sealed with an unreadable vote if nothing that the vote might hold could change the outcome.
- A decision is refused if it comes after a halt or out of order, or is wrong about the roster or who is on probation or retired. A wrapper that has read a halt, or its own retirement, plays no more rounds.
- In the record of an open round, the line for a vote on probation says first that it's not counted, and the line for any other late vote says first that none was cast in time.
- A copy that isn't retired counts exactly when it hasn't lapsed in the last `--probation` rounds. A lapse is an agreed round in which it didn't post the agreed output in time. A halted round excludes, returns and retires nobody.
- A copy is retired exactly when it has lapsed in `--retire-after` agreed rounds in a row, and never without that option. It then stays retired, whatever it posts. More than half of the roster always remains.
- A round may be sealed as soon as every copy that isn't retired has cast a vote that can be read. That wrappers then seal it without waiting for the deadline is only tested.
- These rules for outcomes, exclusions, returns and retirements go by the votes alone, so they're the same whether or not faults were planned.
- A copy has a fault in just the rounds that the saved plan gives it. Reading the file of faults, and refusing a bad one, are only tested.
- `flip` inverts that one bit of an output, or fails if there's none. `stuck` gives the state that the step was given, `crash` the planned failure and `silent` nothing. Only `silent` changes a step's own failure.
- For each round, the report picks out exactly the copies that played a fault, failed, dissented or cast no vote in time, unless they were already retired. The verdict is `outvoted` exactly if a state was agreed and the copy's vote isn't that state. It's `no effect` only if a copy with no planned fault voted for the agreed state. The verdicts `GOT THROUGH` and `run halted` are only tested.

Proved of the calls that the program makes, whatever the disk and the clock answer:
- The plan that `init` saves has the roster, rounds, probation, `--retire-after` and times that it was given, and the faults that it read, or none without `--faults`. That they read back the same is only tested.
- In a folder that's already there, plan.json only appears once `init` has written and synced both the plan and the initial state. `init` only removes files there if it found an unfinished `init`'s draft, and nothing else but an initial state.
- A wrapper closes a round and judges its votes by the deadline that it read, and gives its step all the time until then. Setting, saving and reading that deadline are only tested.
- A wrapper only seals a round without a copy's vote if it looked after the deadline and found none that it could read, or if the copy is retired, or is on probation and was found dead before the wrapper looked. Before the deadline, both of those come after the last of the other votes that it read. It never reads a retired copy's vote or lock. Finding a vote that's there, and telling whether a copy is dead, are only tested.
- A vote's time is a file's time of last change (ctime), taken after the vote has been read. A wrapper that seals a round never takes a read error for a missing vote. That the time and the hash are those of the vote's own file is only tested.
- If a wrapper saves its vote after the deadline, it only posts it once it has seen that the file's time is too late to count. That the posted file keeps such a time is only tested. NOTES.md says when a vote that's a few milliseconds late can still count.
- Every step is run with the limit on output that's given above, or else with `--max-output`. That it's killed at that limit, and that the others carry on, is only tested.
- A wrapper only runs its step if it found no vote of its own in the round. Any output that it posts is exactly what the step printed, or what the fault planned for that copy and round makes of it. That a sound step isn't taken to have failed is only tested.
- A planned `late` vote is only posted once it has been seen dated at or after the deadline, or its round has been sealed. No other vote is held back. That it comes soon after, and takes no time from the next round, is only tested.
- Each of a round's files is written whole and synced before it gets its name, by an exclusive rename, and all the sealers of a round try for the same name.
- A wrapper only announces a decision that it has read back, and it first syncs that round's folder unless the next round has begun. Telling whether it has is only tested.
- A round isn't played again because its decision is damaged or can't be read. Noticing a deleted decision is only tested.
- A wrapper only announces a decision if, after reading it, it found that plan.json is still the file that it opened. It checks the same after opening the folder for its lock, and the one that a deadline, vote or decision goes into. That this tells one run from another, and that a new run is left untouched, are only tested.
- For every decision that it reads, `record` prints one line, and one more for each copy that wasn't yet retired. In the open round it lists every vote that it finds from the remaining copies, judged by a deadline that it reads after the votes. That it knows who is on probation in that round is only tested.
- For every decision that it reads, `report` prints a line for each copy that's picked out as above. It writes no file. The line's cause and wording, the round of a return or a retirement, and the totals are only tested.

Checked on every call:
- A step is given only bytes whose SHA-256 is the agreed one.
- A decision that's read from a file has to follow from its own ballots.

Only tested, besides what's named above:
- A round has one decision, and one that was announced outlasts kills, freezes, disk errors and power cuts. This rests on the kernel's exclusive rename.
- A new run appears whole or not at all, and exactly one of several racing `init`s succeeds. An empty folder is filled where it is, and any other is left alone.
- Unreadable files and junk in the place of one copy's vote or lock don't stop a majority of the others. A wrapper stops reading a huge vote once the round is sealed, so it keeps its time for the next.
- A run gets anywhere at all: steps are started and stopped, and rounds are sealed.
- `record`, `report` and `state` read on to the latest decision.
- Reading the command line, with its defaults, and the rest of the wording of all that's printed, including a halt and the record's votes, exclusions, returns, retirements and marks.
- A retired copy's wrapper exits with 4.
- A run that's moved carries on as promptly, and an ordinary round doesn't list the run's folder.
- Exactly the first 1,048,576 bytes of a step's standard error are passed on, and a slow, unread, full or closed log costs no vote.

The tests run real wrappers on a simulated machine with injected faults, hold one up at each file operation while votes arrive or change, compare generated runs with a model, and send real signals to the built program.
