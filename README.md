# Three Copies Take a Vote

`vote` lets you rehearse, on one Linux machine, how redundant computers outvote a faulty one and bring it back.

You supply a *step*, which is a program that turns one state into the next. A *run* has a roster of named *copies*, and you start a *wrapper* process for each. In every round, each wrapper runs the step and posts its output as a vote in a shared folder. If more than half of the roster posted the same output, that's the agreed state, and every copy goes on from it. Otherwise the run halts.

[How sure is it?](#how-sure-is-it) says which of this is proved, and which is only tested.

## Try it

From the project's top folder, build the program, make a run of three copies, and start their wrappers. The sample step steers a spacecraft, and `UPSET_ROUND` makes it flip a bit of its output in that round.

    stet build
    cp tmp/main tmp/vote && cd tmp

    echo "90000 0" > seed
    ./vote init demo alpha beta gamma --rounds 5 --probation 2 --state seed
    ./vote run demo alpha -- ../examples/attitude.sh > /dev/null &
    ./vote run demo beta -- ../examples/attitude.sh > /dev/null &
    UPSET_ROUND=2 ./vote run demo gamma -- ../examples/attitude.sh

Gamma is outvoted in round 2, and its votes don't count until it has been right twice. Its wrapper prints these lines, which show each output by the start of its SHA-256:

    round 1: 3 of 3 agreed on e66a1c22eeda; gamma voted e66a1c22eeda
    round 2: 2 of 3 agreed on 0d9f79cd9eaf; gamma voted 6d3e063a575e: EXCLUDED, reloads the agreed state, 2 rounds to serve
    round 3: 2 of 3 agreed on b20250bab495; gamma (on probation, not counted) voted b20250bab495: 1 round to serve
    round 4: 2 of 3 agreed on 7a64a8197b4d; gamma (on probation, not counted) voted 7a64a8197b4d: RETURNS
    round 5: 3 of 3 agreed on b3636b997e30; gamma voted b3636b997e30

`./vote record demo` then prints every copy's votes, exclusions and returns, and `./vote state demo` prints the latest agreed state. Both also work during a run, and the record marks a vote that's late or on probation even while its round is open. With a slower step, try `kill -STOP` or `kill -KILL` on a wrapper, and then continue or restart it. A restarted wrapper prints the earlier rounds again as it catches up.

`run`, `record`, `report` and `state` exit with 0 if the run is complete, 1 if it has halted, 2 for an error, and 3 if it's still undecided. A retired copy's `run` exits with 4. `init` takes a new folder or an empty one, such as `.`, and `./vote init --help` lists its options.

## A round

The first wrapper to reach a round sets its deadline, 5 s later by default. Round 1 gets a minute more, for starting the others. A vote is late unless it comes before that deadline.

Once every copy has voted or the deadline has passed, any wrapper may *seal* the round by saving its decision. The decision names the agreed output, or the halt. It also has a *ballot* for each copy, which gives that copy's standing and the vote that it cast in time, if any.

A copy *lapses* if a state is agreed and it didn't post that state in time, because it dissented, failed, was late or posted nothing. It's then *excluded*, and goes on *probation*. It still runs its step, from the agreed state, but its votes don't count. It *returns* once it has posted the agreed output in time in 3 rounds in a row, or as many as `init --probation` says. Another lapse starts that count again. A copy is only put out for good if you ask for it to be [retired](#retiring-a-copy).

A copy on probation is waited for only while its wrapper is running. So a dead copy delays one round, and a hung or frozen one delays each round to its deadline. If it's running again, or has voted, by the time the other votes have all been read, it's treated as if it had never been down. One that comes back while the decision is being saved may still miss that round.

A halted round excludes, returns and retires nobody, since it doesn't show who was right. A halted run can't go on, but you can start a new one from its last agreed state.

These are a run's files:

    demo/plan.json, initial-state     fixed by init
    demo/wrappers/NAME.lock           locked for as long as that copy's wrapper lives
    demo/round-000001/deadline.json
    demo/round-000001/NAME.output     a vote: the step's exact output (or NAME.failure, with the reason)
    demo/round-000001/decision.json   the agreed output's SHA-256, or the halt, and the ballots

Each of a round's files is written aside, synced, and renamed into place only if its name is free, so the first seal stands and a frozen wrapper blocks nobody. A vote's time is the time of last change (ctime) that the kernel gives its file. Wrappers wake each other through inotify.

## The step

A step is any program that reads the state on standard input, prints the next state and exits with 0. It has failed if it exits with another code or is killed. It gets `VOTE_COPY` and `VOTE_ROUND` in its environment. At the round's deadline its wrapper, unless frozen, kills it with all that it started.

Its standard output is held in memory, so it has a limit: 67,108,864 bytes, or twice the size of the state that the step is given, whichever is more. A step that prints one byte more is killed at once, and has failed. `run --max-output BYTES` replaces that limit with a lower or a higher one.

Each time a step runs, its wrapper passes on the first 1,048,576 bytes of its standard error, as they come. It discards any more, and says once that the rest was `dropped`. That neither stops the step nor changes its vote, whatever `--max-output` is. The step is killed at the deadline even if nobody is reading the log.

## A planned rehearsal

To make a rehearsal repeatable, plan its faults. This example carries on in the same folder, and also has an upset that the plan doesn't know of.

    printf '2 gamma flip 12\n5-7 beta silent\n' > faults
    ./vote init drill alpha beta gamma --rounds 10 --probation 2 --deadline 1s --state seed --faults faults
    ./vote run drill alpha -- ../examples/attitude.sh > /dev/null &
    ./vote run drill beta -- ../examples/attitude.sh > /dev/null &
    UPSET_ROUND=10 ./vote run drill gamma -- ../examples/attitude.sh > /dev/null
    ./vote report drill

The report is:

    round 2: gamma flip 12: outvoted, returned in round 4
    round 5: beta silent: outvoted, returned in round 9
    round 6: beta silent: outvoted, returned in round 9
    round 7: beta silent: outvoted, returned in round 9
    round 10: gamma UNPLANNED dissent: outvoted, still out
    alpha: backed 10 of 10, excluded 0
    beta: backed 5 of 10, excluded 1
    gamma: backed 6 of 10, excluded 2
    played 4 of 4 planned faults

Each line of the file has a round or an inclusive range, a copy and a fault, separated by spaces or tabs. Lines come in any order, and blank ones and those that begin with `#` are skipped. `init` names the first line that's malformed, has a copy or a round that isn't in the run, runs backward, or gives a copy a second fault in a round, and then makes no run. It allows faults that defeat the majority. They're saved in the run, so editing the file later changes nothing.

The step runs as usual, and then its wrapper applies the fault, even if it was restarted or is on probation. A fault counts as *played* if it shows in the copy's ballot.

| Fault | What the wrapper posts | It was played if the ballot has |
|-|-|-|
| `flip N` | the output with bit N inverted, or a failure if there's no such bit. Bit 0 is the first byte's lowest, and bit 8 the second's | an output |
| `stuck` | the state that the step was given | an output |
| `crash` | the failure "a planned crash" | that failure |
| `late` | its vote, just after the deadline | no vote in time |
| `silent` | nothing | no vote in time |

A step's own failure is posted as usual, except that `late` delays it and `silent` withholds it. In `run` and `record`, the copy's line for that round ends with a mark such as `[planned: flip 12]`.

`report` covers the decided rounds, changes nothing, and works during a run. It lists each played fault, and each other lapse as an `UNPLANNED` dissent, failure or absence. An unreadable vote is a failure, and nobody dissents in a halted round. The verdict is the first of these that applies:
- `run halted`, in a halted round.
- `outvoted`, with the copy's next return or else its retirement, if its vote isn't the agreed state.
- `no effect`, if a copy with no fault planned in that round cast the same vote in time, on probation or not.
- `GOT THROUGH`.

A copy has backed the rounds whose majority included its vote. The total of planned faults is for the whole run, with one for each round of a range.

## Retiring a copy

A copy that's broken for good stays on probation, and if it hangs, every round waits out its deadline. `init --retire-after N` retires a copy once it has lapsed in N agreed rounds in a row, planned or not. N is a whole number of at least 1. Posting the agreed output in time starts the count again, even on probation, and a halted round retires nobody. Without the option, no copy is ever retired.

    echo '2-10 gamma silent' > broken
    ./vote init short alpha beta gamma --rounds 10 --retire-after 2 --deadline 1s --state seed --faults broken
    ./vote run short alpha -- ../examples/attitude.sh > /dev/null &
    ./vote run short beta -- ../examples/attitude.sh > /dev/null &
    ./vote run short gamma -- ../examples/attitude.sh

This run waits out two deadlines, and not nine. Gamma's wrapper ends with these lines, the second on standard error, and exits with 4. If it's restarted, it stops at the same round in the same way.

    round 3: 2 of 3 agreed on b20250bab495; gamma (on probation, not counted) cast no vote in time: RETIRED [planned: silent]
    vote: gamma was retired in round 3

A retired copy never returns. No later round waits for it, counts a vote from it or lists it in the record, and a headline counts only the others, as in `2 of 2 agreed`. **A majority is still more than half of the full roster.** So with two of five copies retired, all three others have to agree.

Once the others have finished, `./vote report short` prints:

    round 2: gamma silent: outvoted, retired in round 3
    round 3: gamma silent: outvoted, retired in round 3
    alpha: backed 10 of 10, excluded 0
    beta: backed 10 of 10, excluded 0
    gamma: backed 1 of 10, excluded 1, retired in round 3
    played 2 of 9 planned faults

A retirement isn't counted as an exclusion. Faults that were planned for the copy in later rounds stay in the total, but aren't played.

## Moving, replacing or pruning a run

- A run's folder may be renamed, or its link pointed elsewhere, while it plays. Its wrappers carry on in it.
- If the folder is emptied or removed, its wrappers say that the run was `removed or replaced`, and exit with 2. They take no part in a new run there, even one with the same options and seed.
- If a decision is missing before any later round, `run`, `record`, `report` and `state` say that it's `gone`, and exit with 2. A wrapper that's already past it carries on, but can't be restarted.

## Limits

Steps may misbehave, and wrappers may die or freeze. But all run as one user on a local disk, and these cases aren't handled.

- **A step can write any copy's vote.** And a huge file in a vote's place holds up its round for as long as it takes to read.
- **Deleting the latest decision isn't noticed,** nor is deleting the latest rounds. They're decided again, and may end differently. So is a round whose decision alone is deleted just as another wrapper is saving its own. A wrapper that was frozen just as it opened a round may make its deleted folder again, though it's then refused.
- **Copying a run can turn a majority into a halt.** Even `cp -a` dates the votes anew, so those of an unsealed round may become late.
- **A round's time runs while nobody is up.** A run halts for good if all its wrappers are stopped for longer than the deadline, or if a mistyped `run` opens round 1 and the others start too late.
- **A killed copy can be retired before anyone could restart it,** since it lapses in each round without being waited for.
- **In a long run, a restarted copy can be retired while it catches up,** since it first reads and prints all the earlier rounds.
- **Deleting a live wrapper's lock file isn't noticed.** The copy then seems dead, so on probation it isn't waited for, and may be retired.
- **With `stty tostop`, a wrapper in the background is frozen** when it passes its step's standard error on to the terminal. Send that to a file.
- **A log that isn't read can lose text.** While 16 MiB is waiting for it, a step's standard error is dropped whole. A wrapper that has finished gives up on the rest once the log has stalled for `--deadline`, or 5 s if that's more. Its own lines still wait for their reader, so a wrapper whose standard output stalls misses rounds.
- **Pruning can slow a long run.** A wrapper lists the run's folder when it sees signs that rounds were deleted. It does so in every round if names keep coming and going there, and the folder's count of links doesn't match its rounds: after pruning, with other folders in it, on btrfs, or past 65,000 rounds on ext4.
- **An old wrapper can leave an empty folder behind.** That takes one that's frozen in the instant when it joins a run that's then emptied, or when it opens a round of a run whose contents are then moved out. `init`, or the new run, may be refused until that folder is removed.

## How sure is it?

*Proved* means that `stet prove` shows it for every input. The proofs are about what one process does with the files and times that it reads, so whatever depends on the kernel, or on several processes together, is only tested.

| What SPEC.md promises | How sure it is |
|-|-|
| A decision is backed by identical outputs from a majority of the full roster. | This is **proved**, of the votes that were read. |
| Late votes and votes on probation never influence a decision. | This is **proved**, of the times that were read. |
| Dissenting or late copies serve a probation. | This is **proved**. |
| They reload the agreed state. | This is **checked on every call** of a step. |
| Without a majority, the run halts visibly. | The halt is **proved**. Its message is **only tested**. |
| Each round has at most one decision. | It's **proved** that every sealer tries for the same name by an exclusive rename. That just one succeeds, and that its decision lasts, is **only tested**. |
| Wrappers run the step and post its output in the round's folder. | What they post, and where, is **proved**. Running the step is **only tested**. |
| Any wrapper that sees a majority may seal. | When a round may be sealed is **proved**. That a wrapper then seals it is **only tested**. |
| The record shows every vote, exclusion and return. | It's **proved** to have a line for each remaining copy in each decision that it reads. What those lines say is **only tested**. |

### What is proved

**Outcomes.** A state is agreed exactly when more than half of the full roster posted it before the deadline, and were neither on probation nor retired. Otherwise the round halts. Outputs count as identical if their SHA-256 is, and two different ones can't both have a majority. The ballots hold every vote that was read and came in time, and no other.

**Probation and retirement.** A copy that isn't retired counts exactly when it hasn't lapsed in the last `--probation` rounds. It's retired exactly when it has lapsed in `--retire-after` agreed rounds in a row, and then it stays retired. More than half of the roster always remains, and a halted round changes nobody's standing. All this goes by the votes alone, whether or not faults were planned.

**Voting.** A wrapper only runs its step if it found no vote of its own in the round. It gives the step all the time until the deadline, and the limit on output. It posts exactly what the step came to, or what the fault planned for that copy and round makes of it, as in the table of faults. A vote that it saves after the deadline is only posted once it has been seen dated too late to count. A planned `late` vote waits for that or for the seal, and no other vote is held back.

**Sealing.** A round may be sealed once the deadline has passed, or every copy that isn't retired has cast a readable vote. A wrapper only seals without a copy's vote if it looked after the deadline and found none that it could read, or the copy is retired, or it's on probation and was found dead after the other votes were read. It never reads a retired copy's vote or lock. It dates a vote by a ctime that it takes after reading, and never takes a read error for a missing vote. A round is only sealed with an unreadable vote if nothing that the vote might hold could change the outcome.

**Saving and reading decisions.** Each of a round's files is written whole and synced before it gets its name. A wrapper only announces a decision that it has read back, after syncing that round's folder unless the next round has begun. A decision is refused if it comes after a halt or out of order, or is wrong about the roster or anyone's standing, and a damaged one doesn't make its round be played again. A wrapper that has read a halt, or its own retirement, plays no more rounds.

**Keeping to one run.** A wrapper checks that plan.json is still the file that it opened before it announces a decision that it has read. It checks the same after opening the folder for its lock, or for a deadline, vote or decision.

**Making a run.** The plan that `init` makes has the options that it was given and the faults that it read. In a folder that's already there, plan.json only appears once it and the initial state have been written and synced. `init` only removes files there if it found an unfinished `init`'s draft, and nothing else but an initial state.

**The record and the report.** In the open round, `record` lists every vote that it finds from the remaining copies, and says first if one is on probation or late. For each decision that it reads, `report` prints a line for every remaining copy that played a fault, failed, dissented or cast no vote in time, and picks out no other. Its verdict is `outvoted` exactly if a state was agreed and the copy's vote isn't that state. It's `no effect` only if a copy with no planned fault voted for the agreed state. Neither command writes a file.

### What is checked on every call

A step is given only bytes whose SHA-256 is the agreed one, and a decision that's read from a file has to follow from its own ballots.

### What is only tested

The tests run real wrappers on a simulated machine with injected faults, hold one up at each file operation while its files change, compare generated runs with a model, and send real signals to the built program. These points rest on them alone:

- A round has one decision, and one that was announced outlasts kills, freezes, disk errors and power cuts.
- A run gets on: steps are started and stopped, a sound one isn't taken to have failed, and a round that's due is sealed promptly.
- The files are read rightly. A deadline is set, saved and read back, a vote that's there is found with its own hash and time, and a dead copy is told from a live one.
- A late vote keeps its time once it's posted, and a planned one comes soon after the deadline. NOTES.md says when a vote that's a few milliseconds late can still count.
- One faulty copy doesn't stop the others, whether its step prints too much, its vote is huge or unreadable, or there's junk in the place of its files.
- Exactly the first 1,048,576 bytes of a step's standard error are passed on, and a slow, unread, full or closed log costs no vote.
- A deleted decision or a replaced run is noticed, and the new run is left untouched. A moved run carries on as promptly, and an ordinary round doesn't list the run's folder.
- A new run appears whole or not at all, its plan reads back the same, and exactly one of several racing `init`s succeeds. A folder that isn't empty is left alone.
- The command line and the file of faults are read rightly, and a bad one is refused.
- `record`, `report` and `state` read on to the latest decision, and `record` knows who is on probation in the open round.
- The rest of what's printed is right, as are the exit codes. That includes exclusions, returns and retirements, and the report's causes, totals, `GOT THROUGH` and `run halted`.

## Working on it

A change has to pass `stet prove --thorough` and `stet test --thorough --scripts`. NOTES.md has the rules that must always hold, and the finer ones that this page leaves out. Start reading at src/wrapper.stet, which is one copy's part in a run.

| In src/ | What it does |
|-|-|
| main, wrapper, sealing | They read the command line, play the rounds, and see each one sealed. |
| ballots, decision, probation, progress | They have the rules of voting, and touch no files. |
| layout, creation, run_folder, run_checks, identity | They name, make, read and check a run's files. |
| drafts, vote_files, presence, round_watch | They publish files, post and find votes, hold locks and watch a round. |
| step, step_log | They run a step, and pass on its standard error. |
| plan, schedule, injection | They have a run's options, its planned faults and what those do. |
| record, report, findings, consequence | They tell what happened. |
