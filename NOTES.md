# Notes

## Open questions about the spec
None.

## Rules that must always hold
The exceptions are the limits in README.md, which are named here in italics.

1. A round has at most one decision, and once anyone has been told of it, it never changes. A run with a damaged decision, or one that's missing before any later round, is refused. The exception is *Deleting the latest decision isn't noticed*, with the two races that it gives.
2. A state is agreed only if more than half of the full roster posted that same output. Dead, excluded and retired copies still count in the roster's size. Without that majority the run halts, everyone says so, and no later round is played.
3. A late vote, or one from a copy that's on probation or retired, never changes what is decided. No round waits for a retired copy.
4. A copy that lapses is excluded, and counts again only after a whole probation. With `--retire-after N`, and never without it, a copy is retired exactly when it has lapsed in N agreed rounds in a row, and it never returns.
5. A copy that agrees in time, in a vote that can be read, is never excluded or retired. One on probation that was down has to be running again, or have voted, by the time the other votes have all been read. The exception is *Deleting a live wrapper's lock file isn't noticed*.
6. Every step starts from the agreed state, so a faulty output is never carried into the next round.
7. A wrapper posts exactly what its step printed, unless a fault is planned for that copy in that round. A planned fault changes nothing else, so the same votes give the same decisions, exclusions, returns and retirements.
8. The record shows every vote, exclusion, return and retirement, and never shows a late vote, or one on probation, as if it counted. The report leaves out no lapse or played fault, and never says `outvoted` of a vote that is the agreed state. Neither lists a copy in a round after the one that retires it.
9. However much a step prints, its wrapper stops it at the limit, and a majority of sound copies carries on.
10. Each time a step runs, at most 1,048,576 bytes of its standard error are passed on, and fewer where *A log that isn't read can lose text*. What it writes there never changes its vote, or keeps it alive past the deadline. The exceptions are a wrapper whose standard output goes to that stalled log too, and *With `stty tostop`, a wrapper in the background is frozen*.
11. No wrapper ever sees half of a new run, and of several `init`s that race for one folder, exactly one succeeds, with its own plan and state.
12. A wrapper votes and seals only in the run that it joined, and announces no other run's decisions. It leaves a later run in that folder untouched, except that *An old wrapper can leave an empty folder behind*.
13. Rounds get no slower as a run grows, except where *Pruning can slow a long run*.
14. Runs that earlier versions made still open.

## Other rules that a user would notice

### Making a run
- `init` needs a folder whose parent exists. An empty one gets the run itself, however it's named, even by a link. One that isn't empty, or that another `init` is filling, is refused with "it already exists" and left as it was.
- An `init` that's killed while it fills a folder may leave .unfinished-vote-init there, with or without initial-state. That isn't a run, and the next `init` clears it away if the folder holds nothing else.
- `init` syncs the folder's own name unless it's given as `.` or by a link. In those cases a power cut could take away a folder that was only just made, on a disk that doesn't save its name with its files.
- A `--retire-after` that's over `--rounds` is allowed, and retires nobody. One that's over 2^63 - 1 is refused.
- A file of faults may have CR LF endings, and spaces or tabs around a line, even before its `#`. A comment can't follow a fault. Rounds and bits are plain digits, and one that's over 2^63 - 1 is malformed. Of two lines that give one copy a fault in the same round, the later is refused, even if the faults are the same.

### Wrappers and steps
- A copy votes once in a round, even if its wrapper is restarted. A retired one that's restarted exits with 4 even if the run has halted since.
- A wrapper on probation may still open and seal rounds.
- A step that leaves a process running for over 100 ms has failed. One that's stopped at the deadline posts nothing, whatever fault was planned.
- If a step can't be started at all, its wrapper exits with 2 without voting, so a mistyped command can be tried again until the round's deadline.
- A step's standard error is a pipe to its wrapper, and never a terminal. The notice that the rest was dropped begins with a line break, so that it has a line of its own.
- A wrapper whose own output is lost, as to a full disk, keeps voting, and exits with 2 at the end, even if it's retired. A closed pipe, as after `| head`, ends `run`, `record` or `report` with 141.

### Deadlines and votes
- Deadlines are on the wall clock, so setting it shortens or lengthens the open round. A run that's resumed after that round's deadline carries on if a majority had already voted.
- A file's time lags the clock, usually by under 10 ms. A wrapper makes up for that just before it renames its vote into place. A vote can still be that late and count if it's placed by hand, or if the deadline passes between that check and the rename.
- Linking, touching or changing the mode of a vote before the seal dates it anew.
- A folder, link or pipe in a vote's place isn't a vote. A NAME.failure of over 4,096 bytes, which no wrapper writes, is taken as unreadable.
- A vote that's there but can't be read is waited for as a missing one is. If that's still so at the deadline, and the others have a majority without it, its copy has lapsed, even if its output was right. If it would count, and there's no majority without it, the wrapper exits with 2 and leaves the round undecided. So does one that can't tell whether a vote is there.

### Planned faults
- `stuck` can post a state that's over `--max-output`, which only limits the step.
- A `late` or `silent` copy is still running, so its round lasts until the deadline, even on probation. In round 1 that includes `--start-within`.
- A `late` vote is saved as a draft beforehand, so that a large one takes no time from the next round. If its round is sealed before the deadline, it's posted right after the seal, where it can't count. If its wrapper is killed meanwhile, and restarted in time, the step runs again.

### The record and the report
- The record gives a vote in an open round the words that it would have in a halted one, and a copy that has posted nothing has no line. If the round has no deadline yet, no vote is late.
- A copy's line gets its `[planned: …]` mark whether or not the fault was played, and in an open round too.
- The report goes by the decisions' ballots, so a vote's file that changes after the seal doesn't change it. A lapse on probation is listed like any other. A copy whose own fault wasn't played still had one planned, so it can't show that another's had `no effect`.

### Damaged and deleted files
- A damaged output is passed over while another backer's is intact, and the record flags it.
- A damaged deadline in the open round is an error for `run`, and for `record` and `report` once they've printed the decided rounds. A damaged decision makes `report` print nothing but the error, since a return may be in it.
- A later round is any name in the run's folder that one of its rounds would have, even if it's empty. A wrapper that fell behind a missing round is refused when it gets there.
- A run is known by its plan.json. Removing that file, changing what it holds or putting another in its place, as some editors do, counts as replacing the run. Touching it or changing its mode doesn't. A wrapper whose step is running only notices once that step has ended.
- A wrapper's messages name its run as it was given, even after the run has been moved.
- Nothing is ever cleared out of a run's folder, so it grows by every copy's output in each round.
