# Notes

## Open questions about the spec
None.

## Rules that must always hold
1. A round has at most one decision, and once anyone has been told of it, it never changes.
2. A state is agreed only if more than half of the full roster posted that same output. Dead, excluded and retired copies still count in the roster's size, so retiring a copy doesn't shrink the majority.
3. Without that majority the run halts, everyone says so, and no later round is played.
4. A late vote, or one from a copy on probation, never changes what is decided.
5. A copy that dissents, fails or is late is excluded or retired. An excluded one counts again only after a whole probation. A copy that agrees in time, in a vote that can be read, is never excluded or retired. One on probation that was down has to be running again, or have voted, by the time the other votes have all been read.
6. Every step starts from the agreed state, so a faulty output is never carried into the next round.
7. The record shows every vote, exclusion, return and retirement, and nothing of a copy after the round that retires it. It never shows a late vote, or one from a copy on probation, as if it counted.
8. However much a step prints, its wrapper stops it at the limit, and a majority of sound copies carries on.
9. No wrapper ever sees half of a new run, and of several `init`s that race for one folder, exactly one succeeds, with its own plan and state.
10. A planned fault changes only what its own copy posts, in its own rounds. Otherwise a wrapper posts exactly what its step printed.
11. The same votes give the same decisions, exclusions, returns and retirements, whether or not faults were planned.
12. The report leaves out no lapse or played fault, and never says `outvoted` of a vote that is the agreed state. A copy has neither after the round that retires it.
13. With `--retire-after N`, a copy is retired exactly when it has lapsed in N agreed rounds in a row, and it never returns. Without it, no copy is ever retired.
14. No later round waits for a retired copy, or counts a vote from it.
15. A wrapper votes and seals only in the run that it joined, and announces no other run's decisions.
16. A run with a decision missing before any later round is refused.
17. Runs that earlier versions made still open, and rounds get no slower as a run grows.
18. Each time a step runs, at most 1,048,576 bytes of its standard error are passed on. What it writes there never changes its vote, or keeps it alive past the deadline.

## Other rules that a user would notice
- A vote is late unless it comes before its round's deadline. A majority is only sealed once everyone who isn't retired has voted or the deadline has passed.
- A round's time runs even while no majority is up, because a lost majority has to halt and not wait. One wrapper starts the clock, even if it's on probation or its step is mistyped.
- A probation is a number of rounds in a row, 3 unless `init` says otherwise, in which the copy posts the agreed output in time. A lapse starts the count again. Only retirement puts a copy out for good.
- A copy on probation is waited for only while its wrapper is running. So a dead copy delays one round, and a hung or frozen one delays each round to its deadline, until it's retired.
- A dead copy lapses in each round, though it isn't waited for. So with a quick step, it may be retired before anyone can restart it. An unreadable vote is a lapse too.
- A `--retire-after` that's over `--rounds` is allowed, and retires nobody. One that's over 2^63 - 1 is refused.
- A wrapper on probation may still open and seal rounds. Only its vote doesn't count.
- A halted run can't go on, since the halt takes the place of the round's decision. To carry on, start a new run from the last agreed state.
- A halted round excludes, returns and retires nobody, since it doesn't show who was right.
- The record gives a vote in an open round the words that it would have in a halted one. A copy that has posted nothing has no line. If the round has no deadline yet, no vote is late, and a damaged deadline is an error, as it is for `run`.
- A copy votes once in a round, even if its wrapper is restarted. A restarted wrapper prints the earlier rounds again as it catches up. A retired one stops at the round that retired it, and exits with 4 even if the run has halted since.
- A step fails if it exits with another code than 0, is killed, or leaves a process running for over 100 ms. One that's stopped at the deadline posts nothing.
- The limit on output is for standard output. A step's standard error is a pipe to its wrapper, and never a terminal.
- The notice that the rest of a step's standard error was dropped begins with a line break, so that it has a line of its own.
- If a step can't be started at all, its wrapper exits with 2 without voting, so a mistyped command can be tried again until the round's deadline.
- Deadlines are on the wall clock, and keep running while every wrapper is down. A run that's resumed after its open round's deadline halts, unless a majority had already voted. Setting the clock shortens or lengthens the open round.
- A file's time lags the clock, usually by under 10 ms. A wrapper makes up for that just before it renames its vote into place. A vote can still be that late and count if it's placed by hand, or if the deadline passes between that check and the rename.
- Copying, linking, touching or changing the mode of a vote before the seal dates it anew.
- A folder, link or pipe in a vote's place isn't a vote. A NAME.failure of over 4,096 bytes, which no wrapper writes, is taken as unreadable.
- A vote that's there but can't be read is waited for as a missing one is. If that's still so at the deadline, and the others have a majority without it, its copy is excluded, even if its output was right. If it would count, and there's no majority without it, the wrapper exits with 2 and leaves the round undecided. So does one that can't tell whether a vote is there.
- A damaged decision, or one that's missing before a later round, is an error, and is never decided again. A damaged output is passed over while another backer's is intact, and the record flags it.
- A later round is any name in the run's folder that one of its rounds would have, even if it's empty. A wrapper that's already past a missing round carries on, and one that fell behind is refused when it gets there.
- Deleting the latest decision isn't noticed, since only a later round shows that it existed. The round is decided again from its votes, and may halt if they've been dated anew.
- A run is known by its plan.json. Removing that file, changing what it holds or putting another in its place, as some editors do, counts as replacing the run. Touching it or changing its mode doesn't. A wrapper whose step is running only notices once that step has ended.
- A wrapper's messages name its run as it was given, even after the run has been moved.
- A wrapper whose own output is lost, as to a full disk, keeps voting, and exits with 2 at the end, even if it's retired. A closed pipe, as after `| head`, ends `run`, `record` or `report` with 141.
- `init` needs a new or empty folder, in one that exists. An empty one gets the run itself, however it's named, even by a link. One that isn't empty, or that another `init` is filling, is refused with "it already exists" and left as it was.
- An `init` that's killed while it fills a folder may leave .unfinished-vote-init there, with or without initial-state. That isn't a run, and the next `init` clears it away if the folder holds nothing else.
- `init` syncs the folder's own name unless it's given as `.` or by a link. In those cases a power cut could take away a folder that was only just made, on a disk that doesn't save its name with its files.
- Nothing is ever cleared out of a run's folder, so it grows by every copy's output in each round.
- A file of faults may have CR LF endings, and spaces or tabs around a line, even before its `#`. A comment can't follow a fault. Rounds and bits are plain digits, and one that's over 2^63 - 1 is malformed.
- Of two lines that give one copy a fault in the same round, the later in the file is refused, even if the faults are the same.
- A step that's stopped at the deadline posts nothing, whatever fault was planned. `stuck` can post a state that's over `--max-output`, which only limits the step.
- A `late` or `silent` copy is still running, so its round lasts until the deadline, even on probation. In round 1 that includes `--start-within`.
- A `late` vote whose round is sealed before the deadline is posted right after the seal, where it can't count.
- A `late` vote is saved as a draft beforehand, so that a large one takes no time from the next round. If its wrapper is killed meanwhile, and restarted in time, the step runs again.
- A copy's line gets its `[planned: …]` mark whether or not the fault was played, and in an open round too.
- The report goes by the decisions' ballots, so a vote's file that changes after the seal doesn't change it. A lapse on probation is listed like any other. A copy whose own fault wasn't played still had one planned, so it can't show that another's had `no effect`.
- A damaged decision makes `report` print nothing but the error, since a return may be in it. A damaged deadline in the open round is an error after the report, as it is for `record`.
