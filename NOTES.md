# Notes

## Open questions about the spec
- **When is a vote late?** If a round were sealed as soon as two of three copies agreed, the slowest healthy copy would be late every time. So each round has a deadline, and a majority is sealed once everyone has voted or the deadline has passed.
- **How long is a probation?** A number of rounds in a row, 3 unless `init` says otherwise, in which the copy posts the agreed output in time. A lapse starts the count again. No copy is excluded for good.
- **Can a halted run go on?** No. The halt takes the place of the round's decision. To carry on, start a new run from the last agreed state.

## Rules that must always hold
1. A round has at most one decision, and once anyone has been told of it, it never changes.
2. A state is agreed only if more than half of the full roster posted that same output. Dead and excluded copies still count in the roster's size.
3. Without that majority the run halts, everyone says so, and no later round is played.
4. A late vote, or one from a copy on probation, never changes what is decided.
5. A copy that dissents, fails or is late is excluded, and counts again only after a whole probation. A copy that agrees in time is never excluded.
6. Every step starts from the agreed state, so a faulty output is never carried into the next round.
7. The record shows every vote, exclusion and return.
