import ./ballots { Posting }
import ./decision { Seat, decide }
import ./digest

fn new_run(rounds: Positive) -> Progress {
  roster: List<Name> = ["a", "b", "c"]
  initial_state = digest.of("")
  Progress(Plan { roster, initial_state, rounds, probation: 2, deadline: 5s, start_within: 0s })
}

fn decided(round: Positive, members: [Member], outputs: [Str]) -> Decision {
  seats = List.filled_by(members.size, i => Seat {
    member: members[i],
    posting: Posting { vote: :output(digest.of(outputs[i])), arrived: Moment.epoch() },
  })

  decide(round, seats, Moment.from_seconds(5), "a")
}

test "a dissenter is excluded, and the last round completes the run" {
  var run = new_run(2)
  expect run.advance(decided(1, run.members, ["x", "y", "x"]))
  expect run.members.map(member => member.probation_left) == [0, 2, 0]
  expect run.advance(decided(2, run.members, ["z", "z", "z"]))
  expect run.agreed == Agreed { state: digest.of("z"), source: :posted(2, ["a", "c"]) }
  expect run.phase == :complete
}

test "a halt keeps the agreed state, and nothing follows it" {
  var run = new_run(5)
  expect run.advance(decided(1, run.members, ["x", "y", "z"]))
  expect not run.advance(decided(each(1, 2), run.members, ["x", "x", "x"]))
  expect run.phase == :halted(1) and run.agreed.state == digest.of("")
}

test "a decision for another round, a smaller roster or a forgotten probation is refused" {
  var run = new_run(5)
  at_start = copy run.members
  expect not run.advance(decided(2, at_start, ["x", "x", "x"]))
  expect not run.advance(decided(1, at_start[..1], ["x"]))
  expect run.advance(decided(1, at_start, ["x", "y", "x"]))
  expect not run.advance(decided(2, at_start, ["x", "x", "y"]))
}
