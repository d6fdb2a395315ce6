import ./ballots { Posting }
import ./decision { Seat, decide }
import ./digest

fn new_run(rounds: Positive, retire_after: Positive? = none) -> Progress {
  roster: List<Name> = ["a", "b", "c"]
  initial_state = digest.of("")
  Progress(Plan {
    roster,
    initial_state,
    rounds,
    probation: 2,
    deadline: 5s,
    start_within: 0s,
    retire_after,
  })
}

fn decided(round: Positive, members: [Member], outputs: [Str]) -> Decision {
  seats = List.filled_by(members.size, i => Seat {
    member: members[i],
    posting: Posting { vote: :output(digest.of(outputs[i])), arrived: Moment.epoch() },
  })

  decide(round, seats, Moment.from_seconds(5), "a")
}

test "a dissenter is excluded, and the last round completes the run" {
  var run = new_run(2)
  expect run.advance(decided(1, run.members, ["x", "y", "x"]))
  expect run.members.map(member => member.probation_left) == [0, 2, 0]
  expect run.advance(decided(2, run.members, ["z", "z", "z"]))
  expect run.agreed == Agreed { state: digest.of("z"), source: :posted(2, ["a", "c"]) }
  expect run.phase == :complete
}

test "a halt keeps the agreed state, and nothing follows it" {
  var run = new_run(5)
  expect run.advance(decided(1, run.members, ["x", "y", "z"]))
  expect not run.advance(decided(each(1, 2), run.members, ["x", "x", "x"]))
  expect run.phase == :halted(1) and run.agreed.state == digest.of("")
}

test "a decision for another round, a smaller roster or a forgotten probation is refused" {
  var run = new_run(5)
  at_start = copy run.members
  expect not run.advance(decided(2, at_start, ["x", "x", "x"]))
  expect not run.advance(decided(1, at_start[..1], ["x"]))
  expect run.advance(decided(1, at_start, ["x", "y", "x"]))
  expect not run.advance(decided(2, at_start, ["x", "x", "y"]))
}

// Plays a round for each of c's outputs, in which a and b agree on x.
fn standing_of_c(outputs: Str, retire_after: Positive?) -> Member {
  var run = new_run(9, retire_after)
  for index, output in outputs.words().list() {
    expect run.advance(decided(index + 1, run.members, ["x", "x", output]))
  }

  run.members[2]
}

test "a copy is retired by lapses in a row, and a match on probation starts the count again" {
  (outputs, limit, round) = each<(Str, Positive, Positive?)>(
    ("x x x", 1, none),
    ("x y", 1, 2),
    ("y y", 3, none),
    ("y y y", 3, 3),
    ("y y x y y", 3, none),
    ("y y x y y y y y", 3, 6),
  )

  expect standing_of_c(outputs, limit).retired_in == round
}

test "a retired copy doesn't return, however long it matches" {
  c = standing_of_c("y y x x x x x x", 2)
  expect c.retired_in == 2 and c.is_on_probation()
}

test "without a limit, lapses aren't counted and nobody is retired" {
  expect standing_of_c("y y y y y y y y y", none) == Member { name: "c", probation_left: 2 }
}

test "a halted round retires nobody" {
  var run = new_run(5, retire_after: 1)
  expect run.advance(decided(1, run.members, ["x", "y", "z"]))
  expect not run.members.any(member => member.is_retired())
}

test "a decision that forgets a lapse or a retirement is refused" {
  var run = new_run(5, retire_after: each(1, 2))
  expect run.advance(decided(1, run.members, ["x", "x", "y"]))
  forgetful = run.members[..2] + [Member { name: "c", probation_left: 2 }]
  expect not run.advance(decided(2, forgetful, ["x", "x", "x"]))
}
