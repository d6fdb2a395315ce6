import ./ballots { Member, Posting }
import ./decision { Seat, decide }
import ./digest
import ./schedule

fn voted(output: Str) -> Vote? { :output(digest.of(output)) }

// The findings in round 1 of a run of a to e, in which e is on probation.
fn judged(faults: Str, votes: [Vote?]) -> List<(Text, Cause, Verdict)> {
  roster: List<Name> = ["a", "b", "c", "d", "e"]
  seats = List.filled_by(5, i => Seat {
    member: Member { name: roster[i], probation_left: if i == 4 { 1 } else { 0 } },
    posting: votes[i].map(vote => Posting { vote, arrived: Moment.epoch() }),
  })

  run = Plan {
    roster,
    initial_state: digest.of(""),
    rounds: 2,
    probation: 2,
    deadline: 5s,
    start_within: 0s,
    faults: schedule.parse(faults, roster, 2),
  }

  findings_in(decide(1, seats, Moment.from_seconds(5), "a"), run)
    .map(found => ("{found.name}", found.cause, found.verdict))
}

test "a fault was only played if the ballot fits it, and any other lapse is unplanned" {
  fault = each(Fault.flip(3), Fault.stuck, Fault.crash, Fault.late, Fault.silent)
  (vote, fits, lapse) = each<(Vote?, Str, Cause)>(
    (voted("y"), "flip 3, stuck", Cause.dissent),
    (Vote.failure("a planned crash"), "crash", Cause.failure),
    (Vote.failure("it exited with 7"), "", Cause.failure),
    (Vote.unreadable("a planned crash"), "", Cause.failure),
    (none, "late, silent", Cause.absence),
  )

  (x, round) = (voted("x"), each(1, 2))
  cause = if round == 1 and fits.contains("{fault}") { Cause.played(fault) } else { lapse }
  expect judged("{round} e {fault}", [x, x, x, x, vote]) == [("e", cause, Verdict.outvoted)]
}

test "a copy that agrees isn't listed for a fault that wasn't played" {
  expect judged("1 a {each("crash", "late", "silent")}", List.filled(5, voted("x"))).is_empty()
}

test "nobody dissents in a halted round, and its other lapses and played faults are listed" {
  expect judged("1 a stuck", [voted("x"), voted("y"), none, Vote.failure("why"), voted("z")]) == [
    ("a", Cause.played(:stuck), Verdict.run_halted),
    ("c", Cause.absence, Verdict.run_halted),
    ("d", Cause.failure, Verdict.run_halted),
  ]
}

test "an agreed fault had no effect only if a copy with none planned cast the same vote" {
  (x, y) = (voted("x"), voted("y"))
  (more_faults, last_vote, verdict) = each<(Str, Vote?, Verdict)>(
    ("", x, Verdict.no_effect),
    ("2 e crash", x, Verdict.no_effect),
    ("1 e crash", x, Verdict.got_through),
    ("", y, Verdict.got_through),
    ("", none, Verdict.got_through),
  )

  found = judged("1 a stuck\n1 b stuck\n1 c stuck\n{more_faults}", [x, x, x, y, last_vote])
  expect found[0] == ("a", Cause.played(:stuck), verdict)
  expect found[3] == ("d", Cause.dissent, Verdict.outvoted)
}
