// How an agreed round changes a copy's standing.
import ./ballots { Ballot, Member, RoundsLeft, Vote }
import ./digest { Digest }
import ./plan { Name, Plan, Positive }

pub fn member_after(ballot: Ballot, agreed: Digest, round: Positive, plan: Plan) -> Member {
  claim result.name == ballot.member.name
  claim if ballot.member.retired_in is not none {
    result == ballot.member
  } else {
    result.probation_left == rounds_left(
      ballot.member.probation_left,
      ballot.vote is some(:output(own)) and own == agreed,
      plan.probation,
    )
  }

  claim result.retired_in == ballot.member.retired_in or result.retired_in == round

  before = ballot.member
  if before.is_retired() { return before }

  matched = ballot.matches(agreed)
  var after = Member {
    ..before,
    probation_left: rounds_left(before.probation_left, matched, plan.probation),
    lapses_in_a_row: none,
  }

  // A decision has to give each copy's true standing, and those of older runs have no such count.
  if not matched and plan.retire_after is some(limit) {
    lapses = (before.lapses_in_a_row else 0) + 1
    after.lapses_in_a_row = lapses
    if lapses >= limit { after.retired_in = round }
  }

  after
}

pub fn rounds_left(before: RoundsLeft, matched: Bool, probation: Positive) -> RoundsLeft {
  if not matched { probation } else if before > 0 { before - 1 } else { 0 }
}

// `history` says, for each round so far, whether the copy posted the agreed output in time.
pub spec fn left_after(history: [Bool], probation: Positive) -> RoundsLeft {
  matched = history.last() else return 0
  rounds_left(left_after(history[..history.size - 1], probation), matched, probation)
}

// So a faulty copy never returns early, and a sound one is never kept out.
pub proof fn counts_exactly_when_recently_sound(history: [Bool], probation: Positive) {
  claim (left_after(history, probation) == 0)
    == every i in 0..history.size { history[i] or i + probation < history.size }

  counts_down_from_last_lapse(history, probation)
}

proof fn counts_down_from_last_lapse(history: [Bool], probation: Positive) {
  spec left = left_after(history, probation)
  spec last_lapse = history.size - 1 - probation + left
  claim every i in 0..history.size { history[i] or i <= last_lapse }
  claim left == 0 or (0 <= last_lapse < history.size and not history[last_lapse])

  if history.size > 0 {
    counts_down_from_last_lapse(history[..history.size - 1], probation)
  }
}

// An agreed round, as one copy played it.
pub spec data Turn { vote: Vote?, agreed: Digest, round: Positive }

spec fn is_lapse(turn: Turn) -> Bool { turn.vote != Vote.output(turn.agreed) }

pub spec fn member_after_all(name: Name, turns: [Turn], plan: Plan) -> Member {
  turn = turns.last() else return Member { name }
  member = member_after_all(name, turns[..turns.size - 1], plan)
  member_after(Ballot { member, vote: turn.vote }, turn.agreed, turn.round, plan)
}

// Whether the `count` turns before `end` were all lapses.
spec fn has_lapses_before(turns: [Turn], end: Int, count: Int) -> Bool {
  0 <= count <= end <= turns.size and every i in end - count..end { is_lapse(turns[i]) }
}

// This holds however the turns go on, so a retired copy never returns.
pub proof fn retired_exactly_after_lapses_in_a_row(name: Name, turns: [Turn], plan: Plan) {
  claim (member_after_all(name, turns, plan).retired_in is not none)
    == (plan.retire_after is some(limit)
      and any end in 0..=turns.size { has_lapses_before(turns, end, limit) })

  if turns.size > 0 {
    retired_exactly_after_lapses_in_a_row(name, turns[..turns.size - 1], plan)
    counts_lapses_since_last_match(name, turns[..turns.size - 1], plan)
  }
}

proof fn counts_lapses_since_last_match(name: Name, turns: [Turn], plan: Plan) {
  spec member = member_after_all(name, turns, plan)
  spec lapses = member.lapses_in_a_row else 0
  claim if plan.retire_after is some(limit) and member.retired_in is none {
    lapses < limit
      and has_lapses_before(turns, turns.size, lapses)
      and (lapses == turns.size or not is_lapse(turns[turns.size - 1 - lapses]))
  }

  if turns.size > 0 {
    counts_lapses_since_last_match(name, turns[..turns.size - 1], plan)
  }
}

test "a lapse during probation starts it again" {
  var left: RoundsLeft = 0, seen = List<Int>()
  for matched in [true, false, true, false, true, true, true] {
    left = rounds_left(left, matched, 2)
    seen.push(left)
  }

  expect seen == [0, 2, 1, 2, 1, 0, 0]
}
