// When a round may be sealed, and with what.
import json { Json }
import ./ballots { Ballot, Member, Outcome, Posting, Vote, ballot_of, is_majority, tally }
import ./digest { Digest }
import ./plan { Name, Positive }

// What a wrapper has seen of one member in an open round.
pub data Seat { member: Member, posting: Posting? = none, is_running: Bool = false }

// A read error may pass, so a vote that met one is waited for just as a missing one is.
pub fn Seat.is_read(self) -> Bool { @posting is some(found) and found.vote is not :unreadable(_) }

// A copy on probation is waited for, or it could be too slow ever to return. But once it's dead as
// well, or retired, it doesn't hold up every round.
fn Seat.is_awaited(self) -> Bool {
  if @member.is_retired() { return false }
  not @is_read() and (@is_running or not @member.is_on_probation())
}

pub spec fn has_known_vote(seat: Seat) -> Bool {
  seat.posting is some(found) and found.vote is :output(_) | :failure(_)
}

pub fn is_due(seats: [Seat], deadline: Moment, now: Moment) -> Bool {
  // No copy can hold a round open, and none whose vote counts is cut off early.
  claim if now >= deadline { result }
  claim if result and now < deadline {
    every seat in seats { seat.member.probation_left > 0 or has_known_vote(seat) }
  }

  // A copy on probation that's still running gets its chance to match, unless it's retired.
  claim if result and now < deadline {
    every seat in seats {
      not seat.is_running or has_known_vote(seat) or seat.member.retired_in is not none
    }
  }

  // Nobody waits for a retired copy, even if it's running.
  claim if seats.all(seat => seat.member.retired_in is not none or has_known_vote(seat)) { result }

  now >= deadline or not seats.any(seat => seat.is_awaited())
}

pub type Decision {
  pub readonly round: Positive,
  pub readonly outcome: Outcome,
  pub readonly sealed_by: Name,
  pub readonly ballots: List<Ballot>,
}
  // This is also tested whenever a decision is read from a file.
  claim @outcome == tally(@ballots)

pub Decision is Json { is_saved = true }

spec fn is_backed(seats: [Seat], deadline: Moment, state: Digest) -> Bool {
  backers = seats.count(
    seat => seat.member.probation_left == 0
      and seat.member.retired_in is none
      and seat.posting is some(posting)
      and posting.arrived < deadline
      and posting.vote == Vote.output(state)
  )
  2 * backers > seats.size
}

pub fn decide(round: Positive, seats: [Seat], deadline: Moment, sealed_by: Name) -> Decision {
  // A state is agreed exactly when most of the roster posted it in time, and were neither on
  // probation nor retired.
  claim every state: Digest {
    (result.outcome == Outcome.agreed(state)) == is_backed(seats, deadline, state)
  }

  claim result.round == round
  claim result.ballots.map(ballot => ballot.member) == seats.map(seat => seat.member)

  // Exclusions go by the ballots, so even a vote that the majority doesn't need is kept.
  claim every i, seat in seats {
    if seat.posting is some(found) and found.arrived < deadline {
      result.ballots[i].vote == found.vote
    } else {
      result.ballots[i].vote is none
    }
  }

  cast = seats.map(seat => ballot_of(seat.member, seat.posting, deadline))
  Decision { round, outcome: tally(cast), sealed_by, ballots: cast }
}

// The copies whose votes made this outcome's majority.
pub fn Decision.backers(self) -> List<Name> {
  :agreed(state) = @outcome else return []
  @ballots.filter(ballot => ballot.backs(state)).map(ballot => ballot.member.name)
}

// A halt is for good, so it's in doubt while a vote that would count hasn't been read.
pub fn Decision.is_in_doubt(self) -> Bool {
  @outcome is :halted
    and @ballots.any(b => not b.member.is_on_probation() and b.vote is some(:unreadable(_)))
}

// Unless a decision is in doubt, its outcome is the same whatever its unreadable votes really hold.
pub proof fn read_errors_have_no_say(sealed: Decision, really: [Ballot]) {
  require not sealed.is_in_doubt() and really.size == sealed.ballots.size
  require every i, ballot in sealed.ballots {
    really[i].member == ballot.member
      and (ballot.vote is some(:unreadable(_)) or really[i].vote == ballot.vote)
  }

  claim tally(really) == sealed.outcome
}
