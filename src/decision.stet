// When a round may be sealed, and with what.
import json { Json }
import ./ballots { Ballot, Member, Outcome, Posting, Vote, ballot_of, is_majority, tally }
import ./digest { Digest }
import ./plan { Name, Positive }

// What a wrapper has seen of one member in an open round.
pub data Seat { member: Member, posting: Posting? = none, is_running: Bool = false }

// A copy on probation is waited for, or it could be too slow ever to return. But once it's dead as
// well, it doesn't hold up every round.
fn Seat.is_awaited(self) -> Bool {
  @posting is none and (@is_running or not @member.is_on_probation())
}

pub fn is_due(seats: [Seat], deadline: Moment, now: Moment) -> Bool {
  // No copy can hold a round open, and none whose vote counts is cut off early.
  claim if now >= deadline { result }
  claim if result and now < deadline {
    every seat in seats { seat.member.probation_left > 0 or seat.posting is not none }
  }

  // A copy on probation that's still running gets its chance to match.
  claim if result and now < deadline {
    every seat in seats { not seat.is_running or seat.posting is not none }
  }

  now >= deadline or not seats.any(seat => seat.is_awaited())
}

pub type Decision {
  pub readonly round: Positive,
  pub readonly outcome: Outcome,
  pub readonly sealed_by: Name,
  pub readonly ballots: List<Ballot>,
}
  // This is also tested whenever a decision is read from a file.
  claim @outcome == tally(@ballots)

pub Decision is Json { is_saved = true }

spec fn is_backed(seats: [Seat], deadline: Moment, state: Digest) -> Bool {
  backers = seats.count(
    seat => seat.member.probation_left == 0
      and seat.posting is some(posting)
      and posting.arrived < deadline
      and posting.vote == Vote.output(state)
  )
  2 * backers > seats.size
}

pub fn decide(round: Positive, seats: [Seat], deadline: Moment, sealed_by: Name) -> Decision {
  // A state is agreed exactly when most of the roster posted it in time and not on probation.
  claim every state: Digest {
    (result.outcome == Outcome.agreed(state)) == is_backed(seats, deadline, state)
  }

  claim result.round == round
  claim result.ballots.map(ballot => ballot.member) == seats.map(seat => seat.member)

  // Exclusions go by the ballots, so even a vote that the majority doesn't need is kept.
  claim every i, seat in seats {
    if seat.posting is some(found) and found.arrived < deadline {
      result.ballots[i].vote == found.vote
    } else {
      result.ballots[i].vote is none
    }
  }

  cast = seats.map(seat => ballot_of(seat.member, seat.posting, deadline))
  Decision { round, outcome: tally(cast), sealed_by, ballots: cast }
}

// The copies whose votes made this outcome's majority.
pub fn Decision.backers(self) -> List<Name> {
  :agreed(state) = @outcome else return []
  @ballots.filter(ballot => ballot.backs(state)).map(ballot => ballot.member.name)
}
