// Counting one round's votes.
import ./digest { Digest }
import ./plan { Name, Positive }

pub type RoundsLeft = Int where it >= 0

// A copy, and its standing when a round opens.
//
// A retired copy stays on the roster, so that the majority that's needed doesn't shrink. Its
// probation never ends.
pub data Member {
  name: Name,
  probation_left: RoundsLeft = 0,
  lapses_in_a_row: Positive? = none,  // only counted in a run that retires copies
  retired_in: Positive? = none,
} where retired_in is none or probation_left > 0

pub fn Member.is_on_probation(self) -> Bool { @probation_left > 0 }
pub fn Member.is_retired(self) -> Bool { @retired_in is not none }

// What a copy's step came to.
pub type Vote =
  | output(Digest)
  | failure(Text)     // why there's no output
  | unreadable(Text)  // why its file couldn't be read

// A vote as it was found in the round's folder.
pub data Posting { vote: Vote, arrived: Moment }

// A round has a ballot for each member of the roster. Its vote is none unless one came in time.
pub data Ballot { member: Member, vote: Vote? }

pub type Outcome = agreed(Digest) | halted

pub fn ballot_of(member: Member, posting: read Posting?, deadline: Moment) -> Ballot {
  claim result.member == member
  claim if posting is some(found) and found.arrived < deadline {
    result.vote == found.vote
  } else {
    result.vote is none
  }

  if posting is some(found) and found.arrived < deadline {
    Ballot { member, vote: found.vote }
  } else {
    Ballot { member, vote: none }
  }
}

pub fn Ballot.matches(self, state: Digest) -> Bool { @vote is some(:output(own)) and own == state }

pub fn Ballot.backs(self, state: Digest) -> Bool {
  not @member.is_on_probation() and @matches(state)
}

pub fn quorum(roster_size: Size) -> Int { roster_size / 2 + 1 }

// The spec's majority, written apart from the code that counts.
pub spec fn is_majority(ballots: [Ballot], state: Digest) -> Bool {
  2 * ballots.count(b => b.member.probation_left == 0 and b.vote == Vote.output(state))
    > ballots.size
}

pub fn tally(ballots: [Ballot]) -> Outcome {
  claim if result is :agreed(state) { is_majority(ballots, state) }
  claim if result is :halted {
    every state: Digest { not is_majority(ballots, state) }
  }

  for ballot in ballots {
    if ballot.vote is some(:output(state))
        and ballots.count(other => other.backs(state)) >= quorum(ballots.size) {
      return :agreed(state)
    }
  }

  :halted
}

pub proof fn only_one_majority(ballots: [Ballot], one: Digest, other: Digest) {
  require is_majority(ballots, one) and is_majority(ballots, other)

  claim one == other
}

// Whatever the copies on probation post, and whether or not they do, the outcome is the same.
pub proof fn probation_has_no_say(these: [Ballot], those: [Ballot]) {
  require these.size == those.size
  require every i in 0..these.size {
    these[i].member == those[i].member
      and (these[i].member.probation_left > 0 or these[i].vote == those[i].vote)
  }

  claim tally(these) == tally(those)
}
