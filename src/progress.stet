// Where a run stands. Nothing here is saved: every wrapper works it out from the plan and the
// sealed decisions, so a restarted one comes to the same answer as those that never stopped.
import ./ballots { Ballot, Member, is_majority }
import ./decision { Decision }
import ./digest { Digest }
import ./plan { Name, Plan, Positive }
import ./probation { member_after }

pub type Phase = open(round: Positive) | complete | halted(round: Positive)

// Where an agreed state's bytes are.
pub type Source = initial | posted(round: Positive, backers: List<Name>)

pub data Agreed { state: Digest, source: Source }

pub type Progress {
  pub readonly plan: Plan,
  pub readonly phase: Phase,
  pub readonly members: List<Member>,
  pub readonly agreed: Agreed,
}
  // Nobody ever leaves the roster, so the majority that's needed never shrinks.
  claim @members.map(member => member.name) == @plan.roster
  claim every member in @members {
    member.retired_in is none or member.probation_left == @plan.probation
  }

  // Retirements never leave too few copies for a majority.
  claim 2 * @members.count(member => member.retired_in is none) > @members.size

  // Without a limit, a standing is just what the decisions of older runs hold.
  claim if @plan.retire_after is none {
    every member in @members { member.lapses_in_a_row is none and member.retired_in is none }
  }

pub fn Progress.new(plan: Plan) -> Progress {
  claim result.plan == plan
  claim result.phase == Phase.open(1) and result.agreed.state == plan.initial_state
  claim every member in result.members {
    member.probation_left == 0 and member.lapses_in_a_row is none and member.retired_in is none
  }

  Progress {
    plan,
    phase: :open(1),
    members: plan.roster.map(name => Member { name }),
    agreed: Agreed { state: plan.initial_state, source: :initial },
  }
}

pub fn Progress.member(self, name: Name) -> read Member {
  claim result.name == name and @members.has(result)

  @members.first_where(member => member.name == name) else panic("it's on the roster")
}

// Returns false unless the decision is for the open round, and has every member's true standing.
pub fn Progress.advance(edit self, decision: Decision) -> Bool {
  claim @plan == old @plan
  claim if not result { identical(self, old self) }
  claim result
    == (old @phase == Phase.open(decision.round)
      and decision.ballots.map(ballot => ballot.member) == old @members)
  claim if result and decision.outcome is :halted {
    @phase == Phase.halted(decision.round) and @members == old @members and @agreed == old @agreed
  }

  claim if result and decision.outcome is :agreed(_) {
    if decision.round < @plan.rounds { @phase is :open(_) } else { @phase is :complete }
  }

  claim if result and @phase is :open(next) { next == decision.round + 1 }
  claim if result and @phase is :complete { decision.round >= @plan.rounds }
  claim @agreed == old @agreed
    or (decision.ballots.size == @plan.roster.size and is_majority(decision.ballots, @agreed.state))
  claim if result and decision.outcome is :agreed(state) {
    @agreed.state == state and every i, ballot in decision.ballots {
      ballot.member == (old @members)[i]
        and @members[i] == member_after(ballot, state, decision.round, @plan)
    }
  }

  // A copy that agrees in time is never excluded, and any other has a whole probation to serve.
  claim if result and decision.outcome is :agreed(state) {
    every i, ballot in decision.ballots {
      if ballot.vote is some(:output(own)) and own == state {
        @members[i].probation_left <= ballot.member.probation_left
      } else {
        @members[i].probation_left == @plan.probation
      }
    }
  }

  // A copy that agrees in time is never retired for that round, and a retired one stays as it is.
  claim if result and decision.outcome is :agreed(state) {
    every i, ballot in decision.ballots {
      if ballot.member.retired_in is not none {
        @members[i] == ballot.member
      } else if ballot.vote is some(:output(own)) and own == state {
        @members[i].retired_in is none
      }
    }
  }

  round = decision.round
  if @phase != Phase.open(round) { return false }
  if decision.ballots.map(ballot => ballot.member) != @members { return false }

  match decision.outcome {
    :halted => @phase = :halted(round)
    :agreed(state) => {
      @members = decision.ballots.map(ballot => member_after(ballot, state, round, @plan))
      proof backers_remain(decision.ballots, state, @members)
      @agreed = Agreed { state, source: :posted(round, decision.backers()) }
      @phase = if round < @plan.rounds { :open(round + 1) } else { :complete }
    }
  }

  true
}

proof fn backers_remain(cast: [Ballot], state: Digest, members: [Member]) {
  require is_majority(cast, state) and members.size == cast.size
  require every i, ballot in cast { not ballot.backs(state) or members[i].retired_in is none }

  claim 2 * members.count(member => member.retired_in is none) > members.size
}
