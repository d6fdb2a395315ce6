// What a decided round did to one copy, for the record and the report.
import ./ballots { Ballot, RoundsLeft }
import ./decision { Decision }
import ./plan { Plan }
import ./probation { member_after }

pub type Consequence =
  | unchanged
  | excluded(to_serve: RoundsLeft)
  | served_a_round(to_serve: RoundsLeft)
  | probation_restarted(to_serve: RoundsLeft)
  | returned
  | retired

pub fn of(ballot: Ballot, sealed: Decision, plan: Plan) -> Consequence {
  // Without a majority, nobody can say which copy was wrong.
  :agreed(state) = sealed.outcome else return :unchanged

  before = ballot.member
  after = member_after(ballot, state, sealed.round, plan)
  if after.is_retired() {
    return if before.is_retired() { :unchanged } else { :retired }
  }

  match (before.is_on_probation(), after.is_on_probation()) {
    (false, false) => :unchanged
    (false, true) => :excluded(after.probation_left)
    (true, true) if ballot.matches(state) => :served_a_round(after.probation_left)
    (true, true) => :probation_restarted(after.probation_left)
    (true, false) => :returned
  }
}
