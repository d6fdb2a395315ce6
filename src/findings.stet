// What went wrong in a decided round, whether it was meant to, and what came of it.
import ./ballots { Ballot, Outcome, Vote }
import ./decision { Decision }
import ./injection { crash_reason }
import ./plan { Name, Plan, Positive }
import ./schedule { Fault }

pub type Cause = played(Fault) | dissent | failure | absence
pub type Verdict = run_halted | outvoted | no_effect | got_through
pub data Finding { round: Positive, name: Name, cause: Cause, verdict: Verdict }

// A lapse or a played fault, written apart from the code that finds them.
spec fn is_notable(ballot: Ballot, sealed: Decision, plan: Plan) -> Bool {
  if ballot.member.retired_in is not none { return false }
  some(:output(own)) = ballot.vote else return true
  plan.fault_for(ballot.member.name, sealed.round) is some(:flip(_) | :stuck)
    or (sealed.outcome is :agreed(state) and own != state)
}

// Each played fault and each other lapse, in roster order.
pub fn findings_in(sealed: Decision, plan: Plan) -> List<Finding> {
  // No lapse or played fault is left out.
  claim every ballot in sealed.ballots {
    if is_notable(ballot, sealed, plan) {
      any found in result {
        found.round == sealed.round and found.name == ballot.member.name
      }
    }
  }

  // Nothing else is listed, and a vote is called outvoted exactly if another state was agreed.
  claim every found in result {
    any ballot in sealed.ballots {
      ballot.member.name == found.name
        and is_notable(ballot, sealed, plan)
        and (found.verdict is :outvoted)
          == (sealed.outcome is :agreed(state) and ballot.vote != Vote.output(state))
    }
  }

  // A faulty state that was agreed is never passed off as harmless.
  claim if result.any(found => found.verdict is :no_effect) {
    sealed.outcome is :agreed(state) and any other in sealed.ballots {
      other.vote == Vote.output(state) and plan.fault_for(other.member.name, sealed.round) is none
    }
  }

  sealed.ballots.filter_map(ballot => finding_on(ballot, sealed, plan))
}

fn finding_on(ballot: Ballot, sealed: Decision, plan: Plan) -> Finding? {
  if ballot.member.is_retired() { return none }
  name = ballot.member.name
  cause = try cause_of(ballot.vote, plan.fault_for(name, sealed.round), sealed.outcome)
  Finding { round: sealed.round, name, cause, verdict: verdict_on(ballot, sealed, plan) }
}

fn cause_of(vote: Vote?, fault: Fault?, outcome: Outcome) -> Cause? {
  if fault is some(planned) and was_played(planned, vote) { return :played(planned) }
  match vote {
    none => :absence
    some(:failure(_) | :unreadable(_)) => :failure
    some(:output(own)) => if outcome is :agreed(state) and own != state { :dissent } else { none }
  }
}

fn was_played(fault: Fault, vote: Vote?) -> Bool {
  match fault {
    :flip(_) | :stuck => vote is some(:output(_))
    :crash => vote is some(:failure(why)) and why == crash_reason
    :late | :silent => vote is none
  }
}

fn verdict_on(ballot: Ballot, sealed: Decision, plan: Plan) -> Verdict {
  :agreed(state) = sealed.outcome else return :run_halted
  if not ballot.matches(state) { return :outvoted }

  is_confirmed = sealed.ballots.any(
    other => other.matches(state) and plan.fault_for(other.member.name, sealed.round) is none
  )
  if is_confirmed { :no_effect } else { :got_through }
}
