// Puts a run's votes, exclusions, returns and retirements into words.
import io
import printf
import ./ballots { Ballot, Member, Posting, Vote, ballot_of, quorum }
import ./consequence
import ./decision { Decision }
import ./digest
import ./plan { Name, Plan }
import ./progress { Phase, Progress }
import ./run_folder { RunFolder }
import ./schedule { Fault }
import ./vote_files

pub fn print(run: RunFolder) -> Phase {
  claim never uses files except [files.read, io.Folder.sync]

  // No round is passed over.
  claim if succeeds {
    after RunFolder.follow returned some(found) { print_sealed(sealed: found) returned _ }
  }

  claim if succeeds and result is :open(round) { print_open(round: round) returned _ }
  claim before print_open(_, _, members) { members.map(member => member.name) == run.plan.roster }

  Console.print(
    "roster: {run.plan.roster.join(" ")} (a majority is {quorum(run.plan.roster.size)})"
  )
  var latest = Progress(run.plan)
  while run.follow(edit latest) is some(sealed) { print_sealed(run, sealed) }
  if latest.phase is :open(round) { print_open(run, round, latest.members) }
  latest.phase
}

fn print_sealed(run: RunFolder, sealed: Decision) {
  claim if succeeds {
    Console.print.calls.size == 1 + sealed.ballots.count(ballot => ballot.member.retired_in is none)
  }

  Console.print("{headline(sealed)}, sealed by {sealed.sealed_by}")
  for ballot in sealed.ballots {
    if ballot.member.is_retired() { continue }
    posted = vote_files.find(run, sealed.round, ballot.member.name)?.vote
    told = describe(ballot, sealed, run.plan)
    fault = run.plan.fault_for(ballot.member.name, sealed.round)
    Console.print("  {told}{note_on_file(ballot.vote, posted)}{mark(fault)}")
  }
}

fn print_open(run: RunFolder, round: Int, members: [Member]) {
  // Every remaining copy's vote is looked for, and each one that's found is printed.
  claim if succeeds {
    every member in members {
      member.retired_in is not none or vote_files.find(_, round, member.name) returned _
    }
  }

  claim if succeeds {
    after vote_files.find(_, _, name) returned some(found) {
      last RunFolder.deadline(round: round) returned closes and any member in members {
        member.name == name
          and Console.print(
            open_line(member, found, closes, run.plan.fault_for(name, round))
          ) called
      }
    }
  }

  claim before open_line(member, _, _, _) { member.retired_in is none }

  Console.print("round {round}: not decided yet")
  var votes = List<(Member, Posting)>()
  for member in members {
    invariant every vote_files.find(_, _, name) returned found {
      found is none or any vote in votes {
        members.has(vote.0) and vote.0.name == name and found == vote.1
      }
    }

    if member.is_retired() { continue }
    if vote_files.find(run, round, member.name) is some(posted) { votes.push((member, posted)) }
  }

  // This is read last. Otherwise it could be set, and a late vote posted, in between.
  deadline = run.deadline(round)
  for at, (member, posted) in votes {
    invariant every i in 0..at {
      Console.print(
        open_line(votes[i].0, votes[i].1, deadline, run.plan.fault_for(votes[i].0.name, round))
      ) called
    }

    Console.print(open_line(member, posted, deadline, run.plan.fault_for(member.name, round)))
  }
}

fn open_line(member: Member, posted: Posting, deadline: Moment?, fault: Fault?) -> Text {
  // A vote that doesn't count says so before it says what it was.
  spec is_late = deadline is some(closes) and posted.arrived >= closes
  claim if member.probation_left > 0 {
    result.starts_with("  {member.name} (on probation, not counted) ")
  } else if is_late {
    result.starts_with("  {member.name} cast no vote in time [late: ")
  }

  ballot = if deadline is some(closes) {
    ballot_of(member, posted, closes)
  } else {
    Ballot { member, vote: posted.vote }
  }

  "  {describe_ballot(ballot)}{note_on_file(ballot.vote, posted.vote)}{mark(fault)}"
}

// What a wrapper prints about a round.
pub fn own_line(sealed: Decision, name: Name, plan: Plan) -> Text {
  own = sealed.ballots.first_where(ballot => ballot.member.name == name)
    else panic("every member has a ballot")
  told = describe(own, sealed, plan)
  "{headline(sealed)}; {told}{mark(plan.fault_for(name, sealed.round))}"
}

fn mark(fault: Fault?) -> Text {
  if fault is some(planned) { " [planned: {planned}]" } else { "" }
}

fn headline(sealed: Decision) -> Text {
  remaining = sealed.ballots.count(ballot => not ballot.member.is_retired())
  outcome = match sealed.outcome {
    :agreed(state) => "{sealed.backers().size} of {remaining} agreed on {digest.short(state)}"
    :halted => "HALTED without a majority"
  }

  "round {sealed.round}: {outcome}"
}

fn describe(ballot: Ballot, sealed: Decision, plan: Plan) -> Text {
  words: Text = match consequence.of(ballot, sealed, plan) {
    :unchanged => return describe_ballot(ballot)
    :excluded(left) => "EXCLUDED, reloads the agreed state, {to_serve(left)}"
    :served_a_round(left) => to_serve(left)
    :probation_restarted(left) => "probation starts again, {to_serve(left)}"
    :returned => "RETURNS"
    :retired => "RETIRED"
  }

  "{describe_ballot(ballot)}: {words}"
}

fn to_serve(rounds: Int) -> Text { "{rounds.with_noun("round", "rounds")} to serve" }

fn describe_ballot(ballot: Ballot) -> Text {
  var line = "{ballot.member.name} "
  if ballot.member.is_on_probation() { line += "(on probation, not counted) " }
  line += if ballot.vote is some(vote) { describe_vote(vote) } else { "cast no vote in time" }
  line
}

fn describe_vote(vote: Vote) -> Text {
  match vote {
    :output(state) => "voted {digest.short(state)}"
    :failure(why) => "failed ({printf.replace_control_chars(why)})"
    :unreadable(why) => "cast an unreadable vote ({printf.replace_control_chars(why)})"
  }
}

// A ballot only has a vote that came in time, so a late one is found by its file.
fn note_on_file(cast: Vote?, posted: Vote?) -> Text {
  claim result.is_empty() == (posted == cast)

  if posted == cast { return "" }
  if cast is none and posted is some(late) { return " [late: {describe_vote(late)}]" }
  if posted is some(:unreadable(_)) { return " [its file can't be read now]" }
  if cast is some(:unreadable(_)) and posted is some(found) {
    return " [read since: {describe_vote(found)}]"
  }

  " [its file has changed since]"
}
