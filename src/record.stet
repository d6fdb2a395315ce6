// Puts a run's votes, exclusions and returns into words.
import io
import printf
import ./ballots { Ballot, Outcome, Vote, quorum }
import ./decision { Decision }
import ./digest
import ./plan { Name, Positive }
import ./probation { member_after }
import ./progress { Phase, Progress }
import ./run_folder { RunFolder }

pub fn print(run: RunFolder) -> Phase {
  claim never uses files except [files.read, io.Folder.sync]

  // No round is passed over.
  claim if succeeds {
    after RunFolder.follow returned some(found) { print_sealed(sealed: found) returned _ }
  }

  claim if succeeds and result is :open(round) { print_open(round: round) returned _ }

  Console.print(
    "roster: {run.plan.roster.join(" ")} (a majority is {quorum(run.plan.roster.size)})"
  )
  var latest = Progress(run.plan)
  while run.follow(edit latest) is some(sealed) { print_sealed(run, sealed) }
  if latest.phase is :open(round) { print_open(run, round) }
  latest.phase
}

fn print_sealed(run: RunFolder, sealed: Decision) {
  claim if succeeds { Console.print.calls.size == 1 + sealed.ballots.size }

  Console.print("{headline(sealed)}, sealed by {sealed.sealed_by}")
  for ballot in sealed.ballots {
    posted = run.posting(sealed.round, ballot.member.name)?.vote
    told = describe(ballot, sealed.outcome, run.plan.probation)
    Console.print("  {told}{since_the_seal(ballot.vote, posted)}")
  }
}

fn print_open(run: RunFolder, round: Int) {
  // Every copy's vote is looked for, and each one that's found is printed.
  claim if succeeds {
    every name in run.plan.roster { RunFolder.posting(_, round, name) returned _ }
  }

  claim if succeeds {
    after RunFolder.posting(_, _, name) returned some(found) {
      Console.print(open_line(name, found.vote)) called
    }
  }

  Console.print("round {round}: not decided yet")
  for name in run.plan.roster {
    if run.posting(round, name) is some(posted) { Console.print(open_line(name, posted.vote)) }
  }
}

fn open_line(name: Name, vote: Vote) -> Text { "  {name} {describe_vote(vote)}" }

// What a wrapper prints about a round.
pub fn own_line(sealed: Decision, name: Name, probation_rounds: Positive) -> Text {
  own = sealed.ballots.first_where(ballot => ballot.member.name == name)
    else panic("every member has a ballot")
  "{headline(sealed)}; {describe(own, sealed.outcome, probation_rounds)}"
}

fn headline(sealed: Decision) -> Text {
  outcome = match sealed.outcome {
    :agreed(state) =>
      "{sealed.backers().size} of {sealed.ballots.size} agreed on {digest.short(state)}"
    :halted => "HALTED without a majority"
  }

  "round {sealed.round}: {outcome}"
}

fn describe(ballot: Ballot, outcome: Outcome, probation_rounds: Positive) -> Text {
  var line = "{ballot.member.name} "
  if ballot.member.is_on_probation() { line += "(on probation, not counted) " }
  line += if ballot.vote is some(vote) { describe_vote(vote) } else { "cast no vote in time" }
  if consequence(ballot, outcome, probation_rounds) is some(words) { line += ": {words}" }
  line
}

fn describe_vote(vote: Vote) -> Text {
  match vote {
    :output(state) => "voted {digest.short(state)}"
    :failure(why) => "failed ({printf.replace_control_chars(why)})"
    :unreadable(why) => "cast an unreadable vote ({printf.replace_control_chars(why)})"
  }
}

fn consequence(ballot: Ballot, outcome: Outcome, probation_rounds: Positive) -> Text? {
  // Without a majority, nobody can say which copy was wrong.
  :agreed(state) = outcome else return none
  after = member_after(ballot, state, probation_rounds)
  to_serve = "{after.probation_left.with_noun("round", "rounds")} to serve"
  match (ballot.member.is_on_probation(), after.is_on_probation()) {
    (false, false) => none
    (false, true) => "EXCLUDED, reloads the agreed state, {to_serve}"
    (true, true) if ballot.matches(state) => to_serve
    (true, true) => "probation starts again, {to_serve}"
    (true, false) => "RETURNS"
  }
}

// A decision has only the votes that came in time, so late ones are found by their files.
fn since_the_seal(sealed: Vote?, posted: Vote?) -> Text {
  claim result.is_empty() == (posted == sealed)

  if posted == sealed { return "" }
  if sealed is none and posted is some(late) { return " [late: {describe_vote(late)}]" }
  if posted is some(:unreadable(_)) { return " [its file can't be read now]" }
  if sealed is some(:unreadable(_)) and posted is some(found) {
    return " [read since: {describe_vote(found)}]"
  }

  " [its file has changed since]"
}
