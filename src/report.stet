// Sums up a run's decided rounds: each finding, each copy's score, and how many faults were played.
import io
import ./ballots { Ballot }
import ./consequence
import ./decision { Decision }
import ./findings { Cause, Finding, findings_in }
import ./plan { Name, Plan, Positive }
import ./progress { Phase, Progress }
import ./run_folder { RunFolder }

data Score {
  backed: Int = 0,
  excluded: Int = 0,
  returns: List<Positive> = [],
  retired_in: Positive? = none,
}

type Report { decided: Int = 0, found: List<Finding> = [], scores: Map<Text, Score> }

spec fn has_every_finding(report: Report, plan: Plan) -> Bool {
  every RunFolder.follow returned told {
    if told is some(sealed) {
      every finding in findings_in(sealed, plan) { report.found.has(finding) }
    }
  }
}

pub fn print(run: RunFolder) -> Phase {
  claim never uses files except [files.read, io.Folder.sync]

  // Every finding in every decision that's read is printed.
  claim if succeeds {
    last Report.print(printed, _) returned _ and has_every_finding(printed, run.plan)
  }

  // Nothing is printed until every decision has been read, since a later one may hold a return.
  var latest = Progress(run.plan), report = Report(run.plan.roster)
  while run.follow(edit latest) is some(sealed) {
    invariant has_every_finding(report, run.plan)

    report.add(sealed, run.plan)
  }

  report.print(run.plan)

  // A damaged deadline stops the run, so it's an error here as it is for `record`.
  if latest.phase is :open(round) { _ = run.deadline(round) }
  latest.phase
}

fn Report.new(roster: [Name]) -> Report {
  Report { scores: Map.of(roster, name => ("{name}", Score {})) }
}

fn Report.add(edit self, sealed: Decision, plan: Plan) {
  claim @found == old @found + findings_in(sealed, plan)

  @decided += 1
  @found.append(findings_in(sealed, plan))
  for ballot in sealed.ballots {
    edit score = @scores.get(ballot.member.name) else panic("every ballot is a member's")
    score.add(ballot, sealed, plan)
  }
}

fn Score.add(edit self, ballot: Ballot, sealed: Decision, plan: Plan) {
  if sealed.outcome is :agreed(state) and ballot.backs(state) { @backed += 1 }
  match consequence.of(ballot, sealed, plan) {
    :excluded(_) => @excluded += 1
    :returned => @returns.push(sealed.round)
    :retired => @retired_in = sealed.round
    :unchanged | :served_a_round(_) | :probation_restarted(_) => {}
  }
}

fn Score.return_after(self, round: Int) -> Positive? {
  @returns.get(@returns.partition_point(returned => returned <= round))
}

fn Report.print(self, plan: Plan) {
  claim every finding in @found { Console.print(@line_for(finding)) called }

  for finding in @found { Console.print(@line_for(finding)) }
  for name, score in @scores {
    var line = "{name}: backed {score.backed} of {@decided}, excluded {score.excluded}"
    if score.retired_in is some(round) { line += ", retired in round {round}" }
    Console.print(line)
  }

  // Each copy's ranges may cover as many rounds as an Int can count.
  planned = plan.faults.sum(entry => i128(entry.last - entry.first + 1))
  played = @found.count(finding => finding.cause is :played(_))
  Console.print("played {played} of {planned} planned faults")
}

fn Report.line_for(self, finding: Finding) -> Text {
  score = @scores.get(finding.name) else panic("every finding is about a member")
  verdict: Text = match finding.verdict {
    :run_halted => "run halted"
    :outvoted => if score.return_after(finding.round) is some(round) {
      "outvoted, returned in round {round}"
    } else if score.retired_in is some(round) {
      "outvoted, retired in round {round}"
    } else {
      "outvoted, still out"
    }
    :no_effect => "no effect"
    :got_through => "GOT THROUGH"
  }

  "round {finding.round}: {finding.name} {describe(finding.cause)}: {verdict}"
}

fn describe(cause: Cause) -> Text {
  match cause {
    :played(fault) => "{fault}"
    :dissent => "UNPLANNED dissent"
    :failure => "UNPLANNED failure"
    :absence => "UNPLANNED absence"
  }
}
