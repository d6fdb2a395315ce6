// One copy's part in a run. No wrapper leads, so any of them may stop or freeze at any point.
//
// `play_rounds` announces each decision, and plays each round that has none yet. To `play` one is
// to open it, vote in it and see it sealed.
import io
import ./digest
import ./identity { Identity }
import ./injection
import ./plan { Name, Positive }
import ./presence { CopyLock }
import ./progress { Agreed, Phase, Progress }
import ./record
import ./run_folder { RunFolder }
import ./sealing
import ./step { Step }
import ./vote_files { Timing }

type Wrapper { run: read RunFolder, step: read Step, lock: CopyLock }

pub type Ending = run_over(Phase) | retired(round: Positive)

// Plays until the run is complete or has halted, or this copy is retired.
pub fn take_part(run: RunFolder, name: Name, calculation: Step) -> Ending {
  // The claims on `play_rounds` cover every round and announcement.
  claim never uses Wrapper.play except [play_rounds]
  claim never uses Console.print except [play_rounds]

  var round_in_play: Int? = none
  play_rounds(run, name, calculation, edit round_in_play) catch e {
    run.check_after_error(round_in_play)
    fail e
  }
}

// If playing a round fails, that round is left in `round_in_play`.
fn play_rounds(run: RunFolder, name: Name, calculation: Step, edit round_in_play: Int?) -> Ending {
  // It only plays an undecided round, and none once it has read a halt or its own retirement.
  claim before Wrapper.play(_, _, standing) {
    last RunFolder.follow returned none
      and has_read_no_halt()
      and standing.member(name).retired_in is none
  }

  // It announces the decision that it has read back, and never one that it only proposed.
  claim before Console.print(line) {
    last RunFolder.follow returned some(told)
      and last record.own_line(sealed: told) returned words
      and line == words
  }

  // The folder still held this run after that decision was read.
  claim before Console.print(_) {
    after RunFolder.read_decision returned _ { Identity.is_in returned true }
  }

  wrapper = Wrapper { run, step: calculation, lock: run.join(name) }
  var latest = Progress(run.plan)
  while latest.phase is :open(round) {
    invariant latest.phase is :halted(_) or has_read_no_halt()
    invariant latest.member(name).retired_in is none

    if run.follow(edit latest) is some(sealed) {
      Console.print(record.own_line(sealed, name, run.plan))
      if latest.member(name).retired_in is some(last_round) { return :retired(last_round) }
    } else {
      round_in_play = round
      wrapper.play(round, latest)
      round_in_play = none
    }
  }

  :run_over(latest.phase)
}

spec fn has_read_no_halt() -> Bool {
  every RunFolder.follow returned found { found?.outcome is not some(:halted) }
}

fn Wrapper.play(self, round: Positive, latest: Progress) {
  proved require latest.phase == Phase.open(round)

  // The claims on `vote` and `see_sealed` cover every step, vote and seal.
  claim never uses programs except [Wrapper.vote]
  claim never uses vote_files.publish except [Wrapper.vote]
  claim never uses RunFolder.publish except [RunFolder.open_round, sealing.see_sealed]

  // Both go by where the run stands, and by the deadline that all the wrappers share.
  claim before Wrapper.vote(_, in_round, agreed, closes) {
    in_round == round and agreed == latest.agreed and is_deadline_of(round, closes)
  }

  claim before sealing.see_sealed(_, _, in_round, members, closes) {
    in_round == round and members == latest.members and is_deadline_of(round, closes)
  }

  // A copy that has voted gets no second try, even if its wrapper is restarted.
  claim before Wrapper.vote(_, _, _, _) { vote_files.find(_, round, @lock.name) returned none }

  deadline = @run.open_round(@lock, round)
  if vote_files.find(@run, round, @lock.name) is none { @vote(round, latest.agreed, deadline) }
  sealing.see_sealed(@run, @lock, round, latest.members, deadline)
}

spec fn is_deadline_of(round: Positive, closes: Moment) -> Bool {
  RunFolder.open_round(round: round) returned closes
}

// No copy keeps a state of its own, which is how one that was outvoted is brought back.
fn Wrapper.vote(self, round: Positive, agreed: Agreed, deadline: Moment) {
  claim never uses io.Folder.rename_new except [vote_files.post]

  // The step gets the agreed state, and all the time that's left.
  claim before Step.run(_, _, _, state, time_left) {
    digest.of(state) == agreed.state and last Clock.now returned now and time_left == deadline - now
  }

  // The only fault that's applied is this copy's for this round, and what's posted is its result.
  spec planned = @run.plan.fault_for(@lock.name, round)
  claim before injection.apply(applied, attempt, state) {
    applied == planned and last Step.run(round: round, state: state) returned attempt
  }

  claim before vote_files.post(_, _, in_round, posted, closes, timing) {
    in_round == round
      and closes == deadline
      and (timing is :held) == (planned is some(:late))
      and last injection.apply returned some(made)
      and posted == made
  }

  // So without a fault, it's exactly what the step came to. And only silence keeps that back.
  claim before vote_files.post(_, _, _, posted) {
    last Step.run(round: round) returned attempt and (planned is not none or posted == attempt)
  }

  claim if succeeds and planned is not some(:silent) {
    after Step.run returned _ { vote_files.post returned _ }
  }

  state = @run.load(agreed)
  attempt = @step.run(@lock.name, round, state, deadline - Clock.now())
  fault = @run.plan.fault_for(@lock.name, round)
  to_post = injection.apply(fault, attempt, state) else return
  timing: Timing = if fault is some(:late) { :held } else { :at_once }
  vote_files.post(@run, @lock, round, to_post, deadline, timing)
}
