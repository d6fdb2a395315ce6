// One copy's part in a run. No wrapper leads, so any of them may stop or freeze at any point.
import file_details
import io
import ./decision { decide, is_due }
import ./digest
import ./identity { Identity }
import ./injection
import ./plan { Name, Positive }
import ./presence { CopyLock }
import ./progress { Agreed, Phase, Progress }
import ./record
import ./run_folder { RunFolder }
import ./sealing
import ./step { Step }
import ./vote_files

type Wrapper { run: read RunFolder, step: read Step, lock: CopyLock }

pub type Ending = run_over(Phase) | retired(round: Positive)

// Plays until the run is complete or has halted, or this copy is retired.
pub fn take_part(run: RunFolder, name: Name, calculation: Step) -> Ending {
  var round_in_play: Int? = none
  play_rounds(run, name, calculation, edit round_in_play) catch e {
    run.check_after_error(round_in_play)
    fail e
  }
}

// If playing a round fails, that round is left in `round_in_play`.
fn play_rounds(run: RunFolder, name: Name, calculation: Step, edit round_in_play: Int?) -> Ending {
  claim before Wrapper.play(_, _, _) { last RunFolder.follow returned none }

  // It announces the decision that it has read back, and never one that it only proposed.
  claim before Console.print(line) {
    last RunFolder.follow returned some(told)
      and last record.own_line(sealed: told) returned words
      and line == words
  }

  // The folder still held this run after that decision was read.
  claim before Console.print(_) {
    after RunFolder.read_decision returned _ { Identity.is_in returned true }
  }

  // No round is played once a halt has been read.
  claim before Wrapper.play(_, _, _) {
    every RunFolder.follow returned found { found?.outcome is not some(:halted) }
  }

  // A retired copy plays no more rounds.
  claim before Wrapper.play(_, _, standing) { standing.member(name).retired_in is none }

  wrapper = Wrapper { run, step: calculation, lock: run.join(name) }
  var latest = Progress(run.plan)
  while latest.phase is :open(round) {
    invariant latest.phase is :halted(_)
      or every RunFolder.follow returned found { found?.outcome is not some(:halted) }
    invariant latest.member(name).retired_in is none

    if run.follow(edit latest) is some(sealed) {
      Console.print(record.own_line(sealed, name, run.plan))
      if latest.member(name).retired_in is some(last_round) { return :retired(last_round) }
    } else {
      round_in_play = round
      wrapper.play(round, latest)
      round_in_play = none
    }
  }

  :run_over(latest.phase)
}

fn Wrapper.play(self, round: Positive, latest: Progress) {
  proved require latest.phase == Phase.open(round)
  claim before Step.run(_, _, _, state, _) { digest.of(state) == latest.agreed.state }

  // The claims on `vote` and `see_sealed` cover every vote and seal.
  claim never uses RunFolder.publish except [RunFolder.open_round, sealing.see_sealed]
  claim never uses vote_files.publish except [Wrapper.vote]

  // The deadline that all the wrappers share is the one that closes the round and judges its votes.
  claim before is_due(_, closes, _) { RunFolder.open_round(round: round) returned closes }
  claim before decide(_, _, closes, _) { RunFolder.open_round(round: round) returned closes }
  claim before Wrapper.vote(_, _, _, closes) { RunFolder.open_round(round: round) returned closes }

  // The step gets all the time that's left.
  claim before Step.run(_, _, _, _, time_left) {
    last RunFolder.open_round(round: round) returned closes
      and last Clock.now returned now
      and time_left == closes - now
  }

  // A copy that has voted gets no second try. Unless a fault is planned for it in this round,
  // what's posted is exactly what its step printed.
  spec fault = @run.plan.fault_for(@lock.name, round)
  claim before Step.run(_, _, _, _, _) { vote_files.find(_, round, @lock.name) returned none }
  claim before vote_files.post(_, _, _, posted) {
    last Step.run(round: round) returned attempt and (fault is not none or posted == attempt)
  }

  // The only fault that's applied is this copy's for this round, and what's posted is its result.
  claim before injection.apply(applied, attempt, state) {
    applied == fault and last Step.run(round: round, state: state) returned attempt
  }

  claim before vote_files.post(_, _, posted_in, posted, _, timing) {
    posted_in == round
      and (timing is :held) == (fault is some(:late))
      and last injection.apply returned some(made)
      and posted == made
  }

  // Whatever a step comes to is handed to `post`, unless silence is planned.
  claim if succeeds and fault is not some(:silent) {
    after Step.run returned _ { vote_files.post returned _ }
  }

  // The round is decided for the full roster, with each copy's true standing.
  claim before RunFolder.seal(_, _, proposal) {
    proposal.round == round and proposal.ballots.map(ballot => ballot.member) == latest.members
  }

  deadline = @run.open_round(@lock, round)

  // A wrapper that was restarted may have voted already.
  if vote_files.find(@run, round, @lock.name) is none { @vote(round, latest.agreed, deadline) }
  sealing.see_sealed(@run, @lock, round, latest.members, deadline)
}

// No copy keeps a state of its own, which is how one that was outvoted is brought back.
fn Wrapper.vote(self, round: Positive, agreed: Agreed, deadline: Moment) {
  // A vote that's only saved after the deadline never appears with a time from before it.
  claim before io.Folder.rename_new(_, _, _) {
    after io.Folder.stage returned _ {
      (last Clock.now returned now and now < deadline)
        or (last file_details.metadata_of returned details and details.changed.moment() >= deadline)
    }
  }

  // A planned late vote only appears once it's dated too late, or the round has been sealed.
  claim before io.Folder.rename_new(_, _, _) {
    @run.plan.fault_for(@lock.name, round) is not some(:late)
      or RunFolder.is_sealed(_, round) returned true
      or (last file_details.metadata_of returned details and details.changed.moment() >= deadline)
  }

  state = @run.load(agreed)
  attempt = @step.run(@lock.name, round, state, deadline - Clock.now())
  fault = @run.plan.fault_for(@lock.name, round)
  to_post = injection.apply(fault, attempt, state) else return
  vote_files.post(
    @run,
    @lock,
    round,
    to_post,
    deadline,
    if fault is some(:late) { :held } else { :at_once },
  )
}
