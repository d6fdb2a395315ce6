// One copy's part in a run. No wrapper leads, so any of them may stop or freeze at any point.
import error
import file_details
import io
import ./ballots { Member }
import ./decision { Seat, decide, has_known_vote, is_due }
import ./digest
import ./identity { Identity }
import ./injection
import ./plan { Name, Positive }
import ./presence { CopyLock }
import ./progress { Agreed, Phase, Progress }
import ./record
import ./round_watch { RoundWatch }
import ./run_folder { RunFolder }
import ./step { Step }
import ./vote_files

type Wrapper { run: read RunFolder, step: read Step, lock: CopyLock }

type AlreadySealed {}

pub type Ending = run_over(Phase) | retired(round: Positive)

// Plays until the run is complete or has halted, or this copy is retired.
pub fn take_part(run: RunFolder, name: Name, calculation: Step) -> Ending {
  var round_in_play: Int? = none
  play_rounds(run, name, calculation, edit round_in_play) catch e {
    run.check_after_error(round_in_play)
    fail e
  }
}

// If playing a round fails, that round is left in `round_in_play`.
fn play_rounds(run: RunFolder, name: Name, calculation: Step, edit round_in_play: Int?) -> Ending {
  claim before Wrapper.play(_, _, _) { last RunFolder.follow returned none }

  // It announces the decision that it has read back, and never one that it only proposed.
  claim before Console.print(line) {
    last RunFolder.follow returned some(told)
      and last record.own_line(sealed: told) returned words
      and line == words
  }

  // The folder still held this run after that decision was read.
  claim before Console.print(_) {
    after RunFolder.read_decision returned _ { Identity.is_in returned true }
  }

  // No round is played once a halt has been read.
  claim before Wrapper.play(_, _, _) {
    every RunFolder.follow returned found { found?.outcome is not some(:halted) }
  }

  // A retired copy plays no more rounds.
  claim before Wrapper.play(_, _, standing) { standing.member(name).retired_in is none }

  wrapper = Wrapper { run, step: calculation, lock: run.join(name) }
  var latest = Progress(run.plan)
  while latest.phase is :open(round) {
    invariant latest.phase is :halted(_)
      or every RunFolder.follow returned found { found?.outcome is not some(:halted) }
    invariant latest.member(name).retired_in is none

    if run.follow(edit latest) is some(sealed) {
      Console.print(record.own_line(sealed, name, run.plan))
      if latest.member(name).retired_in is some(last_round) { return :retired(last_round) }
    } else {
      round_in_play = round
      wrapper.play(round, latest)
      round_in_play = none
    }
  }

  :run_over(latest.phase)
}

fn Wrapper.play(self, round: Positive, latest: Progress) {
  proved require latest.phase == Phase.open(round)
  claim before Step.run(_, _, _, state, _) { digest.of(state) == latest.agreed.state }

  // The claims on `vote` and `see_sealed` cover every vote and seal.
  claim never uses RunFolder.publish except [RunFolder.open_round, Wrapper.see_sealed]
  claim never uses vote_files.publish except [Wrapper.vote]

  // The deadline that all the wrappers share is the one that closes the round and judges its votes.
  claim before is_due(_, closes, _) { RunFolder.open_round(round: round) returned closes }
  claim before decide(_, _, closes, _) { RunFolder.open_round(round: round) returned closes }
  claim before Wrapper.vote(_, _, _, closes) { RunFolder.open_round(round: round) returned closes }

  // The step gets all the time that's left.
  claim before Step.run(_, _, _, _, time_left) {
    last RunFolder.open_round(round: round) returned closes
      and last Clock.now returned now
      and time_left == closes - now
  }

  // A copy that has voted gets no second try. Unless a fault is planned for it in this round,
  // what's posted is exactly what its step printed.
  spec fault = @run.plan.fault_for(@lock.name, round)
  claim before Step.run(_, _, _, _, _) { vote_files.find(_, round, @lock.name) returned none }
  claim before vote_files.post(_, _, _, posted) {
    last Step.run(round: round) returned attempt and (fault is not none or posted == attempt)
  }

  // The only fault that's applied is this copy's for this round, and what's posted is its result.
  claim before injection.apply(applied, attempt, state) {
    applied == fault and last Step.run(round: round, state: state) returned attempt
  }

  claim before vote_files.post(_, _, posted_in, posted, _, timing) {
    posted_in == round
      and (timing is :held) == (fault is some(:late))
      and last injection.apply returned some(made)
      and posted == made
  }

  // Whatever a step comes to is handed to `post`, unless silence is planned.
  claim if succeeds and fault is not some(:silent) {
    after Step.run returned _ { vote_files.post returned _ }
  }

  // The round is decided for the full roster, with each copy's true standing.
  claim before RunFolder.seal(_, _, proposal) {
    proposal.round == round and proposal.ballots.map(ballot => ballot.member) == latest.members
  }

  deadline = @run.open_round(@lock, round)

  // A wrapper that was restarted may have voted already.
  if vote_files.find(@run, round, @lock.name) is none { @vote(round, latest.agreed, deadline) }
  @see_sealed(round, latest.members, deadline)
}

// No copy keeps a state of its own, which is how one that was outvoted is brought back.
fn Wrapper.vote(self, round: Positive, agreed: Agreed, deadline: Moment) {
  // A vote that's only saved after the deadline never appears with a time from before it.
  claim before io.Folder.rename_new(_, _, _) {
    after io.Folder.stage returned _ {
      (last Clock.now returned now and now < deadline)
        or (last file_details.metadata_of returned details and details.changed.moment() >= deadline)
    }
  }

  // A planned late vote only appears once it's dated too late, or the round has been sealed.
  claim before io.Folder.rename_new(_, _, _) {
    @run.plan.fault_for(@lock.name, round) is not some(:late)
      or RunFolder.is_sealed(_, round) returned true
      or (last file_details.metadata_of returned details and details.changed.moment() >= deadline)
  }

  state = @run.load(agreed)
  attempt = @step.run(@lock.name, round, state, deadline - Clock.now())
  fault = @run.plan.fault_for(@lock.name, round)
  to_post = injection.apply(fault, attempt, state) else return
  vote_files.post(
    @run,
    @lock,
    round,
    to_post,
    deadline,
    if fault is some(:late) { :held } else { :at_once },
  )
}

spec fn is_as_found(round: Positive, seat: Seat) -> Bool {
  seat.posting is none or vote_files.find(_, round, seat.member.name) returned seat.posting
}

// A seat with no known vote has been looked at since the clock was last read, unless it's retired.
spec fn is_fresh(round: Positive, seat: Seat) -> Bool {
  has_known_vote(seat)
    or seat.member.retired_in is not none
    or after Clock.now returned _ {
      vote_files.find(_, round, seat.member.name) returned seat.posting
        and RunFolder.is_running(_, seat.member.name) returned seat.is_running
    }
}

// The same, but since the last of the other votes was read.
spec fn is_seen_last(round: Positive, seat: Seat) -> Bool {
  has_known_vote(seat)
    or seat.member.retired_in is not none
    or after vote_files.find returned some(other) {
      other.vote is :unreadable(_)
        or (vote_files.find(_, round, seat.member.name) returned seat.posting
          and RunFolder.is_running(_, seat.member.name) returned seat.is_running)
    }
}

// Waits until the round is due and seals it, unless another wrapper does so first.
fn Wrapper.see_sealed(self, round: Positive, members: [Member], deadline: Moment) {
  claim before RunFolder.seal(_, _, proposal) {
    last is_due returned true
      and decide(deadline: deadline) returned proposal
      and proposal.round == round
      and proposal.ballots.map(ballot => ballot.member) == members
      and not proposal.is_in_doubt()
  }

  // A round is decided on what was found in its folder. It only goes without a copy's vote if that
  // was still missing or unreadable after the deadline, or the copy is retired, or is on probation
  // and dead.
  claim before decide(_, seen, _, _) {
    last Clock.now returned time and every seat in seen {
      is_as_found(round, seat)
        and is_fresh(round, seat)
        and if not has_known_vote(seat) and time < deadline {
          seat.member.retired_in is not none
            or (seat.member.probation_left > 0 and not seat.is_running)
        }
    }
  }

  // A copy that came back while the other votes were being read isn't cut off before the deadline.
  claim before decide(_, seen, _, _) {
    last Clock.now returned time
      and every seat in seen { time >= deadline or is_seen_last(round, seat) }
  }

  var watch = RoundWatch(@run, round), seats = members.map(member => Seat { member })
  while not @run.is_sealed(round) {
    @run.check_while_waiting(round)

    // The time is read first. If it's past the deadline, the look then finds every timely vote.
    now = Clock.now()
    var has_read_more = false
    for at, edit seat in seats {
      invariant every other in seats { is_as_found(round, other) }
      invariant every i in 0..at { is_fresh(round, seats[i]) }
      invariant has_read_more or every i in 0..at { is_seen_last(round, seats[i]) }

      was_read = seat.is_read()
      @look_at(round, edit seat) catch AlreadySealed(_) { return }
      if seat.is_read() and not was_read { has_read_more = true }
    }

    if is_due(seats, deadline, now) {
      // Reading takes time, in which a copy that was found dead may have come back.
      if has_read_more and now < deadline { continue }

      proposal = decide(round, seats, deadline, @lock.name)
      if proposal.is_in_doubt() {
        fail error.other("round {round} has no majority so far, and a vote that can't be read")
      }

      return @run.seal(@lock, proposal)
    }

    watch.wait(deadline - now)
  }
}

fn Wrapper.look_at(self, round: Positive, edit seat: Seat) {
  // In the other order, a copy that voted and died in between would seem never to have voted.
  claim if succeeds {
    after RunFolder.is_running(_, name) returned _ {
      vote_files.find(_, round, name) returned seat.posting
    }
  }

  // Nothing that a retired copy leaves in the folder can slow a round down, or stop it.
  claim if old seat.member.retired_in is not none {
    succeeds and vote_files.find never called and RunFolder.is_running never called
  }

  if seat.is_read() or seat.member.is_retired() { return }
  seat.is_running = @run.is_running(seat.member.name)

  // A faulty vote may be huge, and after a seal, reading on would use up the next round's time.
  seat.posting = vote_files.find(@run, round, seat.member.name, () => {
    if @run.is_sealed(round) { fail AlreadySealed {} }
  })
}
