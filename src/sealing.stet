// Waits until a round is due, and seals it unless another wrapper does so first.
import error
import ./ballots { Member }
import ./decision { Seat, decide, has_known_vote, is_due }
import ./plan { Positive }
import ./presence { CopyLock }
import ./round_watch { RoundWatch }
import ./run_folder { RunFolder }
import ./vote_files

type AlreadySealed {}

// One pass over the seats whose votes haven't been read yet.
data Look { began: Moment, has_read_more: Bool }

pub fn see_sealed(
  run: RunFolder,
  lock: CopyLock,
  round: Positive,
  members: [Member],
  deadline: Moment,
) {
  claim before is_due(_, closes, _) { closes == deadline }
  claim before decide(_, _, closes, _) { closes == deadline }
  claim before RunFolder.seal(_, _, proposal) {
    last is_due returned true
      and decide(deadline: deadline) returned proposal
      and proposal.round == round
      and proposal.ballots.map(ballot => ballot.member) == members
      and not proposal.is_in_doubt()
  }

  // A round is decided on what was found in its folder. It only goes without a copy's vote if that
  // was still missing or unreadable after the deadline, or the copy is retired, or is on probation
  // and dead.
  claim before decide(_, seen, _, _) {
    last Clock.now returned time and every seat in seen {
      is_as_found(round, seat)
        and is_fresh(round, seat)
        and if not has_known_vote(seat) and time < deadline {
          seat.member.retired_in is not none
            or (seat.member.probation_left > 0 and not seat.is_running)
        }
    }
  }

  // A copy that came back while the other votes were being read isn't cut off before the deadline.
  claim before decide(_, seen, _, _) {
    last Clock.now returned time
      and every seat in seen { time >= deadline or is_seen_last(round, seat) }
  }

  // The watch lasts until after the seal, which would otherwise wait for it to close.
  var watch = RoundWatch(run, round)
  seats = wait_until_due(run, round, members, deadline, edit watch) catch AlreadySealed(_) {
    return
  }

  proposal = decide(round, seats, deadline, lock.name)
  if proposal.is_in_doubt() {
    fail error.other("round {round} has no majority so far, and a vote that can't be read")
  }

  run.seal(lock, proposal)
}

// Returns the seats that the round is to be decided on.
fn wait_until_due(
  run: RunFolder,
  round: Positive,
  members: [Member],
  deadline: Moment,
  edit watch: RoundWatch,
) -> List<Seat> {
  var seats = members.map(member => Seat { member })
  loop {
    invariant every seat in seats { is_as_found(round, seat) }

    check_not_sealed(run, round)
    run.check_while_waiting(round)
    look = look_at_all(run, round, edit seats)
    match next_move(seats, look, deadline) {
      :wait => watch.wait(deadline - look.began)
      :look_again => {}
      :decide => return seats
    }
  }
}

type Move = wait | look_again | decide

fn next_move(seats: [Seat], look: Look, deadline: Moment) -> Move {
  if not is_due(seats, deadline, look.began) { return :wait }

  // Reading takes time, in which a copy that was found dead may have come back.
  if look.has_read_more and look.began < deadline { :look_again } else { :decide }
}

fn look_at_all(run: RunFolder, round: Positive, edit seats: [Seat]) -> Look {
  // The time is read first. If it's past the deadline, the look then finds every timely vote.
  var look = Look { began: Clock.now(), has_read_more: false }
  for at, edit seat in seats {
    invariant every i, other in seats { other == (old seats)[i] or is_as_found(round, other) }
    invariant every i in 0..at { is_fresh(round, seats[i]) }
    invariant look.has_read_more or every i in 0..at { is_seen_last(round, seats[i]) }

    if seat.is_read() { continue }
    look_at(run, round, edit seat)
    if seat.is_read() { look.has_read_more = true }
  }

  look
}

fn look_at(run: RunFolder, round: Positive, edit seat: Seat) {
  // In the other order, a copy that voted and died in between would seem never to have voted.
  claim if succeeds {
    after RunFolder.is_running(_, name) returned _ {
      vote_files.find(_, round, name) returned seat.posting
    }
  }

  // Nothing that a retired copy leaves in the folder can slow a round down, or stop it.
  claim if old seat.member.retired_in is not none {
    succeeds and vote_files.find never called and RunFolder.is_running never called
  }

  if seat.member.is_retired() { return }
  seat.is_running = run.is_running(seat.member.name)

  // A faulty vote may be huge, and after a seal, reading on would use up the next round's time.
  seat.posting = vote_files.find(run, round, seat.member.name, () => check_not_sealed(run, round))
}

fn check_not_sealed(run: RunFolder, round: Positive) {
  if run.is_sealed(round) { fail AlreadySealed {} }
}

// Any vote that the seat has was found in the round's folder, under that copy's name.
spec fn is_as_found(round: Positive, seat: Seat) -> Bool {
  seat.posting is none or vote_files.find(_, round, seat.member.name) returned seat.posting
}

// A seat with no known vote has been looked at since the clock was last read, unless it's retired.
spec fn is_fresh(round: Positive, seat: Seat) -> Bool {
  has_known_vote(seat)
    or seat.member.retired_in is not none
    or after Clock.now returned _ {
      vote_files.find(_, round, seat.member.name) returned seat.posting
        and RunFolder.is_running(_, seat.member.name) returned seat.is_running
    }
}

// A seat with no known vote has been looked at since the last readable vote was found, unless it's
// retired. So a copy that came back while that was being read has been seen running.
spec fn is_seen_last(round: Positive, seat: Seat) -> Bool {
  has_known_vote(seat)
    or seat.member.retired_in is not none
    or after vote_files.find returned some(other) {
      other.vote is :unreadable(_)
        or (vote_files.find(_, round, seat.member.name) returned seat.posting
          and RunFolder.is_running(_, seat.member.name) returned seat.is_running)
    }
}
