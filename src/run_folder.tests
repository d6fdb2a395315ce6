import system { FakeDisk }
import tasks
import unix
import ./creation
import ./ballots { Vote }
import ./decision { Seat, decide }
import ./schedule { Entry, Fault }
import ./step { Attempt }
import ./vote_files

with Fs, Disk, FileInfo, FileControl = FakeDisk.new(), Process = unix.FakeProcess.new()

fn output(text: Str) -> Attempt { :output(copy text.bytes) }

// A run in whose first round a and b have posted x.
pub fn two_votes_in() -> RunFolder {
  roster: List<Name> = ["a", "b", "c"]
  initial_state = digest.of("")
  creation.create(
    "run",
    Plan { roster, initial_state, rounds: 2, probation: 1, deadline: 5s, start_within: 0s },
    "",
  )
  run = open_to_edit("run")
  for name in roster[..2] {
    lock = run.join(name)
    vote_files.post(run, lock, 1, output("x"), run.open_round(lock, 1))
  }

  run
}

fn RunFolder.seal_as(self, name: Name) {
  lock = @join(name)
  seats = Progress(@plan).members
    .map(member => Seat { member, posting: vote_files.find(self, 1, member.name) })
  @seal(lock, decide(1, seats, @open_round(lock, 1), name))
}

test "a plan reads back as it was saved" (
  rounds: plan.Positive,
  probation: plan.Positive,
  deadline_ms: plan.Positive,
  start_within_ms: Size,
  fault: Fault,
) {
  saved = Plan {
    roster: ["c", "a", "b"],
    initial_state: digest.of("0"),
    rounds,
    probation,
    deadline: Duration.from_ms(deadline_ms),
    start_within: Duration.from_ms(start_within_ms),
    faults: [Entry { name: "a", first: 1, last: rounds, fault }],
  }

  creation.create("run", saved, "0")
  expect open_to_edit("run").plan == saved and open_to_read("run").plan == saved
}

test "the first deadline, vote and seal stand" {
  run = two_votes_in()
  lock = run.join("a")
  deadline = run.open_round(lock, 1)
  _ = tasks.sleep(1s)
  expect run.open_round(lock, 1) == deadline

  vote_files.post(run, lock, 1, output("y"), deadline)
  expect vote_files.find(run, 1, "a")?.vote == Vote.output(digest.of("x"))

  run.seal_as("b")
  run.seal_as("c")
  expect run.read_decision(1)?.sealed_by == "b"
}

test "a round stays open for the plan's deadline, and round 1 for the time to start as well" {
  creation.create("patient", Plan { ..two_votes_in().plan, deadline: 7s, start_within: 1m }, "")
  run = open_to_edit("patient")
  (round, allowed) = each((1, 67s), (2, 7s), (1000, 7s))
  lock = run.join("a")
  before = Clock.now()
  deadline = run.open_round(lock, round)
  expect before + allowed <= deadline <= Clock.now() + allowed
}

test "a copy whose lock can't be examined isn't taken for dead" {
  run = two_votes_in()
  expect not run.is_running("a")
  Fs.denied = ["run/wrappers/a.lock"]
  expect run.is_running("a")
}

test "the agreed state is loaded from any backer that still holds it" {
  run = two_votes_in()
  run.seal_as("c")
  var latest = Progress(run.plan)
  expect run.follow(edit latest) is not none

  io.save("run/round-000001/a.output", "y")
  expect run.load(latest.agreed) == "x".bytes
  io.remove("run/round-000001/b.output")
  expect run.load(latest.agreed) fails e and "{e}".contains("no copy of the agreed state")
}

test "a round whose decision was removed isn't decided again" {
  run = two_votes_in()
  run.seal_as("a")
  _ = run.open_round(run.join("a"), 2)
  io.remove("run/round-000001/decision.json")
  expect run.read_decision(1) fails e and "{e}".contains("it's gone")
}

test "a decision that has been read outlasts a power cut, though its sealer never synced it" {
  run = two_votes_in()
  run.seal_as("a")
  io.rename("run/round-000001/decision.json", "run/draft")
  io.rename("run/draft", "run/round-000001/decision.json", durable: false)
  told = run.read_decision(1) else panic("it was sealed")

  Disk.restart(each(0..10))
  expect open_to_read("run").read_decision(1) == told
}

test "no round after the first lists the run's folder, even if a step keeps scratch files there" {
  creation.create("long", Plan { ..two_votes_in().plan, roster: ["a"], rounds: 5 }, "")
  before = Fs.list.calls.size
  run = open_to_edit("long")
  expect Fs.list.calls.size > before

  lock = run.join("a")
  has_scratch_files = each(false, true)
  var latest = Progress(run.plan)
  while latest.phase is :open(round) {
    so_far = Fs.list.calls.size
    expect run.follow(edit latest) is none
    deadline = run.open_round(lock, round)
    _ = tasks.sleep(1s)
    if has_scratch_files { io.save("long/scratch", "") }
    vote_files.post(run, lock, round, output("x"), deadline)
    seats = latest.members.map(member => Seat { member, posting: vote_files.find(run, round, "a") })
    run.seal(lock, decide(round, seats, deadline, "a"))
    expect run.follow(edit latest) is not none
    expect round == 1 or Fs.list.calls.size == so_far
  }
}
