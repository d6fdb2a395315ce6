import system { FakeDisk }
import unix
import ./run_folder { open_to_read, two_votes_in }

with Fs, Disk, FileInfo, FileControl = FakeDisk.new(), Process = unix.FakeProcess.new()

test "a vote outlasts a power cut, with its time, and no draft is left" {
  // The disk's clock may tick between saving the draft and renaming it.
  _ = tasks.sleep(1ms * each(0..10))
  posted = find(two_votes_in(), 1, "b") else panic("b has voted")
  Disk.restart(each(0..10))
  expect find(open_to_read("run"), 1, "b") == posted
  expect not io.exists("run/wrappers/b.draft")
}

test "a failure is a vote, and a folder or a link isn't" {
  run = two_votes_in()
  if each(true, false) {
    io.make_folders("run/round-000001/c.output")
  } else {
    file_details.make_symlink("a.output", "run/round-000001/c.output")
  }

  expect find(run, 1, "c") is none
  lock = run.join("c")
  post(run, lock, 1, :failure("it exited with 1"), run.open_round(lock, 1))
  expect find(run, 1, "c")?.vote == Vote.failure("it exited with 1")
}

test "a vote that can't be read isn't taken for a missing one" {
  run = two_votes_in()
  Fs.denied = ["run/round-000001/a.output"]
  expect find(run, 1, "a") fails io.Error { reason: :denied, .. }
}

test "a failure that's too long to go in a decision counts as unreadable" {
  run = two_votes_in()
  why = "x".repeat(each(4096, 4097))
  io.save("run/round-000001/c.failure", why)
  vote = find(run, 1, "c")?.vote
  expect if why.size == 4096 { vote == Vote.failure(why) } else { vote is some(:unreadable(_)) }
}
