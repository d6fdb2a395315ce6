import server/scenarios { CommandResult, main_host, read_file, run_command, start_command, wait }
import ./rehearsal { agreed_state, all_exit_with, start_copy, with_init, with_run }

with scenarios

test "copies that are started apart complete the run" {
  with_run("a b c", 3, () => {
    a = start_copy("a")
    wait(3s)
    expect all_exit_with(0, [a, start_copy("b"), start_copy("c")])
    expect run_command("state run") == CommandResult { stdout: "0123" }
  })
}

test "an outvoted copy's next step starts from the agreed state" {
  with_run("a b c", 2, () => {
    faulty = start_copy("c", each("wrong", "crash", "hang"))
    expect all_exit_with(0, [start_copy("a"), start_copy("b"), faulty])
    expect read_file("run/round-000002/c.output") == "012"
  })
}

test "the whole of a probation is served, which is 3 rounds unless init says otherwise" {
  (option, length) = each(("", 3), ("--probation 1", 1), ("--probation 5", 5))

  // c lapses in round 1, and is sound from then on. When b dissents, a majority needs c.
  sound_rounds = each(length - 1, length)
  with_init("a b c --rounds {sound_rounds + 2} {option}", () => {
    b = start_copy("b", "{"ok ".repeat(sound_rounds + 1)} wrong")
    copies = [start_copy("a"), b, start_copy("c", "wrong")]
    expect all_exit_with(if sound_rounds == length { 0 } else { 1 }, copies)
  })
}

test "without a majority everyone halts, and a restart doesn't go on" {
  with_run("a b c", 3, () => {
    halt = "vote: HALTED: round 2 had no majority\n"
    copies = [start_copy("a"), start_copy("b", "ok wrong"), start_copy("c", "ok crash")]
    expect all_exit_with(1, copies) and copies.all(process => process.stderr() == halt)

    expect all_exit_with(1, [start_copy("b"), start_copy("c")])
    expect read_file("run/round-000003/deadline.json") is none
    expect run_command("state run") == CommandResult { exit_code: 1, stdout: "01", stderr: halt }
  })
}

test "a restarted copy doesn't vote twice" {
  with_run("a b c", 1, () => {
    first = start_copy("a", "wrong")
    wait(1s)
    first.signal(:kill)
    wait(100ms)
    expect all_exit_with(1, [start_copy("a"), start_copy("b")])
    expect agreed_state() == "0"
  })
}

test "a stranger, or a second wrapper for one copy, is turned away" {
  with_run("a b c", 1, () => {
    a = start_copy("a")
    wait(1s)
    expect run_command("run run a calc")
      == CommandResult { exit_code: 2, stderr: "vote: a wrapper for a is already running\n" }
    expect run_command("run run d calc")
      == CommandResult { exit_code: 2, stderr: "vote: \"d\" isn't on the roster\n" }
    expect all_exit_with(1, [a])
  })
}

test "a machine that's out of watches still completes the run" {
  with_run("a b c", 2, () => {
    main_host().edit_disk((edit disk) => { disk.max_watches = 0 })
    expect all_exit_with(0, [start_copy("a"), start_copy("b"), start_copy("c", "slow")])
  })
}

test "without watches, a short deadline doesn't make a sound copy late" {
  with_run("a b c", 1, () => {
    main_host().edit_disk((edit disk) => { disk.max_watches = 0 })
    expect run_command("init brisk a b c --rounds 5 --deadline 200ms").exit_code == 0
    a = start_command("run brisk a calc")
    wait(50ms)
    expect all_exit_with(0, [
      a,
      start_command("run brisk b calc"),
      start_command("run brisk c calc"),
    ])
    expect a.stdout().count("3 of 3 agreed") == 5
  })
}

test "a deadline may be as good as forever" {
  with_run("a", 1, () => {
    expect run_command("init patient a --rounds 1 --deadline 300000000h").exit_code == 0
    expect run_command("run patient a calc").exit_code == 0
  })
}
