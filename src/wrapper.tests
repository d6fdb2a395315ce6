import server/scenarios {
  CommandResult, main_host, read_file, run_command, start_command, wait, write_file,
}
import ./rehearsal {
  agreed_state, all_exit_with, deadline_of, start_copy, wait_until, with_init, with_run,
}

with scenarios

test "copies that are started apart complete the run" {
  with_run("a b c", 3, () => {
    a = start_copy("a")
    wait(3s)
    expect all_exit_with(0, [a, start_copy("b"), start_copy("c")])
    expect run_command("state run") == CommandResult { stdout: "0123" }
  })
}

test "an outvoted copy's next step starts from the agreed state" {
  with_run("a b c", 2, () => {
    faulty = start_copy("c", each("wrong", "crash", "hang"))
    expect all_exit_with(0, [start_copy("a"), start_copy("b"), faulty])
    expect read_file("run/round-000002/c.output") == "012"
  })
}

test "the whole of a probation is served, which is 3 rounds unless init says otherwise" {
  (option, length) = each(("", 3), ("--probation 1", 1), ("--probation 5", 5))

  // c lapses in round 1, and is sound from then on. When b dissents, a majority needs c.
  sound_rounds = each(length - 1, length)
  with_init("a b c --rounds {sound_rounds + 2} {option}", () => {
    b = start_copy("b", "{"ok ".repeat(sound_rounds + 1)} wrong")
    copies = [start_copy("a"), b, start_copy("c", "wrong")]
    expect all_exit_with(if sound_rounds == length { 0 } else { 1 }, copies)
  })
}

test "without a majority everyone halts, and a restart doesn't go on" {
  with_run("a b c", 3, () => {
    halt = "vote: HALTED: round 2 had no majority\n"
    copies = [start_copy("a"), start_copy("b", "ok wrong"), start_copy("c", "ok crash")]
    expect all_exit_with(1, copies) and copies.all(process => process.stderr() == halt)

    expect all_exit_with(1, [start_copy("b"), start_copy("c")])
    expect read_file("run/round-000003/deadline.json") is none
    expect run_command("state run") == CommandResult { exit_code: 1, stdout: "01", stderr: halt }
  })
}

test "a damaged plan or initial state is reported" {
  with_run("a b c", 2, () => {
    file = each("run/plan.json", "run/initial-state")
    write_file(file, "1")
    shown = run_command("state run")
    expect shown.exit_code == 2 and shown.stdout == "" and shown.stderr.contains(file)
  })
}

test "a damaged decision is an error, and its round isn't decided again" {
  with_run("a b c", 2, () => {
    expect all_exit_with(0, [start_copy("a"), start_copy("b"), start_copy("c")])
    file = "run/round-000002/decision.json"
    of_another_round = read_file("run/round-000001/decision.json") else panic("it was sealed")
    damage = each("", of_another_round[..100], of_another_round[..])
    write_file(file, damage)

    ended = run_command(each("run run a calc", "record run", "state run"))
    expect ended.exit_code == 2 and ended.stderr.contains("is damaged")
    expect not ended.stdout.contains("round 2") and read_file(file) == damage
  })
}

test "a restarted copy doesn't vote twice" {
  with_run("a b c", 1, () => {
    first = start_copy("a", each("wrong", "crash"))
    wait(1s)
    first.signal(:kill)
    wait(100ms)
    expect all_exit_with(1, [start_copy("a"), start_copy("b")])
    expect agreed_state() == "0"
  })
}

test "a stranger, or a second wrapper for one copy, is turned away" {
  with_run("a b c", 1, () => {
    a = start_copy("a")
    wait(1s)
    expect run_command("run run a calc")
      == CommandResult { exit_code: 2, stderr: "vote: a wrapper for a is already running\n" }
    expect run_command("run run d calc")
      == CommandResult { exit_code: 2, stderr: "vote: \"d\" isn't on the roster\n" }
    expect all_exit_with(1, [a])
  })
}

test "a machine that's out of watches still completes the run" {
  with_run("a b c", 2, () => {
    main_host().edit_disk((edit disk) => { disk.max_watches = 0 })
    expect all_exit_with(0, [start_copy("a"), start_copy("b"), start_copy("c", "slow")])
  })
}

test "without watches, a short deadline doesn't make a sound copy late" {
  with_run("a b c", 1, () => {
    main_host().edit_disk((edit disk) => { disk.max_watches = 0 })
    expect run_command("init brisk a b c --rounds 5 --deadline 200ms").exit_code == 0
    a = start_command("run brisk a calc")
    wait(50ms)
    expect all_exit_with(0, [
      a,
      start_command("run brisk b calc"),
      start_command("run brisk c calc"),
    ])
    expect a.stdout().count("3 of 3 agreed") == 5
  })
}

test "a copy that finishes just before the deadline isn't excluded" {
  (options, first, later) = each(("", 65s, 5s), ("--deadline 2s --start-within 3s", 5s, 2s))
  with_init("a b c --rounds 2 {options}", () => {
    copies = [
      start_copy("a"),
      start_copy("b"),
      start_copy("c", "{(first - 80ms).ms()} {(later - 80ms).ms()}"),
    ]
    wait(first)
    expect all_exit_with(0, copies)
    expect copies[0].stdout().count("3 of 3 agreed") == 2
  })
}

test "a vote counts if it comes just before the deadline, and not if it comes just after" {
  with_run("a b c", 1, () => {
    a = start_copy("a")
    wait(1s)

    // A frozen wrapper doesn't seal at the deadline, so it finds even a late vote.
    if each(true, false) { a.signal(:stop) }

    // As on a real disk, a file's time can be a few milliseconds behind the clock.
    is_in_time = each(true, false)
    wait_until(deadline_of(1) + if is_in_time { -2ms } else { 10ms })
    write_file("run/round-000001/b.output", "01")
    a.signal(:cont)
    expect all_exit_with(if is_in_time { 0 } else { 1 }, [a])
  })
}

test "a wrapper's vote counts exactly if it's in the folder by the deadline" {
  (options, told) = each(("", "a voted"), ("--max-output 0", "a failed"))
  step_ms = each(130..=160)
  with_init("a --rounds 1 --deadline 200ms --start-within 0s", () => {
    a = start_command("run run a {options} -- calc {step_ms}")
    wait(100ms)
    wait_until(deadline_of(1))
    is_in_time =
      ["output", "failure"].any(kind => read_file("run/round-000001/a.{kind}") is not none)
    if step_ms is 130 | 160 { expect is_in_time == (step_ms == 130) }  // So the edge is covered.

    expect a.wait_for_exit(1m) is not none
    expect a.stdout().contains(if is_in_time { told } else { "a cast no vote in time" })
  })
}

test "a deadline may be as good as forever" {
  with_run("a", 1, () => {
    expect run_command("init patient a --rounds 1 --deadline 300000000h").exit_code == 0
    expect run_command("run patient a calc").exit_code == 0
  })
}
