// Real wrappers play runs that retire a copy.
import server/scenarios { CommandResult, power_loss, read_file, run_command, wait, write_file }
import ./rehearsal {
  agreed_state, all_exit_with, babble, files_of_run, shown, start_copy, with_run,
}

with scenarios

test "a hung or frozen copy only delays the rounds up to its retirement" {
  with_run("a b c", 9, retire_after: 2, scene: () => {
    others = [start_copy("a"), start_copy("b")]
    c = start_copy("c", "hang ".repeat(9))
    wait(1s)
    if each(false, true) { c.signal(:stop) }

    // Round 2 ends after 7 s, and one more deadline would make it 9.
    wait(7500ms)
    expect others.all(process => process.exit_code() == 0) and agreed_state() == "0123456789"

    c.signal(:cont)
    expect all_exit_with(4, [c]) and c.stdout().lines().size == 2
  })
}

test "a retired wrapper exits with 4, even in the last round, or restarted after a halt" {
  (rounds, b_script, exit_code) = each((2, "", 0), (3, "", 0), (3, "ok ok wrong", 1))
  with_run("a b c", rounds, retire_after: 2, scene: () => {
    c = start_copy("c", "wrong crash")
    expect all_exit_with(exit_code, [start_copy("a"), start_copy("b", b_script)])
    expect all_exit_with(4, [c]) and c.stderr() == "vote: c was retired in round 2\n"
    expect run_command("run run c calc")
      == CommandResult { exit_code: 4, stdout: c.stdout(), stderr: c.stderr() }
    expect run_command("state run").exit_code == exit_code
  })
}

test "a retired wrapper that's restarted during the run posts nothing" {
  with_run("a b c", 2, retire_after: 1, scene: () => {
    others = [start_copy("a", "ok slow"), start_copy("b")]
    expect all_exit_with(4, [start_copy("c", "wrong")]) and all_exit_with(4, [start_copy("c")])
    expect others[0].exit_code() is none
    expect all_exit_with(0, others) and read_file("run/round-000002/c.output") is none
  })
}

test "the count of lapses outlasts a power cut" {
  with_run("a b c", 3, retire_after: 2, scene: () => {
    for name in ["a", "b"] { _ = start_copy(name) }
    _ = start_copy("c", "wrong hang")
    wait(500ms)
    power_loss()

    c = start_copy("c", "ok wrong")
    expect all_exit_with(0, [start_copy("a"), start_copy("b")]) and all_exit_with(4, [c])
  })
}

test "a vote in a retired copy's name doesn't break a tie" {
  with_run("a b c", 2, retire_after: 1, scene: () => {
    others = [start_copy("a", "ok slow"), start_copy("b", "ok wrong")]
    expect all_exit_with(4, [start_copy("c", "wrong")])
    wait(500ms)
    write_file("run/round-000002/c.output", "012")
    expect all_exit_with(1, others) and agreed_state() == "01"
  })
}

test "no time goes on reading a huge vote in a retired copy's name" {
  with_run("a b c", 2, retire_after: 1, scene: () => {
    a = start_copy("a")
    _ = start_copy("b", "ok hang")
    expect all_exit_with(4, [start_copy("c", "wrong")])
    wait(500ms)
    write_file("run/round-000002/c.output", babble())
    write_file("run/round-000002/b.output", "012")
    wait(200ms)
    expect a.exit_code() == 0
  })
}

test "retiring copies doesn't shrink the majority that's needed" {
  (c_script, exit_code, state) = each(("ok ok", 0, "012"), ("ok wrong", 1, "01"))
  with_run("a b c d e", 2, retire_after: 1, scene: () => {
    remaining = [start_copy("a"), start_copy("b"), start_copy("c", c_script)]
    expect all_exit_with(4, [start_copy("d", "wrong"), start_copy("e", "crash")])
    expect all_exit_with(exit_code, remaining) and agreed_state() == state
  })
}

test "a copy that's restarted while the others' votes are being read isn't retired" {
  set_time_limit(120s)
  with_run(each("a b c", "b a c", "b c a"), 2, retire_after: 2, scene: () => {
    a = start_copy("a", "crash")
    wait(500ms)
    a.signal(:kill)
    others = [start_copy("b", "ok babble"), start_copy("c", "ok babble")]
    while files_of_run().count((name, _) => name.ends_with(".output")) < 4 { wait(10ms) }

    // Reading each of those two votes takes 300 ms.
    wait(each(0ms, 100ms, 200ms))
    restarted = start_copy("a", "ok babble")
    expect all_exit_with(0, others) and all_exit_with(0, [restarted])
    expect restarted.stdout().ends_with("voted {shown(babble())}: 1 round to serve\n")
  })
}
