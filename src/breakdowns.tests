// Wrappers die or freeze, and the machine fails. Planned faults are in injection.tests.
import server/scenarios { HostProcess, power_loss, read_file, run_command, wait }
import ./rehearsal { agreed_state, all_exit_with, record_text, shown, start_copy, with_run }

with scenarios

test "a wrapper that's killed or frozen is excluded, catches up and returns" {
  with_run("a b c", 8, () => {
    pace = "slow ".repeat(8)
    others = [start_copy("a", pace), start_copy("b", pace)]
    var victim = start_copy("c", pace)
    is_killed = each(true, false)
    wait(1500ms)
    victim.signal(if is_killed { :kill } else { :stop })
    wait(4s)
    if is_killed { victim = start_copy("c", pace) } else { victim.signal(:cont) }

    expect all_exit_with(0, others) and all_exit_with(0, [victim])
    expect record_text().count("EXCLUDED") == 1 and record_text().count("RETURNS") == 1
    expect record_text().contains("round 8: 3 of 3 agreed on {shown("012345678")}")
  })
}

test "a dead copy costs one deadline, and not one in each round" {
  with_run("a b c", 6, () => {
    copies = [start_copy("a"), start_copy("b")]
    wait(7s)
    expect copies.all(process => process.exit_code() == 0)
  })
}

test "a wrapper that freezes at any moment holds nobody up, and undoes nothing" {
  set_time_limit(120s)
  with_run("a b c", 1, () => {
    others = [start_copy("a"), start_copy("b")]
    wait(1s)

    // With the others stopped, c is the one to seal, if it gets that far.
    for other in others { other.signal(:stop) }
    c = start_copy("c")
    ticks = each(0..=120)
    wait(1ms * ticks)
    c.signal(:stop)
    wait(1s)
    had_ended = c.exit_code() is not none
    if ticks == 120 { expect had_ended }  // So the whole of its life was covered.

    for other in others { other.signal(:cont) }
    expect all_exit_with(0, others)
    expect (c.exit_code() is not none) == had_ended

    sealed = read_file("run/round-000001/decision.json")
    c.signal(:cont)
    expect all_exit_with(0, [c])
    expect read_file("run/round-000001/decision.json") == sealed
  })
}

// The outcomes that these wrappers printed, as in "round 1: 2 of 3 agreed on …".
fn announced(copies: [HostProcess]) -> List<Text> {
  copies.flat_map(process => process.stdout().lines().map(line => "{line.cut(';').0}"))
}

fn play_to_the_end() -> List<HostProcess> {
  copies: List<HostProcess> = [start_copy("a"), start_copy("b"), start_copy("c", "ok wrong")]
  for process in copies { expect process.wait_for_exit(30m) is not none }
  copies
}

test "whatever fails, a decision that was announced stands, and no wrong state is agreed" {
  set_time_limit(120s)
  with_run("a b c", 2, () => {
    before = simulate(play_to_the_end)

    // The deadline passes, so a decision that was lost would be made again with fewer votes.
    power_loss()
    wait(10s)
    after = play_to_the_end()

    final_record = record_text()
    for outcome in announced(before + after) { expect final_record.contains(outcome) }
    expect not final_record.contains("its file has changed")

    ended = run_command("state run")
    expect (ended.exit_code, ended.stdout[..]) is (0, "012") | (1, "01") | (1, "0")
    expect all_exit_with(ended.exit_code, after)
  })
}
