// A wrapper is held up before each of its file operations in turn, while the round's folder
// changes.
import io
import server/scenarios { run_command, wait, write_file }
import ./rehearsal {
  deadline_of, hold_at_each_operation, record_text, shown, start_copy, tamper, wait_until, with_run,
}

with scenarios

// Runs a's wrapper to its end, and calls `change` while it's held up. Returns its exit code.
fn run_a_around(change: concurrent fn()) -> Int? {
  started = Clock.now()
  held = hold_at_each_operation(
    100,
    () => start_copy("a").wait_for_exit(2m),
    _ => change(),
    // By now it has waited for a change, so one whole look at the votes has been covered.
    is_far_enough: () => Clock.now() - started > 250ms,
  )

  expect held.meanwhile is not none
  held.outcome
}

// Leaves round 1 open with a's vote in it, and no wrapper running.
fn post_first_vote() {
  a = start_copy("a")
  wait(1s)
  a.signal(:kill)
}

test "a vote that comes in time counts, even if the sealer is held up past the deadline" {
  with_run("a b c", 1, () => {
    post_first_vote()
    exit_code = run_a_around(() => {
      write_file("run/round-000001/b.output", "01")
      wait_until(deadline_of(1) + 1s)
    })

    expect exit_code == 0
  })
}

test "a copy on probation that votes and then dies is credited with its vote" {
  with_run("a b c", 2, () => {
    others = [start_copy("a"), start_copy("b")]
    c = start_copy("c", "wrong hang")
    wait(500ms)
    c.signal(:stop)
    for other in others { other.signal(:kill) }
    exit_code = run_a_around(() => {
      write_file("run/round-000002/c.output", "012")
      c.signal(:kill)
      expect c.wait_for_exit(100ms) is not none
    })

    expect exit_code == 0
    expect record_text().ends_with("voted {shown("012")}: 1 round to serve")
  })
}

test "what's written over a vote after the deadline doesn't count" {
  with_run("a b c", 1, () => {
    post_first_vote()
    write_file("run/round-000001/b.output", "0X")
    exit_code = run_a_around(() => {
      wait_until(deadline_of(1) + 1s)
      tamper(() => io.open_to_write("run/round-000001/b.output").write_at(0, "01"))
    })

    expect exit_code == 1
  })
}

test "a run that moves on while it's being read isn't taken to be damaged" {
  with_run("a", 2, () => {
    held =
      hold_at_each_operation(40, () => run_command("state run"), _ => run_command("run run a calc"))
    expect held.meanwhile is none or held.meanwhile?.exit_code == 0
    expect (held.outcome.exit_code, held.outcome.stdout[..]) is (3, "0") | (0, "012")
  })
}

test "the record never shows a late vote as a good one, even if the round opens as it's read" {
  with_run("a b c", 1, () => {
    held = hold_at_each_operation(40, record_text, _ => {
      post_first_vote()
      wait_until(deadline_of(1) + 1s)
      write_file("run/round-000001/b.output", "01")
    })

    shown_then = held.outcome
    if held.operation == 1 {
      expect shown_then.contains("b cast no vote in time [late: voted")
    }

    expect shown_then.contains("not decided yet") and not shown_then.contains("b voted")
  })
}
