// Rounds are deleted from a run that has a later one.
import io
import server/scenarios { read_file, run_command, wait, write_file }
import ./rehearsal {
  agreed_state, all_exit_with, files_of_run, hold_at_each_operation, start_copy, tamper, with_run,
}

with scenarios

fn delete_rounds(rounds: [Int]) {
  tamper(() => {
    for round in rounds { io.remove_tree("run/round-00000{round}") }
  })
}

// Any one or more of the rounds up to `last`.
fn each_choice_of_rounds(last: Int) -> List<Int> {
  first = each(1..=last)
  var chosen: List<Int> = [first]
  for round in first + 1..=last {
    if each(false, true) { chosen.push(round) }
  }

  chosen
}

test "whichever rounds are missing, every command answers as if only the first of them were" {
  with_run("a", 5, () => {
    expect all_exit_with(0, [start_copy("a")])
    missing = each_choice_of_rounds(4)
    command = each("run run a calc", "record run", "report run", "state run")
    delete_rounds(missing[..1])
    refusal = run_command(command)
    expect refusal.exit_code == 2 and refusal.stderr.contains("gone")

    delete_rounds(missing)
    before = files_of_run()
    expect run_command(command) == refusal and files_of_run() == before
  })
}

test "a wrapper that fell behind carries on exactly if it's past the missing rounds" {
  with_run("a b c", 6, () => {
    // It's frozen in round 2, before or after it has voted.
    others = [start_copy("a", "ok slow"), start_copy("b")]
    c = start_copy("c", each("ok slow", "ok ok"))
    wait(700ms)
    c.signal(:stop)
    expect all_exit_with(0, others)

    missing = each_choice_of_rounds(5)
    delete_rounds(missing)
    c.signal(:cont)
    if missing.first_where(round => round >= 2) is some(round) {
      expect all_exit_with(2, [c]) and c.stdout().lines().size == round - 1
      expect c.stderr().contains("round-00000{round}/decision.json") and c.stderr().contains("gone")
    } else {
      expect all_exit_with(0, [c])
    }

    after = files_of_run()
    expect not missing.any(round => after.has("round-00000{round}"))
  })
}

test "wherever a wrapper is frozen, it doesn't decide a deleted round again" {
  set_time_limit(120s)
  with_run("a b c", 4, () => {
    c = start_copy("c")
    held = hold_at_each_operation(
      150,
      () => c.wait_for_exit(2m),
      _ => {
        expect all_exit_with(0, [start_copy("a"), start_copy("b")])
        delete_rounds([2, 3])
        lost: Path = each("run/round-000001", "run/round-000001/decision.json")
        tamper(() => io.remove_tree(lost))
      },
      is_far_enough: () => read_file("run/round-000001/c.output") is not none,
    )

    expect held.outcome == 2 and c.stderr().contains("gone")
    expect read_file("run/round-000001/decision.json") is none
  })
}

test "other names in the run's folder aren't taken for later rounds" {
  with_run("a", 5, () => {
    name = each("round-000003.old", "round-3", "round-0000003", "round-", "round-999999", "000003")
    write_file("run/{name}/notes", "")
    expect all_exit_with(0, [start_copy("a")]) and agreed_state() == "012345"
  })
}
