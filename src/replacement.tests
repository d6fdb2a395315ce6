// Another run takes the place of one whose wrappers are still alive.
import file_details
import io
import system
import server/scenarios { run_command, wait }
import ./rehearsal {
  all_exit_with, files_of_run, hold_at_each_operation, start_copy, tamper, with_init, with_run,
  with_run,
}

with scenarios

const options = "--rounds 2 --deadline 400ms --start-within 0s"

// Leaves a new run in the same folder, which hasn't begun, is in its first round or is over.
fn start_again(roster: Str) {
  tamper(() => {
    for name in io.list_names("run") { io.remove_tree("run/{name}") }
  })

  expect run_command("init run {roster} {options} --state seed").exit_code == 0
  played: Duration = each(none, 100ms, 5s) else return
  successor = start_copy("a", "100")
  wait(played)
  successor.signal(:kill)
  wait(100ms)
}

test "wherever a wrapper is frozen, it leaves alone a new run with the same options and seed" {
  set_time_limit(120s)

  // Alone on the roster it would agree, and as one of three it would halt the run.
  roster = each("a", "a b c")
  with_init("{roster} {options}", () => {
    leftover = start_copy("a")
    held = hold_at_each_operation(
      300,
      () => leftover.wait_for_exit(2m),
      _ => {
        old_run = files_of_run()
        start_again(roster)
        (old_run, files_of_run())
      },
    )

    (old_run, new_run) = held.meanwhile else return

    // Until it has made this folder, it may yet join the new run.
    if not old_run.has("wrappers") { return }

    expect files_of_run() == new_run
    announced = leftover.stdout().lines().size
    expect announced <= old_run.count((name, _) => name.ends_with("decision.json"))
    expect held.outcome == 2 and leftover.stderr().contains("replaced")
  })
}

type Way = emptied | removed | contents_moved | plan_overwritten

test "a wrapper that's waiting leaves at once, however the new run came" {
  with_run("a b c", 2, faults: each("", "1 a late"), scene: () => {
    a = start_copy("a")
    wait(1s)
    expect run_command("init next a b c --rounds 10 --state seed").exit_code == 0
    way = each(Way.all)
    tamper(() => {
      io.make_folders("old")
      match way {
        :emptied => for name in io.list_names("run") { io.remove_tree("run/{name}") }
        :removed => io.remove_tree("run")
        :contents_moved => for name in io.list_names("run") {
          io.rename("run/{name}", "old/{name}")
        }
        :plan_overwritten => {}
      }

      io.make_folders("run")
      plan = io.open_to_write("run/plan.json")
      plan.resize(0)
      plan.add(io.read("next/plan.json"))
    })

    expect a.wait_for_exit(500ms) == 2 and a.stderr().contains("replaced") and a.stdout() == ""
  })
}

test "touching the plan or changing its mode makes no new run" {
  with_run("a", 2, () => {
    a = start_copy("a", "slow")
    wait(500ms)
    now = system.FileTime.of(Clock.now())
    tamper(() => file_details.set_times("run/plan.json", now, now))
    tamper(() => file_details.chmod("run/plan.json", 0o400))
    expect all_exit_with(0, [a])
  })
}
