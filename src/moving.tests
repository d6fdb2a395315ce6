// A run's name comes to stand for another run while its wrappers play.
import file_details
import io
import server/scenarios { run_command, start_command, wait, write_file }
import ./rehearsal {
  all_exit_with, hold_at_each_operation, start_copy, tamper, with_init, with_run,
}

with scenarios

test "a run that's moved aside for another still has all its time in each round" {
  with_init("a b c --rounds 5 --deadline 1s", () => {
    copies = [
      start_copy("a", "880 0 880 0 880"),
      start_copy("b", "880 30 880 30 880"),
      start_copy("c", "880 30 880 30 880"),
    ]
    wait(300ms)
    tamper(() => io.rename("run", "old"))
    expect run_command("init run a --rounds 5").exit_code == 0
    expect all_exit_with(0, [start_copy("a")]) and all_exit_with(0, copies)
    expect copies[0].stdout().count("3 of 3 agreed") == 5
  })
}

type Move = renamed | swapped | link_repointed

test "however and whenever a run is moved, its wrapper notices the last vote at once" {
  set_time_limit(120s)
  with_run("a b", 1, () => {
    write_file("other/round-000001/deadline.json", "")
    tamper(() => file_details.make_symlink("run", "link"))
    move = each(Move.all)
    (old_name, new_name) = if move is :link_repointed { ("link", "run") } else { ("run", "old") }
    a = start_command("run {old_name} a calc slow")
    wait(500ms)

    started = Clock.now()
    held = hold_at_each_operation(
      60,
      () => wait(each(3s, 3125ms)),
      _ => tamper(() => {
        if move is :link_repointed {
          io.remove("link")
          file_details.make_symlink("other", "link")
        } else {
          io.rename("run", "old")
          if move is :swapped { io.rename("other", "run") }
        }
      }),
      // By now it has waited for a change, so all that leads up to that has been covered.
      is_far_enough: () => Clock.now() - started > 750ms,
    )

    expect held.meanwhile is not none
    write_file("{new_name}/round-000001/b.output", "01")
    expect a.wait_for_exit(100ms) == 0
  })
}
