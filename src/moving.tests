// A run's name comes to stand for another run while its wrappers play.
import io
import server/scenarios { run_command, wait }
import ./rehearsal { all_exit_with, start_copy, tamper, with_init }

with scenarios

test "a run that's moved aside for another still has all its time in each round" {
  with_init("a b c --rounds 5 --deadline 1s", () => {
    copies = [
      start_copy("a", "880 0 880 0 880"),
      start_copy("b", "880 30 880 30 880"),
      start_copy("c", "880 30 880 30 880"),
    ]
    wait(300ms)
    tamper(() => io.rename("run", "old"))
    expect run_command("init run a --rounds 5").exit_code == 0
    expect all_exit_with(0, [start_copy("a")]) and all_exit_with(0, copies)
    expect copies[0].stdout().count("3 of 3 agreed") == 5
  })
}
