// What one faulty copy leaves in the run's folder mustn't stop the sound ones.
import io
import server/scenarios { wait, write_file }
import ./rehearsal { agreed_state, all_exit_with, make_unreadable, start_copy, tamper, with_run }

with scenarios

test "an unreadable vote from a copy on probation stops nobody" {
  with_run("a b c", 3, () => {
    sound = [start_copy("a", "ok slow"), start_copy("b", "ok slow")]
    _ = start_copy("c", "wrong")
    wait(600ms)
    make_unreadable("run/round-000002/c.output")
    expect all_exit_with(0, sound) and agreed_state() == "0123"
  })
}

test "junk in the place of one copy's lock stops no other" {
  with_run("a b c", 2, () => {
    tamper(() => io.make_folders("run/wrappers/c.lock"))
    expect all_exit_with(0, [start_copy("a"), start_copy("b")])
  })
}
