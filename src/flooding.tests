// Whatever a step writes to standard error, its wrapper's log gets just the start of it.
import io
import tasks
import unix
import server/scenarios { run_command }
import ./main

with scenarios

fn chatter(size: Size) -> Text { "0123456789\n".repeat(size / 11 + 1).first_bytes(size) }

// Logs `size` bytes, `piece` at a time.
fn noisy_step(size: Size, piece: Size, ending: Str) -> u8 {
  for chunk in chatter(size).bytes.chunks(piece) {
    if Stderr.write(chunk) is not :done { return 1 }
  }

  if ending == "hang" { _ = tasks.sleep(1h) }
  io.write_stdout("1") catch _ { return 1 }
  if ending == "crash" { 7 } else { 0 }
}

test "the log gets exactly the first 1,048,576 bytes, one notice of any more, and the same vote" {
  set_time_limit(120s)
  size = each(0, 1, 1_048_575, 1_048_576, 1_048_577, 2_500_000)
  piece = each(9999, 65_536, 2_500_000)
  (ending, told) = each(("ok", "a voted"), ("crash", "exited with 7"), ("hang", "no vote in time"))
  scenarios.run(
    main.main,
    autostart: false,
    other_programs: _ => noisy_step(size, piece, ending),
    () => {
      expect run_command("init run a --rounds 1").exit_code == 0
      ended = run_command("run run a --max-output 1 -- calc")
      expect ended.stdout.contains(told)

      passed_on = chatter(min(size, 1_048_576))
      expect ended.stderr.starts_with(passed_on)
      rest = ended.stderr[passed_on.size..].trim_suffix("vote: HALTED: round 1 had no majority\n")
      if size > 1_048_576 {
        expect rest.starts_with("\nvote: ") and rest.count("\n") == 2 and rest.contains("dropped")
      } else {
        expect rest == ""
      }
    },
  )
}
