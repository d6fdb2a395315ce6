import exec { FakeExec, FakeStreams, Script, Scripts }

with Exec, Scripts = FakeExec.new(), Net = FakeStreams.new()

fn attempt(script: Script) -> Attempt {
  Exec.register("calc", script)
  Step { command: exec.any_program("calc"), max_output_bytes: 4 }.run("a", 1, "0", 5s)
}

test "only a step that succeeds in time has an output" {
  expect attempt(Script { steps: [:read_to_end, :stdout("1")] }) == :output(copy "1".bytes)
}

test "what a failed step printed is dropped" {
  expect attempt(Script { steps: [:read_to_end, :stdout("1")], code: 3 })
    == :failure("it exited with 3")
}

test "a step that hangs is stopped" {
  expect attempt(Script { steps: [:stdout("1"), :sleep(1h)] }) == :out_of_time
}

test "a step that babbles is stopped" {
  expect attempt(Script { steps: [:stdout("12345")] }) == :failure("it printed over 4 bytes")
}

test "exactly the limit is allowed, and one byte more fails without waiting for the step" {
  expect attempt(Script { steps: [:read_to_end, :stdout("1234")] }) == :output(copy "1234".bytes)
  expect attempt(Script { steps: [:stdout("12345"), :sleep(1h)] })
    == :failure("it printed over 4 bytes")
}

test "a step that can't be started isn't a vote" {
  expect attempt(Script { runnable: false }) fails exec.RunError { .. }
}
