// Runs the operator's calculation, which reads a state and prints the next.
import exec
import ./plan { Name }
import ./step_log

pub data Step { command: Command, max_output_bytes: Size? }

// A step's output is held in memory, on the machine that the sound copies share.
fn default_output_limit(state_bytes: Size) -> Int { max(64 * 1024 * 1024, 2 * state_bytes) }

pub type Attempt = output(List<u8>) | failure(why: Text) | out_of_time

// Fails if the step can't be started. That's no fault of the calculation, so it isn't a vote.
pub fn Step.run(self, name: Name, round: Int, state: [u8], time_left: Duration) -> Attempt {
  claim before exec.run(timeout: limit, input: given) { limit == time_left and given == state }
  claim if succeeds and result is :output(printed) {
    last exec.run returned finished and finished.output_if_ok() is some(whole) and printed == whole
  }

  claim if succeeds and result is :out_of_time {
    time_left <= 0s or any exec.run failed problem { problem.result.status is :timed_out }
  }

  if time_left <= 0s { return :out_of_time }
  step_log.capture(round, log => @run_with_log(name, round, state, time_left, log))
}

fn Step.run_with_log(
  self,
  name: Name,
  round: Int,
  state: [u8],
  time_left: Duration,
  log: exec.Stdio,
) -> Attempt {
  options = exec.Start {
    error: log,
    // Nothing that a step starts outlives it. The wait is for the tail of a pipeline.
    group: :tree(100ms),
    env: [
      exec.Variable { name: "VOTE_COPY", value: name },
      exec.Variable { name: "VOTE_ROUND", value: "{round}" },
    ],
  }

  output_limit: Int = @max_output_bytes else default_output_limit(state.size)
  ended = exec.run(
    @command,
    options,
    timeout: time_left,
    max_output_bytes: output_limit,
    input: state,
    stop: exec.StopOptions { grace: 0s },  // Any grace would come out of the next round's time.
  ) catch e {
    return match e.result.status {
      :timed_out => :out_of_time
      :too_large => :failure("it printed over {output_limit} bytes")
      :needs_terminal => :failure("it tried to use the terminal")
      :exited(_) | :killed(_) => :failure(why_failed(e.result.status))
      :not_runnable | :failed(_) | :canceled => fail e
    }
  }

  if ended.output_if_ok() is some(output) {
    :output(output)
  } else {
    :failure(why_failed(ended.status))
  }
}

fn why_failed(status: exec.ExitStatus) -> Text {
  match status {
    :exited(0) => "it left a process running"
    :exited(code) => "it exited with {code}"
    :killed(signal) => "it was killed by signal {signal}"
    else => panic("the step ended by itself")
  }
}
