import cli
import exec
import io
import ./creation
import ./digest
import ./plan { Name, Plan, Positive, Roster }
import ./presence
import ./progress { Phase, Progress }
import ./record
import ./report
import ./run_folder { RunFolder }
import ./schedule { Schedule }
import ./step { Step }
import ./step_log
import ./vote_files
import ./wrapper

// Votes and decisions are written only by exclusive creation. This says nothing of what a step
// does.
claim never uses files except [
  files.read,
  exec.run,
  io.Folder.open_to_edit,
  io.Folder.make_folders,
  io.Folder.sync,
  creation.create,
  presence.acquire,
  RunFolder.add_round_folder,
  RunFolder.publish,
  vote_files.publish,
]

// So the claims on `Wrapper.play` cover every step, vote and seal.
claim never uses programs except [wrapper.Wrapper.play, Exec.standard_stream]
claim never uses RunFolder.publish except [wrapper.Wrapper.play]
claim never uses vote_files.publish except [wrapper.Wrapper.play]

// Lets redundant copies of a calculation vote on each round through shared files.
type Action =
  | init(folder: cli.File, copies: Roster, InitOptions)  // create a run's folder
  // take part as one copy. Put -- before the step, which reads a state and prints the next
  | run(folder: cli.File, name: Name, step: cli.Setting, arguments: List<Text>, RunOptions)
  | record(folder: cli.File)  // print every vote, exclusion, return and retirement
  | report(folder: cli.File)  // print what came of each fault, planned or not
  | state(folder: cli.File)   // print the latest agreed state

data InitOptions {
  rounds: Positive,         // how many rounds to play
  state: cli.File?,         // the state before round 1, which is otherwise empty
  probation: Positive = 3,  // how many rounds in a row an excluded copy has to match
  // retire a copy for good once it has lapsed in this many rounds in a row
  retire_after: Positive?,
  deadline: Duration = 5s,  // how long a round stays open
  start_within: Duration = 1m,  // extra time in round 1, for starting the other wrappers
  faults: cli.File?,  // plan faults, with lines such as "2 gamma flip 12" or "5-7 beta silent"
}
  where deadline >= 1ms, "--deadline must be at least 1ms",
    start_within >= 0s, "--start-within can't be negative"

data RunOptions {
  // count it as a failure if the step prints more than this.
  // The default is 67108864, or twice the size of the step's state if that's more
  max_output: Size?,
}

Action is cli.Cli
RunOptions is cli.Cli { max_output as "--max-output BYTES" }

// How long a wrapper that has finished waits for a stalled log, however short its rounds were.
const min_log_patience = 5s

const halted_code: u8 = 1
const error_code: u8 = 2
const unfinished_code: u8 = 3
const retired_code: u8 = 4

fn init(path: Path, roster: Roster, options: InitOptions) {
  claim before creation.create(_, saved, state) {
    saved.roster == roster
      and saved.initial_state == digest.of(state)
      and saved.rounds == options.rounds
      and saved.probation == options.probation
      and saved.retire_after == options.retire_after
      and saved.deadline == options.deadline
      and saved.start_within == options.start_within
      and if options.faults is none {
        saved.faults.is_empty()
      } else {
        schedule.parse(roster: roster, rounds: options.rounds) returned saved.faults
      }
  }

  initial_state = if options.state is some(file) { io.read(file.path()) } else { List<u8>() }
  faults: Schedule = if options.faults is some(file) {
    schedule.parse(io.read(file.path()).utf8_lossy(), roster, options.rounds)
  } else {
    []
  }

  new_plan = Plan {
    roster,
    initial_state: digest.of(initial_state),
    rounds: options.rounds,
    probation: options.probation,
    deadline: options.deadline,
    start_within: options.start_within,
    faults,
    retire_after: options.retire_after,
  }

  creation.create(path, new_plan, initial_state)
}

fn run_wrapper(run: RunFolder, name: Name, calculation: Step) -> wrapper.Ending {
  patience = max(run.plan.deadline, min_log_patience)
  step_log.write_during(patience, () => wrapper.take_part(run, name, calculation))
}

fn print_state(run: RunFolder) -> Phase {
  var latest = Progress(run.plan)
  while run.follow(edit latest) is not none {}
  io.write_stdout(run.load(latest.agreed))
  latest.phase
}

fn flush_output() {
  if Stdout.flush() is :failed(reason) { fail io.Error { path: "standard output", reason } }
}

// Only a complete run exits with 0, so a script can't take an earlier state for the final one.
fn conclude(phase: Phase) -> u8 {
  claim if succeeds { (result == 0) == (phase is :complete) }

  flush_output()
  match phase {
    :complete => 0
    :halted(round) => io.report(halted_code, "vote: HALTED: round {round} had no majority")
    :open(round) => io.report(unfinished_code, "vote: round {round} isn't decided yet")
  }
}

fn perform(action: Action) -> u8 {
  // No step runs without a limit on its output, and the default leaves room for a state to double.
  claim before exec.run(max_output_bytes: limit, input: given) {
    action is :run(_, _, _, _, options)
      and given is some(state)
      and limit == (options.max_output else max(67_108_864, 2 * state.size))
  }

  match action {
    :init(folder, copies, options) => {
      init(folder.path(), copies, options)
      0
    }
    :run(folder, name, program, arguments, options) => {
      calculation = Step {
        command: exec.any_program(program.setting(), arguments),
        max_output_bytes: options.max_output,
      }

      match run_wrapper(run_folder.open_to_edit(folder.path()), name, calculation) {
        :run_over(phase) => conclude(phase)
        :retired(round) => {
          flush_output()
          io.report(retired_code, "vote: {name} was retired in round {round}")
        }
      }
    }
    :record(folder) => conclude(record.print(run_folder.open_to_read(folder.path())))
    :report(folder) => conclude(report.print(run_folder.open_to_read(folder.path())))
    :state(folder) => conclude(print_state(run_folder.open_to_read(folder.path())))
  }
}

pub fn main() -> u8 {
  action = cli.read<Action>("vote") catch e { return cli.report(e) }
  perform(action) catch e { io.report(error_code, "vote: {e}") }
}
