// Helpers for tests that run real wrappers on a simulated machine.
import file_details
import io
import json
import sim
import system
import tasks
import server/scenarios {
  CommandResult, HostProcess, main_host, read_file, run_command, start_command, wait,
}
import ./digest
import ./main

// The step adds the round's number to the state. Its nth argument is how it behaves in round n,
// or else how many milliseconds it takes to give the right answer.
pub type Behavior = ok | slow | wrong | crash | hang | babble

// What a step that babbles prints. The simulated disk reads it in 300 ms.
pub fn babble() -> Text { "x".repeat(10_000_000) }

fn calculate() -> u8 {
  round = Env.get("VOTE_ROUND")?.to_int() else panic("the wrapper sets the round")
  word = "{Env.args().get(round - 1) else "ok"}"
  behavior = if word.to_int() is some(ms) {
    _ = tasks.sleep(Duration.from_ms(ms))
    Behavior.ok
  } else {
    Behavior.from_name(word) else panic("it's a behavior")
  }

  if behavior is :slow { _ = tasks.sleep(1s) }
  if behavior is :hang { _ = tasks.sleep(1h) }
  io.write_stdout(match behavior {
    :ok | :slow | :crash | :hang => concat([io.read_stdin(), "{round}"])
    :wrong => concat([io.read_stdin(), "X"])
    :babble => babble().into_bytes()
  })

  if behavior is :crash { 7 } else { 0 }
}

// Creates a run of `copies`, with the initial state 0 and a 2 s deadline. `faults` has the lines of
// a file of planned faults.
pub fn with_run(
  copies: Str,
  rounds: Int,
  scene: fn(),
  probation: Int = 2,
  retire_after: Int? = none,
  faults: Str? = none,
) {
  var options = "--rounds {rounds} --probation {probation} --deadline 2s --start-within 3s"
  if retire_after is some(lapses) { options += " --retire-after {lapses}" }
  if faults is not none { options += " --faults drill" }
  with_init("{copies} {options}", scene, drill: faults else "")
}

// Creates a run with the initial state 0, and these arguments to `init`, which may name `drill`.
pub fn with_init(arguments: Str, scene: fn(), drill: Str = "") {
  scenarios.run(
    main.main,
    autostart: false,
    files: [("seed", "0"), ("drill", drill)],
    other_programs: _ => calculate() catch _ { 1 },
    () => {
      expect run_command("init run {arguments} --state seed") == CommandResult {}
      scene()
    },
  )
}

pub fn start_copy(name: Str, behaviors: Str = "") -> HostProcess {
  start_command("run run {name} -- calc {behaviors}")
}

pub fn all_exit_with(code: Int, copies: [HostProcess]) -> Bool {
  copies.all(process => process.wait_for_exit(1m) == code)
}

pub fn deadline_of(round: Int) -> Moment {
  saved = read_file("run/round-{round.zero_pad(6)}/deadline.json") else panic("the round is open")
  json.try_decode<Moment>(saved) else panic("it's a deadline")
}

pub fn wait_until(moment: Moment) { wait(moment - Clock.now()) }

// `meanwhile` is none if the work ended before it came to that operation.
pub data Held<A, B> { operation: Int, outcome: A, meanwhile: B? }

// Runs the test once for each of the next `limit` file operations. The simulated processes are held
// up just before that one while `meanwhile` runs, and it's given the one that was about to act.
//
// So that no operation is left out, `work` has to end before the last. Work that waits never ends,
// so it gives `is_far_enough`, which has to be true by then.
pub fn hold_at_each_operation<A, B>(
  limit: Int,
  work: concurrent fn() -> A,
  meanwhile: concurrent fn(Int) -> B,
  is_far_enough: concurrent fn() -> Bool = only_at_its_end,
) -> Held<A, B> {
  operation = each(1..=limit)
  (outcome, seen) = sim.pause_at_file_operation(operation, 1m, work, caller => {
    if operation == limit { expect is_far_enough() }
    meanwhile(caller)
  })

  Held { operation, outcome, meanwhile: seen }
}

pub fn only_at_its_end() -> Bool { false }

// Works on the simulated machine's files, outside any of the program's processes.
pub fn on_machine<R: Owned>(work: fn() -> R fails io.Error) -> R {
  main_host().run_function(() => work() catch _ { panic("the disk works") })
}

// Changes those files, as an operator or a stray step might.
pub fn tamper(change: fn() fails io.Error) { on_machine(change) }

// Every name in the run's folder, with enough to tell whether its file has been touched.
pub fn files_of_run() -> Map<Text, io.Stat> {
  on_machine(() => Map.of(io.walk("run", _ => true), entry => (entry.name, entry.stat)))
}

pub fn make_unreadable(file: Path) { tamper(() => file_details.chmod(file, 0)) }

pub fn agreed_state() -> Text { run_command("state run").stdout }

// The record, without who sealed each round, which is a race.
pub fn record_text() -> Text {
  run_command("record run").stdout
    .lines()
    .map(line => "{line.cut_text(", sealed by").0}")
    .join("\n")
}

pub fn shown(state: Str) -> Text { digest.short(digest.of(state)) }
