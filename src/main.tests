import json
import server/scenarios { CommandResult, check_all_or_nothing, read_file, run_command, write_file }

with scenarios

fn with_tool(scene: fn()) {
  scenarios.run(main, autostart: false, files: [("seed", "0")], scene)
}

test "a new run holds its initial state, and isn't complete" {
  with_tool(() => {
    expect run_command("init run a b c --rounds 2 --state seed") == CommandResult {}
    expect run_command("state run")
      == CommandResult { exit_code: 3, stdout: "0", stderr: "vote: round 1 isn't decided yet\n" }
  })
}

test "init doesn't replace a run" {
  with_tool(() => {
    expect run_command("init run a b c --rounds 2 --state seed").exit_code == 0
    expect run_command("init run d --rounds 2").exit_code == 2
    expect run_command("state run").stdout == "0"
  })
}

test "init refuses a bad plan" {
  with_tool(() => {
    arguments = each("", "a a b", "a ../b c", "a --rounds 0", "a --probation 0", "a --deadline 0s")
    expect run_command("init run --rounds 1 {arguments}").exit_code == 2
    expect run_command("state run").exit_code == 2
  })
}

test "init saves --retire-after, even if the run is too short for it" {
  with_tool(() => {
    limit = each(1, 3, Int.max_value())
    expect run_command("init run a b c --rounds 2 --retire-after {limit}") == CommandResult {}
    saved = read_file("run/plan.json") else panic("there's a run")
    expect json.decode_saved<Plan>(saved).retire_after == limit
  })
}

test "init makes no run unless --retire-after is a whole number of at least 1" {
  with_tool(() => {
    given = each(" 0", " -1", " 1.5", " 2s", " never", "=", "")
    ended = run_command("init run a b c --rounds 2 --retire-after{given}")
    expect ended.exit_code == 2 and ended.stderr.contains("--retire-after")
    expect read_file("run/plan.json") is none
  })
}

test "init names the first bad line in a file of faults, and makes no run" {
  with_tool(() => {
    write_file("drill", "# c twice in round 6\n6-8 c late\n\n6 b crash\n4-6 c stuck\n10 a crash\n")
    expect run_command("init run a b c --rounds 9 --faults drill") == CommandResult {
      exit_code: 2,
      stderr: "vote: --faults: line 5: that copy already has a fault in that round\n",
    }

    expect read_file("run/plan.json") is none
  })
}

test "a file of faults has to be there, and only its comments may be other than UTF-8" {
  with_tool(() => {
    init_run = "init run a --rounds 1 --faults drill"
    expect run_command(init_run).exit_code == 2
    write_file("drill", concat(["#", [0xff], "\n1 a crash", [0xff]]))
    expect run_command(init_run).stderr.contains("line 2")
    write_file("drill", concat(["#", [0xff], "\n1 a crash"]))
    expect run_command(init_run) == CommandResult {}
  })
}

test "a plan from before faults and retirement has neither" {
  saved = `{"roster": ["a"], "initial_state": "`
    + digest.of("")
    + `", "rounds": 1, "probation": 3, "deadline_ms": 3000, "start_within_ms": 0}`
  expect json.decode_saved<Plan>(saved).faults.is_empty()
  expect json.decode_saved<Plan>(saved).retire_after is none
}

test "a damaged plan or initial state is reported" {
  with_tool(() => {
    expect run_command("init run a b c --rounds 2 --state seed").exit_code == 0
    file = each("run/plan.json", "run/initial-state")
    write_file(file, "1")
    shown = run_command("state run")
    expect shown.exit_code == 2 and shown.stdout == "" and shown.stderr.contains(file)
  })
}

test "whatever fails, a run is created whole or not at all" {
  with_tool(() => check_all_or_nothing("init run a --rounds 2 --state seed", reads: ["state run"]))
}
