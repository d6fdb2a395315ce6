// Making a run: with each option, in a folder that's already there, and while others use it.
import file_details
import io
import json
import sim
import server/scenarios {
  CommandResult, check_all_or_nothing, main_host, power_loss, read_file, run_command, write_file,
}
import ./main
import ./plan { Plan }
import ./rehearsal { hold_at_each_operation, on_machine, tamper }

with scenarios

// The working folder, /here, starts empty. Each copy's name is also a state, in /tmp.
fn with_tool(scene: fn()) {
  scenarios.run(main.main, autostart: false, files: [("/tmp/a", "a"), ("/tmp/b", "b")], () => {
    tamper(() => io.remove("data"))  // Every simulated machine comes with this folder.
    scene()
  })
}

fn init(folder: Str, name: Str) -> Text { "init {folder} {name} --rounds 1 --state /tmp/{name}" }

test "a new run holds its initial state, and isn't complete" {
  with_tool(() => {
    expect run_command("init run a b c --rounds 2 --state /tmp/a") == CommandResult {}
    expect run_command("state run")
      == CommandResult { exit_code: 3, stdout: "a", stderr: "vote: round 1 isn't decided yet\n" }
  })
}

test "init doesn't replace a run" {
  with_tool(() => {
    expect run_command("init run a b c --rounds 2 --state /tmp/a").exit_code == 0
    expect run_command("init run d --rounds 2").exit_code == 2
    expect run_command("state run").stdout == "a"
  })
}

test "init refuses a bad plan" {
  with_tool(() => {
    arguments = each("", "a a b", "a ../b c", "a --rounds 0", "a --probation 0", "a --deadline 0s")
    expect run_command("init run --rounds 1 {arguments}").exit_code == 2
    expect run_command("state run").exit_code == 2
  })
}

test "init saves --retire-after, even if the run is too short for it" {
  with_tool(() => {
    limit = each(1, 3, Int.max_value())
    expect run_command("init run a b c --rounds 2 --retire-after {limit}") == CommandResult {}
    saved = read_file("run/plan.json") else panic("there's a run")
    expect json.decode_saved<Plan>(saved).retire_after == limit
  })
}

test "init makes no run unless --retire-after is a whole number of at least 1" {
  with_tool(() => {
    given = each(" 0", " -1", " 1.5", " 2s", " never", "=", "")
    ended = run_command("init run a b c --rounds 2 --retire-after{given}")
    expect ended.exit_code == 2 and ended.stderr.contains("--retire-after")
    expect read_file("run/plan.json") is none
  })
}

test "init names the first bad line in a file of faults, and makes no run" {
  with_tool(() => {
    write_file("drill", "# c twice in round 6\n6-8 c late\n\n6 b crash\n4-6 c stuck\n10 a crash\n")
    expect run_command("init run a b c --rounds 9 --faults drill") == CommandResult {
      exit_code: 2,
      stderr: "vote: --faults: line 5: that copy already has a fault in that round\n",
    }

    expect read_file("run/plan.json") is none
  })
}

test "a file of faults has to be there, and only its comments may be other than UTF-8" {
  with_tool(() => {
    init_run = "init run a --rounds 1 --faults drill"
    expect run_command(init_run).exit_code == 2
    write_file("drill", concat(["#", [0xff], "\n1 a crash", [0xff]]))
    expect run_command(init_run).stderr.contains("line 2")
    write_file("drill", concat(["#", [0xff], "\n1 a crash"]))
    expect run_command(init_run) == CommandResult {}
  })
}

test "whatever fails, a run is created whole or not at all" {
  with_tool(() => {
    check_all_or_nothing("init run a --rounds 2 --state /tmp/a", reads: ["state run"])
  })
}

// Which folder this is, whatever its name, and what's in it.
fn look_in(folder: Path) -> (Int, List<Text>) {
  on_machine(() => {
    (file_details.metadata_of(io.Folder.open_to_read(folder)).inode, io.list_names(folder))
  })
}

// An empty folder, and one of the ways to name it.
fn each_empty_folder() -> (Path, Text) {
  if each(true, false) {
    return ("/here", each(".", "./", "/here", "/here/", "../here"))
  }

  tamper(() => {
    io.make_folders("g")
    file_details.make_symlink("g", "link")
  })

  ("/here/g", each("g", "g/", "g/.", "./g", "g/../g", "/here/g", "link", "link/."))
}

test "an empty folder itself gets the run, however it's named" {
  with_tool(() => {
    (folder, name) = each_empty_folder()
    (inode, _) = look_in(folder)
    expect run_command(init(name, "a")) == CommandResult {}
    expect look_in(folder) == (inode, ["initial-state", "plan.json"])
    expect run_command("state {name}").stdout == "a"
  })
}

test "a folder with anything in it is refused and left as it was, however it's named" {
  with_tool(() => {
    (folder, name) = each_empty_folder()
    file = "{folder}/{each("notes", ".hidden", "inner/notes", "initial-state", "plan.json")}"
    write_file(file, "mine")
    mode = each(0o755, 0o555)
    tamper(() => file_details.chmod(folder, mode))
    before = look_in(folder)

    refused = run_command(init(name, "a"))
    expect refused.exit_code == 2 and refused.stderr.ends_with("it already exists\n")
    expect look_in(folder) == before and read_file(file) == "mine"
  })
}

test "whatever fails, an empty folder gets a whole run or none, and init can be tried again" {
  with_tool(() => check_all_or_nothing(init(".", "a"), reads: ["state .", "record ."]))
}

test "a run outlasts a power cut, even in a folder that had only just been made" {
  with_tool(() => {
    tamper(() => io.make_folders("g", durable: false))
    expect run_command(init(each("g", "g/.", "/here/g/"), "a")) == CommandResult {}
    power_loss()
    expect run_command("state g").stdout == "a"
  })
}

test "an init that fills the disk leaves the folder empty" {
  with_tool(() => {
    write_file("/tmp/a", "a".repeat(100_000))
    main_host().edit_disk((edit disk) => { disk.free_bytes = 50_000 })
    expect run_command(init(".", "a")).exit_code == 2
    expect look_in("/here").1.is_empty()
  })
}

test "an init that's killed at any point leaves nothing in the next one's run" {
  with_tool(() => {
    _ = hold_at_each_operation(100, () => run_command(init(".", "a")), sim.kill)

    had_finished = read_file("plan.json") is not none
    expect run_command(init(".", "b")).exit_code == if had_finished { 2 } else { 0 }
    expect run_command("state .").stdout == if had_finished { "a" } else { "b" }
    expect look_in("/here").1 == ["initial-state", "plan.json"]
  })
}

// Holds `first` up before one of its file operations, and runs `second` meanwhile.
fn each_race(first: Str, second: Str) -> (CommandResult, CommandResult) {
  held = hold_at_each_operation(100, () => run_command(first), _ => run_command(second))
  (held.outcome, held.meanwhile else run_command(second))
}

test "of two inits that race, exactly one succeeds, with its own plan and state" {
  with_tool(() => {
    (name, other_name) = each((".", "/here"), ("new", "./new"))
    (a, b) = each_race(init(name, "a"), init(other_name, "b"))
    expect (a.exit_code, b.exit_code) is (0, 2) | (2, 0)

    winner = if a.exit_code == 0 { "a" } else { "b" }
    expect run_command("record {name}").stdout.starts_with("roster: {winner} ")
    expect run_command("state {name}").stdout == winner
  })
}

test "nobody sees half of a new run" {
  with_tool(() => {
    name = each(".", "new")
    before = run_command("state {name}")
    (made, seen) = each_race(init(name, "a"), "state {name}")
    expect made == CommandResult {}
    expect seen == before or (seen.exit_code == 3 and seen.stdout == "a")
  })
}
