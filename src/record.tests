import json
import server/scenarios { remove_file, run_command, wait, write_file }
import ./rehearsal {
  all_exit_with, make_unreadable, record_text, shown, start_copy, tamper, with_init, with_run,
}

with scenarios

test "the record follows a copy through exclusion, a lapse and its return" {
  with_run("a b c", 5, () => {
    faulty = start_copy("c", "wrong crash")
    expect all_exit_with(0, [start_copy("a", "ok ok ok ok hang"), start_copy("b"), faulty])
    expect record_text() == """
      roster: a b c (a majority is 2)
      round 1: 2 of 3 agreed on {shown("01")}
        a voted {shown("01")}
        b voted {shown("01")}
        c voted {shown("0X")}: EXCLUDED, reloads the agreed state, 2 rounds to serve
      round 2: 2 of 3 agreed on {shown("012")}
        a voted {shown("012")}
        b voted {shown("012")}
        c (on probation, not counted) failed (it exited with 7): probation starts again, 2 rounds to serve
      round 3: 2 of 3 agreed on {shown("0123")}
        a voted {shown("0123")}
        b voted {shown("0123")}
        c (on probation, not counted) voted {shown("0123")}: 1 round to serve
      round 4: 2 of 3 agreed on {shown("01234")}
        a voted {shown("01234")}
        b voted {shown("01234")}
        c (on probation, not counted) voted {shown("01234")}: RETURNS
      round 5: 2 of 3 agreed on {shown("012345")}
        a cast no vote in time: EXCLUDED, reloads the agreed state, 2 rounds to serve
        b voted {shown("012345")}
        c voted {shown("012345")}
      """
    expect faulty.stdout().lines().size == 5 and faulty.stdout().lines()[3].ends_with("RETURNS")
  })
}

test "a late vote is shown, and doesn't save a round that nobody had sealed" {
  with_run("a b c", 1, () => {
    first = start_copy("a")
    wait(1s)
    first.signal(:kill)
    expect record_text().ends_with("round 1: not decided yet\n  a voted {shown("01")}")

    wait(5s)
    tamper(() => io.save("run/round-000001/b.output", "01"))

    expect all_exit_with(1, [start_copy("c")])
    expect record_text() == """
      roster: a b c (a majority is 2)
      round 1: HALTED without a majority
        a voted {shown("01")}
        b cast no vote in time [late: voted {shown("01")}]
        c cast no vote in time
      """
    expect run_command("record run").exit_code == 1
  })
}

test "an open round lists the outputs and failures so far, whichever round it is" {
  round = each(1..=3)
  with_run("a b c d", 3, () => {
    earlier = "ok ".repeat(round - 1)
    for (name, behavior) in [("a", "hang"), ("b", "ok"), ("c", "wrong"), ("d", "crash")] {
      _ = start_copy(name, "{earlier}{behavior}")
    }

    wait(1s)
    state = "012".first_bytes(round)
    expect record_text().ends_with("""
      round {round}: not decided yet
        b voted {shown("{state}{round}")}
        c voted {shown("{state}X")}
        d failed (it exited with 7)
      """)
    expect run_command("record run").exit_code == 3
  })
}

// Plays round 1, in which c is excluded, and leaves round 2 with no deadline and no votes.
fn exclude_c() {
  copies = [start_copy("a", "ok hang"), start_copy("b", "ok hang"), start_copy("c", "wrong hang")]
  wait(1s)
  for process in copies { process.signal(:kill) }
  remove_file("run/round-000002/deadline.json")
}

test "an open round doesn't show a majority that needs a copy on probation" {
  with_run("a b c", 3, () => {
    exclude_c()
    write_file("run/round-000002/deadline.json", `"2100-01-01T00:00:00Z"`)
    for name in ["a", "c"] { write_file("run/round-000002/{name}.output", "2\n") }
    expect record_text().ends_with("""
      round 2: not decided yet
        a voted 53c234e5e847
        c (on probation, not counted) voted 53c234e5e847
      """)
    expect run_command("record run").exit_code == 3
  })
}

test "an open round marks its late votes" {
  with_run("a b c", 3, () => {
    exclude_c()
    write_file("run/round-000002/deadline.json", `"2020-01-01T00:00:03Z"`)
    write_file("run/round-000002/b.output", "2\n")
    write_file("run/round-000002/c.failure", "it exited with 7\n")
    expect record_text().ends_with("""
      round 2: not decided yet
        b cast no vote in time [late: voted 53c234e5e847]
        c (on probation, not counted) cast no vote in time [late: failed (it exited with 7)]
      """)
  })
}

test "whoever posts whatever, and whenever, its line is the same before and after a halt" {
  name = each("b", "c")
  (is_late, is_readable) = (each(true, false), each(true, false))
  file: Path = "run/round-000002/{name}.{each("output", "failure")}"
  with_run("a b c", 3, () => {
    exclude_c()
    write_file("run/round-000002/deadline.json", json.encode(Clock.now() + 1s))
    wait(if is_late { 1100ms } else { 800ms })
    write_file("{file}", "2")
    if not is_readable { make_unreadable(file) }
    wait(1s)

    line = copy record_text().lines().last() else panic("there's a record")
    expect line.starts_with("  {name} ")
    expect line.contains("(on probation, not counted)") == (name == "c")
    expect line.contains("cast no vote in time [late: ") == is_late

    // A round isn't halted while a vote that would count can't be read.
    is_in_doubt = name == "b" and not is_late and not is_readable
    expect all_exit_with(if is_in_doubt { 2 } else { 1 }, [start_copy("a")])
    expect record_text().lines().last_items(3).has(line)
  })
}

test "no vote is late in a round that has no deadline yet" {
  with_run("a b c", 3, () => {
    exclude_c()
    wait(1m)
    write_file("run/round-000002/b.output", "2\n")
    expect record_text().ends_with("round 2: not decided yet\n  b voted 53c234e5e847")
    expect run_command("record run").exit_code == 3
  })
}

test "a damaged deadline is the same error for record as for run, even with no votes" {
  with_run("a b c", 3, () => {
    exclude_c()
    write_file("run/round-000002/deadline.json", each("", "null", `"soon"`))
    ended = run_command("record run")
    expect ended.exit_code == 2 and ended.stderr.contains("is damaged")
    expect ended.stderr == run_command("run run a calc").stderr
  })
}

test "an output or a failure that comes after the seal is added to its line, and changes no other" {
  with_run("a b c", 2, () => {
    expect all_exit_with(0, [start_copy("a"), start_copy("b")])
    var expected = record_text().lines().map(line => "{line}")

    // c is on probation in round 2.
    round = each(1, 2)
    (file, contents, told) = each(
      ("c.output", "01", "voted {shown("01")}"),
      ("c.failure", "it exited with 7\n", "failed (it exited with 7)"),
    )

    write_file("run/round-00000{round}/{file}", contents)
    expected[4 * round] += " [late: {told}]"
    expect record_text() == expected.join("\n")
  })
}

test "the record names the wrapper that sealed a round" {
  with_run("a b c", 1, () => {
    expect all_exit_with(1, [start_copy("b")])
    expect run_command("record run").stdout.contains("HALTED without a majority, sealed by b\n")
  })
}

test "a vote that's altered or removed after the seal is shown as it was cast, and flagged" {
  with_run("a", 1, () => {
    expect all_exit_with(0, [start_copy("a")])
    file = "run/round-000001/a.output"
    if each(true, false) { write_file(file, "02") } else { remove_file(file) }
    expect record_text().ends_with("a voted {shown("01")} [its file has changed since]")
  })
}

test "a vote that can no longer be read is flagged, and hides no later line" {
  with_run("a", 2, () => {
    expect all_exit_with(0, [start_copy("a")])
    var expected = record_text().lines().map(line => "{line}")
    make_unreadable("run/round-000001/a.output")
    expected[2] += " [its file can't be read now]"
    expect record_text() == expected.join("\n")
  })
}

test "a failure's text can't add a line to the record" {
  expect describe_vote(:failure("x\nround 2: forged")).lines().size == 1
}

test "a planned fault's mark ends its own copy's line, in run and in record" {
  with_run("a b c", 4, faults: "1 c late\n2 c flip 0\n3 b silent", scene: () => {
    c = start_copy("c", "ok crash")
    expect all_exit_with(1, [start_copy("a"), start_copy("b"), c])
    expect record_text() == """
      roster: a b c (a majority is 2)
      round 1: 2 of 3 agreed on {shown("01")}
        a voted {shown("01")}
        b voted {shown("01")}
        c cast no vote in time: EXCLUDED, reloads the agreed state, 2 rounds to serve [late: voted {shown("01")}] [planned: late]
      round 2: 2 of 3 agreed on {shown("012")}
        a voted {shown("012")}
        b voted {shown("012")}
        c (on probation, not counted) failed (it exited with 7): probation starts again, 2 rounds to serve [planned: flip 0]
      round 3: HALTED without a majority
        a voted {shown("0123")}
        b cast no vote in time [planned: silent]
        c (on probation, not counted) voted {shown("0123")}
      """
    expect c.stdout().lines().map(line => "{line.cut('[').1 else ""}")
      == ["planned: late]", "planned: flip 0]", ""]
  })
}

test "an open round marks its planned faults, and has no line for a copy that has posted nothing" {
  with_run("a b c", 2, faults: "1 a stuck\n1 c silent\n2 b crash", scene: () => {
    for name in ["a", "b", "c"] { _ = start_copy(name) }
    wait(1s)
    expect record_text().ends_with("""
      round 1: not decided yet
        a voted {shown("0")} [planned: stuck]
        b voted {shown("01")}
      """)
  })
}

test "a retired copy's last line keeps its notes and marks, and no later round lists it" {
  options = "--rounds 3 --retire-after 1 --deadline 2s --start-within 0s --faults drill"
  with_init("a b c {options}", drill: "1-3 c late", scene: () => {
    others = [start_copy("a"), start_copy("b", "ok ok hang")]
    c = start_copy("c")
    expect all_exit_with(4, [c])
    expect c.stdout()
      == "round 1: 2 of 3 agreed on {shown("01")}; c cast no vote in time: RETIRED [planned: late]\n"

    wait(1s)
    for round in [2, 3] { write_file("run/round-00000{round}/c.output", "0123") }
    agreed_rounds = """
      roster: a b c (a majority is 2)
      round 1: 2 of 3 agreed on {shown("01")}
        a voted {shown("01")}
        b voted {shown("01")}
        c cast no vote in time: RETIRED [late: voted {shown("01")}] [planned: late]
      round 2: 2 of 2 agreed on {shown("012")}
        a voted {shown("012")}
        b voted {shown("012")}
      """
    expect record_text() == "{agreed_rounds}\nround 3: not decided yet\n  a voted {shown("0123")}"

    expect all_exit_with(1, others)
    expect record_text() == """
      {agreed_rounds}
      round 3: HALTED without a majority
        a voted {shown("0123")}
        b cast no vote in time
      """
  })
}
