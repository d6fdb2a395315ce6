import server/scenarios { CommandResult, run_command, wait, write_file }
import ./rehearsal { all_exit_with, start_copy, with_init, with_run }

with scenarios

test "each lapse is paired with its copy's next return" {
  with_run("a b c", 9, faults: "1 c flip 0\n2 c crash\n8 c late", scene: () => {
    b = start_copy("b", "ok ok ok ok wrong")
    expect all_exit_with(0, [start_copy("a"), b, start_copy("c", "ok ok ok ok ok ok ok ok hang")])
    expect run_command("report run") == CommandResult {
      stdout: """
        round 1: c flip 0: outvoted, returned in round 4
        round 2: c crash: outvoted, returned in round 4
        round 5: b UNPLANNED dissent: outvoted, returned in round 7
        round 8: c late: outvoted, still out
        round 9: c UNPLANNED absence: outvoted, still out
        a: backed 9 of 9, excluded 0
        b: backed 6 of 9, excluded 1
        c: backed 3 of 9, excluded 2
        played 3 of 3 planned faults

        """,
    }
  })
}

test "during a run, the report leaves out the open round but counts its planned faults" {
  with_run("a b c", 4, faults: "1 c stuck\n2 c crash\n3-4 b silent", scene: () => {
    for name in ["a", "b", "c"] {
      _ = start_copy(name, "ok {if name == "a" { "hang" } else { "ok" }}")
    }

    wait(1s)
    expect run_command("report run") == CommandResult {
      exit_code: 3,
      stdout: """
        round 1: c stuck: outvoted, still out
        a: backed 1 of 1, excluded 0
        b: backed 1 of 1, excluded 0
        c: backed 0 of 1, excluded 1
        played 1 of 4 planned faults

        """,
      stderr: "vote: round 2 isn't decided yet\n",
    }
  })
}

test "the longest ranges are added up exactly, and copies are listed in roster order" {
  last = Int.max_value()
  with_init(
    "b a --rounds {last} --faults drill",
    drill: "1-{last} a late\n1-{last} b late",
    scene: () => {
      expect run_command("report run").stdout == """
        b: backed 0 of 0, excluded 0
        a: backed 0 of 0, excluded 0
        played 0 of 18446744073709551614 planned faults

        """
    },
  )
}

test "a damaged decision or deadline is the same error for report as for record" {
  with_run("a b c", 3, faults: "1 c crash", scene: () => {
    for name in ["a", "b", "c"] { _ = start_copy(name, "ok ok hang") }
    wait(1s)
    (file, lines) = each(("round-000002/decision.json", 0), ("round-000003/deadline.json", 5))
    write_file("run/{file}", "")
    ended = run_command("report run")
    expect ended.exit_code == 2 and ended.stderr == run_command("record run").stderr
    expect ended.stdout.lines().size == lines
  })
}

test "a retirement ends the lapses since the copy's last return, and it has no later findings" {
  options = "--rounds 6 --probation 1 --retire-after 2 --faults drill"
  with_init("a b c {options}", drill: "1 c stuck\n4-6 c silent", scene: () => {
    c = start_copy("c", "ok ok wrong")
    expect all_exit_with(1, [start_copy("a"), start_copy("b", "ok ok ok ok ok crash")])
    expect all_exit_with(4, [c])
    expect run_command("report run").stdout == """
      round 1: c stuck: outvoted, returned in round 2
      round 3: c UNPLANNED dissent: outvoted, retired in round 4
      round 4: c silent: outvoted, retired in round 4
      round 6: b UNPLANNED failure: run halted
      a: backed 5 of 6, excluded 0
      b: backed 5 of 6, excluded 0
      c: backed 0 of 6, excluded 2, retired in round 4
      played 2 of 4 planned faults

      """
  })
}
