import server/scenarios { read_file, wait, write_file }
import ./rehearsal { agreed_state, all_exit_with, deadline_of, start_copy, wait_until, with_run }

test "bits are counted from the first byte's lowest" {
  (bit, expected) = each((0, [1, 255]), (7, [128, 255]), (8, [0, 254]), (15, [0, 127]))
  expect flipped(:output([0, 255]), bit) == :output(expected.map(byte => u8(byte)))
}

test "a flip of a bit that isn't there is a failure" {
  (size, bit) = each((0, 0), (2, 16), (2, Int.max_value()))
  expect flipped(:output(List.filled(size, u8(0))), bit) == :failure("its output has no bit {bit}")
}

test "only silence changes a step's own failure, and no fault gives a stopped step a vote" (
  fault: Fault,
) {
  for attempt in [Attempt.failure("it exited with 7"), Attempt.out_of_time] {
    expect apply(fault, attempt, "0") == if fault is :silent { none } else { some(attempt) }
  }
}

// What a copy has posted in a round, whether it's an output or a failure.
fn posted(round: Int, name: Str) -> Text? {
  file = "run/round-{round.zero_pad(6)}/{name}"
  read_file("{file}.output") else read_file("{file}.failure")
}

test "a fault changes what its copy posts in its rounds, on probation too, and nothing else"
    with scenarios {
  (fault, second, third) = each(
    ("flip 9", some("032"), some("0323")),
    ("flip 24", some("its output has no bit 24\n"), some("0122")),
    ("stuck", some("01"), some("012")),
    ("crash", some("a planned crash\n"), some("a planned crash\n")),
    ("late", some("012"), some("0123")),
    ("silent", none, none),
  )
  with_run("a b c", 4, faults: "2-3 c {fault}", scene: () => {
    write_file("drill", "1 a crash")  // It's too late for this to matter.
    expect all_exit_with(0, [start_copy("a"), start_copy("b"), start_copy("c")])
    expect posted(2, "c") == second and posted(3, "c") == third
    for (round, name) in [(1, "a"), (2, "a"), (3, "b"), (1, "c"), (4, "c")] {
      expect posted(round, name) == "01234".first_bytes(round + 1)
    }
  })
}

test "a restarted wrapper applies its fault" with scenarios {
  with_run("a b c", 2, faults: "2 c flip 9", scene: () => {
    others = [start_copy("a"), start_copy("b")]
    first = start_copy("c", "ok hang")
    wait(1s)
    first.signal(:kill)
    wait(100ms)
    expect all_exit_with(0, [start_copy("c")]) and all_exit_with(0, others)
    expect posted(2, "c") == "032"
  })
}

test "a late or silent copy's wrapper still opens and seals its round" with scenarios {
  with_run("a b c", 1, faults: "1 c {each("late", "silent")}", scene: () => {
    c = start_copy("c")
    wait(1s)
    for name in ["a", "b"] { write_file("run/round-000001/{name}.output", "01") }
    expect all_exit_with(0, [c]) and agreed_state() == "01"
  })
}

test "a late output or failure is posted just after the deadline, and can't save the round"
    with scenarios {
  (behavior, vote) = each(("ok", "01"), ("crash", "it exited with 7\n"), ("4950", "01"))
  with_run("a b c", 1, faults: "1 c late", scene: () => {
    copies = [start_copy("c", behavior), start_copy("a")]
    wait(1s)
    wait_until(deadline_of(1) - 1ms)
    expect posted(1, "c") is none
    wait(50ms)
    expect posted(1, "c") == vote
    expect all_exit_with(1, copies) and copies[0].stdout().contains("c cast no vote in time")
  })
}

test "a late vote, even a huge one, takes no time from its copy's next round" with scenarios {
  with_run("a b c", 2, faults: "1 c late", scene: () => {
    c = start_copy("c", "{each("ok", "babble")} 1850")
    expect all_exit_with(0, [start_copy("a"), start_copy("b"), c])
    expect c.stdout().ends_with("1 round to serve\n")
  })
}

test "a late copy doesn't wait out a round that was sealed early" with scenarios {
  with_run("a b c", 2, faults: "1 c late", scene: () => {
    copies = [start_copy("c"), start_copy("a"), start_copy("b")]
    wait(1s)
    write_file("run/round-000001/c.failure", "by hand")
    expect all_exit_with(0, copies) and copies[0].stdout().ends_with("1 round to serve\n")
  })
}

test "a late vote whose round is sealed early is posted right after the seal" with scenarios {
  with_run("a b c", 1, faults: "1 c late", scene: () => {
    copies = [start_copy("c"), start_copy("a"), start_copy("b")]
    wait(1s)
    expect posted(1, "c") is none
    write_file("run/round-000001/c.failure", "by hand")
    wait(200ms)
    expect posted(1, "c") == "01" and Clock.now() < deadline_of(1)
    expect all_exit_with(0, copies) and copies[0].stdout().contains("2 of 3 agreed")
  })
}

test "a late vote stays late if its wrapper is killed or frozen while it waits" with scenarios {
  with_run("a b c", 1, faults: "1 c late", scene: () => {
    var c = start_copy("c")
    a = start_copy("a")
    is_killed = each(true, false)
    wait(1s)
    c.signal(if is_killed { :kill } else { :stop })
    wait(1s)
    if is_killed { c = start_copy("c") } else { c.signal(:cont) }
    expect all_exit_with(1, [a, c]) and posted(1, "c") == "01"
  })
}
