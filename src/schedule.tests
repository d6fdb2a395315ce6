const roster: List<Name> = ["b", "a", "ab"]

fn read(text: Str) -> Schedule { parse(text, roster, 9) }

test "lines come in any order, with any spacing, among blank lines and comments" {
  expect read("# one\n5-7 b silent\n\n \t\n2\tb \t flip 012\r\n  #two\n 9-9 a late ") == [
    Entry { name: "a", first: 9, last: 9, fault: :late },
    Entry { name: "b", first: 2, last: 2, fault: :flip(12) },
    Entry { name: "b", first: 5, last: 7, fault: :silent },
  ]
  expect read("").is_empty()
}

test "a refusal says which line it is, and why" {
  (line, problem) = each(
    ("1 c crash", Problem.stranger),
    ("1 A crash", Problem.stranger),
    ("0 a crash", Problem.outside_run),
    ("0-1 a crash", Problem.outside_run),
    ("10 a crash", Problem.outside_run),
    ("9-10 a crash", Problem.outside_run),
    ("2-1 a crash", Problem.backward_range),
    ("4-6 b late", Problem.second_fault),
    ("1-9 b stuck", Problem.second_fault),
  )
  expect read("# first\n\n4-6 b late\n{line}\nnonsense") fails e
    and "{e}" == "--faults: line 4: {problem.message}"
}

test "a malformed line is refused" {
  line = each(
    "1",
    "1 a",
    "a crash",
    "1 a hang",
    "1 a Crash",
    "1 a crash 1",
    "1 a crash # why",
    "1 a flip",
    "1 a flip x",
    "1 a flip -1",
    "1 a flip +1",
    "1 a flip 1 2",
    "1 a flip 9223372036854775808",
    "+1 a crash",
    "-1 a crash",
    "1- a crash",
    "1-2-3 a crash",
    "1 - 2 a crash",
    "1\u{c}a crash",
  )
  expect read(line) fails e and "{e}" == "--faults: line 1: {Problem.malformed.message}"
}

test "a range may be as long as the run" {
  longest = parse("2-{Int.max_value()} a stuck", roster, Int.max_value())
  expect fault_for(longest, "a", each(2, Int.max_value())) == Fault.stuck
  expect fault_for(longest, "a", 1) is none
}

type Who = Int where 0 <= it < 3
type Round = Int where 1 <= it <= 7
type Extra = Int where 0 <= it <= 2

test "a file gives the faults that filling in a grid would, or stops at its first clash" (
  lines: List<(Who, Round, Extra, Fault)>,
) {
  var text = "", grid = Map<(Int, Int), Fault>()
  for (who, first, extra, fault) in lines {
    line = "{first}-{first + extra} {roster[who]} {fault}\n"
    if any round in first..=first + extra { grid.has((who, round)) } {
      expect read(text + line) fails e and "{e}".contains("line {text.count("\n") + 1}: ")
      continue
    }

    text += line
    for round in first..=first + extra { grid[(who, round)] = fault }
  }

  entries = read(text)
  for who, name in roster {
    for round in 0..=10 {
      expect fault_for(entries, name, round) == grid.get((who, round))
    }
  }
}
