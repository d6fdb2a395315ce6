// The faults that are planned for a run, and the file that they're read from.
import error
import json { Json }
import sorted { SortedMap }
import ./plan { Name, Positive }

pub type Bit = Int where it >= 0

pub type Fault = flip(Bit) | stuck | crash | late | silent

pub Fault is Json

pub Fault is Shown {
  fn text(self) -> Text {
    match self {
      :flip(bit) => "flip {bit}"
      :stuck => "stuck"
      :crash => "crash"
      :late => "late"
      :silent => "silent"
    }
  }
}

// A range is kept whole, since it may cover any number of rounds.
pub data Entry { name: Name, first: Positive, last: Positive, fault: Fault } where first <= last

pub type Schedule = List<Entry> where is_in_order(it), "must be by copy and round, with no overlap"

fn is_in_order(entries: [Entry]) -> Bool {
  every i in 1..entries.size { entries[i - 1].is_before(entries[i].name, entries[i].first) }
}

fn Entry.is_before(self, name: Name, round: Int) -> Bool {
  @name < name or (@name == name and @last < round)
}

// Neighbors are in order, so any two of the first `count` entries are.
proof fn all_in_order(entries: Schedule, count: Int) {
  require 0 <= count <= entries.size

  claim every later in 0..count {
    every i in 0..later {
      entries[i].is_before(entries[later].name, entries[later].first)
    }
  }

  if count > 0 { all_in_order(entries, count - 1) }
}

spec fn covers(entry: Entry, name: Name, round: Int) -> Bool {
  entry.name == name and entry.first <= round <= entry.last
}

pub fn fault_for(entries: Schedule, name: Name, round: Int) -> Fault? {
  // A copy has a fault in just the rounds that one of its own entries covers.
  claim every entry in entries {
    if covers(entry, name, round) { result == entry.fault }
  }

  claim result is none or any entry in entries { covers(entry, name, round) }

  proof all_in_order(entries, entries.size)
  next = try entries.get(entries.partition_point(entry => entry.is_before(name, round)))
  if next.name == name and next.first <= round { next.fault } else { none }
}

const separators = ascii_set(" \t")

// Fails at the first line that's refused.
pub fn parse(text: Str, roster: [Name], rounds: Positive) -> Schedule {
  var by_end = SortedMap<(Text, Int), Entry>.new()
  for index, line in text.lines() {
    words = line.split_in(separators).filter(word => not word.is_empty())
    if words.is_empty() or words[0].starts_with("#") { continue }

    entry = parse_entry(words, roster, rounds) catch problem { fail refusal(index + 1, problem) }
    if by_end.iter().at_least((entry.name, entry.first)).first() is some(next)
        and not entry.is_before(next.value.name, next.value.first) {
      fail refusal(index + 1, :second_fault)
    }

    _ = by_end.put((entry.name, entry.last), entry)
  }

  by_end.values()
}

table Problem    | message: LogLine {
  malformed      | "expected a round or a range, a copy, and flip N, stuck, crash, late or silent"
  stranger       | "that copy isn't on the roster"
  outside_run    | "it names a round outside the run"
  backward_range | "its range runs backward"
  second_fault   | "that copy already has a fault in that round"
}

fn refusal(line_number: Int, problem: Problem) -> error.Error {
  error.other("--faults: line {line_number}: {problem.message}")
}

fn parse_entry(words: [Str], roster: [Name], rounds: Positive) -> Entry {
  [range, copy_name, ..] = words else fail Problem.malformed
  fault = parse_fault(words[2..]) else fail Problem.malformed
  (from, to) = range.cut('-')
  first = from.parse_digits(10) else fail Problem.malformed
  last = (to else from).parse_digits(10) else fail Problem.malformed

  name = roster.first_where(member => member == copy_name) else fail Problem.stranger
  if last < first { fail Problem.backward_range }
  if first < 1 or last > rounds { fail Problem.outside_run }
  Entry { name, first, last, fault }
}

fn parse_fault(words: [Str]) -> Fault? {
  match words {
    ["flip", bit] => :flip(try bit.parse_digits(10))
    ["stuck"] => :stuck
    ["crash"] => :crash
    ["late"] => :late
    ["silent"] => :silent
    else => none
  }
}
