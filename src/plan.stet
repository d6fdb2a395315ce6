// What is fixed when a run is created, and is the same for all its wrappers.
import json { Json }
import time
import ./digest { Digest }
import ./schedule { Fault, Schedule }

// Linux allows 255 bytes in a file's name, and a copy's files add up to 8 to the copy's.
const max_name_bytes = 247

pub type Name = Text where is_name(it), "must be 1 to 247 letters, digits, - or _"

fn is_name(text: Str) -> Bool {
  1 <= text.size <= max_name_bytes
    and text.bytes.all(c => c.is_letter() or c.is_digit() or c is '-' | '_')
}

pub type Roster = List<Name> where is_roster(it), "must name at least one copy, and none twice"

fn is_roster(names: [Name]) -> Bool {
  names.size > 0 and every i in 0..names.size {
    every j in 0..i { names[i] != names[j] }
  }
}

pub type Positive = Int where it >= 1

pub data Plan {
  roster: Roster,
  initial_state: Digest,
  rounds: Positive,
  probation: Positive,              // how many rounds in a row an excluded copy has to match
  deadline: time.Milliseconds,      // how long a round stays open
  start_within: time.Milliseconds,  // extra time in round 1, for starting the other wrappers
  faults: Schedule = [],
  retire_after: Positive? = none,  // how many lapses in a row retire a copy
} where deadline > 0s, start_within >= 0s

pub Plan is Json {
  is_saved = true
  deadline as "deadline_ms"
  start_within as "start_within_ms"
}

pub fn Plan.time_allowed(self, round: Int) -> Duration {
  if round == 1 { @start_within + @deadline } else { @deadline }
}

pub fn Plan.fault_for(self, name: Name, round: Int) -> Fault? {
  claim result == schedule.fault_for(@faults, name, round)

  schedule.fault_for(@faults, name, round)
}

test "a name can't reach outside its folder" {
  expect is_name("obc-1_A")
  expect not is_name(each("", "..", "a/b", "a.output", "a b", "a,b"))
}

test "no copy is on the roster twice" {
  expect is_roster(["a", "b", "c"])
  expect not is_roster(["a", "b", "a"])
  expect not is_roster([])
}

test "a plan from before faults and retirement has neither" {
  saved = `{"roster": ["a"], "initial_state": "`
    + digest.of("")
    + `", "rounds": 1, "probation": 3, "deadline_ms": 3000, "start_within_ms": 0}`
  expect json.decode_saved<Plan>(saved).faults.is_empty()
  expect json.decode_saved<Plan>(saved).retire_after is none
}
