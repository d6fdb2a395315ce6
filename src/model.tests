// Plays generated runs with real wrappers, and compares them with a model taken from the spec.
import server/scenarios
import ./rehearsal {
  Behavior, agreed_state, all_exit_with, record_text, shown, start_copy, with_init,
}

const rounds = 6

type RosterSize = Int where 1 <= it <= 5
type Probation = Int where 1 <= it <= 4
type RoundIndex = Int where 0 <= it < rounds
data Fault { who: u8, round: RoundIndex, behavior: Behavior }

data Story {
  state: Text = "0",
  votes: List<Text> = [],
  events: List<Text> = [],
  is_halted: Bool = false,
}

// `scripts` has each copy's behavior in each round.
fn expected_story(scripts: [List<Behavior>], probation: Probation) -> Story {
  var story = Story {}, histories = List.filled(scripts.size, List<Bool>())
  for round in 1..=rounds {
    outputs = scripts.map(script => added_by(script[round - 1], round))
    var counted = List<Text>()
    for who, output in outputs {
      if counts(histories[who], probation) and output is some(added) { counted.push(added) }
      vote = if output is some(added) {
        "voted {shown(story.state + added)}"
      } else if scripts[who][round - 1] is :crash {
        "failed (it exited with 7)"
      } else {
        "cast no vote in time"
      }

      standing = if counts(histories[who], probation) { "" } else { "(on probation, not counted) " }
      story.votes.push("c{who} {standing}{vote}")
    }

    // This may be a wrong output, if most copies make the same mistake.
    winner = counted.first_where(added => 2 * counted.count(other => other == added) > scripts.size)
      else return Story { ..story, is_halted: true }
    story.state += winner

    for who, output in outputs {
      did_count = counts(histories[who], probation)
      histories[who].push(output == winner)
      if counts(histories[who], probation) != did_count {
        story.events.push("{round} c{who} {if did_count { "EXCLUDED" } else { "RETURNS" }}")
      }
    }
  }

  story
}

fn added_by(behavior: Behavior, round: Int) -> Text? {
  match behavior {
    :ok | :slow => "{round}"
    :wrong => "X"
    :crash | :hang => none
  }
}

// `history` says whether the copy was with the majority in each round so far.
fn counts(history: [Bool], probation: Probation) -> Bool {
  not history.last_items(probation).has(false)
}

fn recorded_votes() -> List<Text> {
  record_text()
    .lines()
    .filter(line => line.starts_with(" "))
    .map(line => "{line.trim().cut(':').0}")
}

fn recorded_events() -> List<Text> {
  var events = List<Text>(), round = 0
  for line in record_text().lines() {
    if line.starts_with("round ") { round += 1 }
    for event in ["EXCLUDED", "RETURNS"] {
      if line.contains(event) { events.push("{round} {line.trim().cut(' ').0} {event}") }
    }
  }

  events
}

test "a run ends as the model says" (size: RosterSize, probation: Probation, faults: [Fault; 4])
    with scenarios {
  set_time_limit(120s)
  var scripts = List.filled(size, List.filled(rounds, Behavior.ok))
  for fault in faults { scripts[Int(fault.who) % size][fault.round] = fault.behavior }
  story = expected_story(scripts, probation)

  roster = List.filled_by(size, who => "c{who}").join(" ")
  options = "--rounds {rounds} --probation {probation} --deadline 2s --start-within 3s"
  with_init("{roster} {options}", () => {
    copies =
      List.filled_by(size, who => start_copy("c{who}", scripts[who].map(b => b.name).join(" ")))
    expect all_exit_with(if story.is_halted { 1 } else { 0 }, copies)
    expect agreed_state() == story.state
    expect recorded_votes() == story.votes
    expect recorded_events() == story.events
  })
}
