// Plays generated runs with real wrappers, and compares them with a model taken from the spec.
import server/scenarios { run_command }
import ./rehearsal {
  Behavior, agreed_state, all_exit_with, record_text, shown, start_copy, with_run,
}

const rounds = 6

type RosterSize = Int where 1 <= it <= 5
type Probation = Int where 1 <= it <= 4
type LapseLimit = Int where 1 <= it <= 3
type RoundIndex = Int where 0 <= it < rounds

// The model leaves out the time that it takes to read a vote, which for babble can matter.
type Modeled = Behavior where it is not :babble

data Fault { who: u8, round: RoundIndex, behavior: Modeled }

// An output has no fifth byte until round 4.
table Planned | words: Str {
  flip_first  | "flip 0"
  flip_fifth  | "flip 33"
  stuck       | "stuck"
  crash       | "crash"
  late        | "late"
  silent      | "silent"
}

// What one copy's step does in one round, and what its wrapper is to do with the result.
data Turn { behavior: Modeled = :ok, planned: Planned? = none }

type Post = output(Text) | failure(Text) | nothing

// A line of the report. An outvoted copy's is ended once the run is over.
data Remark { who: Size, round: Int, words: Text }

data Story {
  state: Text = "0",
  votes: List<Text> = [],
  events: List<Text> = [],
  is_halted: Bool = false,
  decided: Int = 0,
  backers: List<Int> = [],
  remarks: List<Remark> = [],
  retired_in: Map<Int, Int> = Map(),
}

// `scripts` has each copy's turn in each round.
fn expected_story(scripts: [List<Turn>], probation: Probation, limit: LapseLimit?) -> Story {
  var story = Story {}, histories = List.filled(scripts.size, List<Bool>())
  for round in 1..=rounds {
    turns = scripts.map(script => script[round - 1])
    posts = turns.map(turn => posted_in(turn, story.state, round))
    in_time = List.filled_by(turns.size, who => {
      if turns[who].planned is some(:late) or story.retired_in.has(who) { return Post.nothing }
      posts[who]
    })

    var counted = List<Text>()
    for who, post in in_time {
      if story.retired_in.has(who) { continue }
      if counts(histories[who], probation) and post is :output(output) { counted.push(output) }
      standing = if counts(histories[who], probation) { "" } else { "(on probation, not counted) " }
      var line = "c{who} {standing}{words_for(post)}"
      if post != posts[who] { line += " [late: {words_for(posts[who])}]" }
      if turns[who].planned is some(planned) { line += " [planned: {planned.words}]" }
      story.votes.push(line)
    }

    // This may be a wrong output, if most copies make the same mistake.
    majority =
      counted.first_where(output => 2 * counted.count(other => other == output) > scripts.size)
    story.decided += 1
    for who in 0..turns.size {
      if story.retired_in.has(who) { continue }
      if remark_on(who, turns, in_time, majority) is some(words) {
        story.remarks.push(Remark { who, round, words })
      }
    }

    winner = majority else return Story { ..story, is_halted: true }
    story.state = winner

    for who, post in in_time {
      if story.retired_in.has(who) { continue }
      did_count = counts(histories[who], probation)
      if did_count and post == :output(winner) { story.backers.push(who) }
      histories[who].push(post == :output(winner))
      if limit is some(lapses) and histories[who].last_items(lapses) == List.filled(lapses, false) {
        story.retired_in[who] = round
        story.events.push("{round} c{who} RETIRED")
      } else if counts(histories[who], probation) != did_count {
        story.events.push("{round} c{who} {if did_count { "EXCLUDED" } else { "RETURNS" }}")
      }
    }
  }

  story
}

fn posted_in(turn: Turn, state: Str, round: Int) -> Post {
  if turn.planned is some(:silent) or turn.behavior is :hang { return :nothing }
  if turn.behavior is :crash { return :failure("it exited with 7") }

  printed = if turn.behavior is :wrong { "{state}X" } else { "{state}{round}" }
  match turn.planned {
    some(:flip_first) => :output(with_xor(printed, 0, 1))
    some(:flip_fifth) if printed.size < 5 => :failure("its output has no bit 33")
    some(:flip_fifth) => :output(with_xor(printed, 4, 2))
    some(:stuck) => :output(state)
    some(:crash) => :failure("a planned crash")
    else => :output(printed)
  }
}

fn with_xor(text: Str, at: Size, mask: u8) -> Text {
  "{text[..at]}{Char(text[at] ^ mask)}{text[at + 1..]}"
}

fn words_for(post: Post) -> Text {
  match post {
    :output(output) => "voted {shown(output)}"
    :failure(why) => "failed ({why})"
    :nothing => "cast no vote in time"
  }
}

fn remark_on(who: Size, turns: [Turn], in_time: [Post], majority: read Text?) -> Text? {
  post = in_time[who]
  is_agreed = majority is some(winner) and post == :output(winner)
  cause: Str = match (turns[who].planned, post) {
    (some(planned), :output(_)) if planned is :flip_first | :flip_fifth | :stuck => planned.words
    (some(:crash), :failure("a planned crash")) => "crash"
    (some(planned), :nothing) if planned is :late | :silent => planned.words
    (_, :nothing) => "UNPLANNED absence"
    (_, :failure(_)) => "UNPLANNED failure"
    (_, :output(_)) if majority is not none and not is_agreed => "UNPLANNED dissent"
    else => return none
  }

  if majority is none { return "{cause}: run halted" }
  if not is_agreed { return "{cause}: outvoted" }
  has_witness = any other in 0..turns.size {
    turns[other].planned is none and in_time[other] == post
  }

  "{cause}: {if has_witness { "no effect" } else { "GOT THROUGH" }}"
}

fn expected_report(story: Story, scripts: [List<Turn>]) -> Text {
  var text = ""
  for remark in story.remarks {
    text += "round {remark.round}: c{remark.who} {remark.words}"
    if remark.words.ends_with("outvoted") {
      var ending = "still out"
      if story.retired_in.get(remark.who) is some(round) { ending = "retired in round {round}" }
      for later in reverse remark.round + 1..rounds + 1 {
        if story.events.has("{later} c{remark.who} RETURNS") {
          ending = "returned in round {later}"
        }
      }

      text += ", {ending}"
    }

    text += "\n"
  }

  for who in 0..scripts.size {
    backed = story.backers.count(backer => backer == who)
    excluded = story.events.count(event => event.ends_with("c{who} EXCLUDED"))
    text += "c{who}: backed {backed} of {story.decided}, excluded {excluded}"
    if story.retired_in.get(who) is some(round) { text += ", retired in round {round}" }
    text += "\n"
  }

  played = story.remarks.count(remark => not remark.words.starts_with("UNPLANNED"))
  planned = scripts.sum(script => script.count(turn => turn.planned is not none))
  "{text}played {played} of {planned} planned faults\n"
}

// `history` says whether the copy was with the majority in each round so far.
fn counts(history: [Bool], probation: Probation) -> Bool {
  not history.last_items(probation).has(false)
}

// Each copy's lines, without what follows from its vote.
fn recorded_votes() -> List<Text> {
  record_text().lines().filter(line => line.starts_with(" ")).map(line => {
    told = line.cut_text(" [").0
    "{told.trim().cut(':').0}{line[told.size..]}"
  })
}

fn recorded_events() -> List<Text> {
  var events = List<Text>(), round = 0
  for line in record_text().lines() {
    if line.starts_with("round ") { round += 1 }
    for event in ["EXCLUDED", "RETURNS", "RETIRED"] {
      if line.contains(event) { events.push("{round} {line.trim().cut(' ').0} {event}") }
    }
  }

  events
}

fn scripts_with(size: RosterSize, faults: [Fault]) -> List<List<Turn>> {
  var scripts = List.filled(size, List.filled(rounds, Turn {}))
  for fault in faults {
    scripts[Int(fault.who) % size][fault.round].behavior = fault.behavior
  }

  scripts
}

fn play_and_compare(scripts: [List<Turn>], probation: Probation, limit: LapseLimit? = none) {
  story = expected_story(scripts, probation, limit)
  var drill = ""
  for who, script in scripts {
    for index, turn in script {
      if turn.planned is some(planned) { drill += "{index + 1} c{who} {planned.words}\n" }
    }
  }

  roster = List.filled_by(scripts.size, who => "c{who}").join(" ")
  faults: Str? = if drill.is_empty() { none } else { drill }
  with_run(roster, rounds, probation: probation, retire_after: limit, faults: faults, scene: () => {
    copies = List.filled_by(
      scripts.size,
      who => start_copy("c{who}", scripts[who].map(turn => turn.behavior.name).join(" ")),
    )
    for who, process in copies {
      exit_code = if story.retired_in.has(who) { 4 } else if story.is_halted { 1 } else { 0 }
      expect all_exit_with(exit_code, [process])
    }

    expect agreed_state() == story.state
    expect recorded_votes() == story.votes
    expect recorded_events() == story.events
    expect run_command("report run").stdout == expected_report(story, scripts)
  })
}

test "a run ends as the model says" (size: RosterSize, probation: Probation, faults: [Fault; 4])
    with scenarios {
  set_time_limit(120s)
  play_and_compare(scripts_with(size, faults), probation)
}

// The model decides a round by its votes alone, so this also shows that a plan has no other say.
test "a run with planned faults ends as the model says" (
  size: RosterSize,
  probation: Probation,
  faults: [Fault; 2],
  planned_faults: [(u8, RoundIndex, Planned); 4],
) with scenarios {
  set_time_limit(120s)
  var scripts = scripts_with(size, faults)
  for (who, round, planned) in planned_faults { scripts[Int(who) % size][round].planned = planned }
  play_and_compare(scripts, probation)
}

// c0 has a whole script of its own, since scattered faults seldom come in a row.
test "a run that retires copies ends as the model says" (
  size: RosterSize,
  probation: Probation,
  limit: LapseLimit,
  first_script: [Modeled; rounds],
  faults: [Fault; 2],
  planned_faults: [(u8, RoundIndex, Planned); 2],
) with scenarios {
  set_time_limit(120s)
  var scripts = scripts_with(size, faults)
  for round, behavior in first_script { scripts[0][round].behavior = behavior }
  for (who, round, planned) in planned_faults { scripts[Int(who) % size][round].planned = planned }
  play_and_compare(scripts, probation, limit)
}
