import ./digest

// Each word is a ballot: its output, ! for a failure or - for no vote, after a ? if on probation.
fn cast(words: Str) -> List<Ballot> {
  words.words().map(word => {
    member = Member { name: "copy", probation_left: if word.starts_with("?") { 1 } else { 0 } }
    vote: Vote? = match word.trim_prefix("?") {
      "-" => none
      "!" => Vote.failure("it exited with 1")
      else => Vote.output(digest.of(word.trim_prefix("?")))
    }

    Ballot { member, vote }
  })
}

test "a majority outvotes the rest" {
  words = each("x x x", "y x x", "x - x", "x x !", "?y x x", "y y x x x", "x x x y", "x")
  expect tally(cast(words)) == :agreed(digest.of("x"))
}

test "half of the roster, or most of those who voted, isn't a majority" {
  expect tally(cast(each("x y z", "x x y y", "x x - -", "x - -", "x x y - -", "- - -"))) == :halted
}

test "failing in the same way isn't agreement" { expect tally(cast("! ! x")) == :halted }

test "a copy on probation can't make up a majority, nor shrink the roster" {
  expect tally(cast(each("x ?x y", "x ?x ?x", "x x ?x ?x y"))) == :halted
}

test "a vote is late from the moment of the deadline" {
  member = Member { name: "a" }
  posting = Posting { vote: :output(digest.of("x")), arrived: Moment.from_seconds(10) }
  expect ballot_of(member, posting, posting.arrived + 1us).vote == posting.vote
  expect ballot_of(member, posting, posting.arrived).vote is none
}
