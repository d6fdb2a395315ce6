import ./digest

const closes = Moment.from_seconds(100)

fn voter(name: Name, output: Str, arrived: Moment) -> Seat {
  Seat { member: Member { name }, posting: Posting { vote: :output(digest.of(output)), arrived } }
}

fn tie_broken_at(arrived: Moment) -> Decision {
  seats = [voter("a", "x", closes - 2s), voter("b", "y", closes - 2s), voter("c", "x", arrived)]
  decide(1, seats, closes, "a")
}

test "a late vote doesn't break a tie, even if it's there before the seal" {
  expect tie_broken_at(closes - 1ms).backers() == ["a", "c"]
  expect tie_broken_at(closes + 1ms).outcome == :halted
}

test "a round waits for everyone but a dead copy on probation" {
  probation_left = each(0, 1)
  is_running = each(false, true)
  seats = [
    voter("a", "x", closes - 2s),
    voter("b", "x", closes - 2s),
    Seat { member: Member { name: "c", probation_left }, is_running },
  ]

  expect is_due(seats, closes, closes - 1s) == (probation_left == 1 and not is_running)
  expect is_due(seats, closes, closes)
}

test "a decision that its ballots don't bear out can't be read" {
  saved = json.encode(tie_broken_at(closes - 1s))
  expect json.decode_saved<Decision>(saved) == tie_broken_at(closes - 1s)

  forged = saved.replace(`"agreed":"` + digest.of("x"), `"agreed":"` + digest.of("y"))
  expect json.decode_saved<Decision>(forged) fails json.Error { .. }
}
