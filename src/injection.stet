// What a planned fault makes of a step's result.
import ./schedule { Bit, Fault }
import ./step { Attempt }

pub const crash_reason = "a planned crash"

spec fn differs_only_at(bit: Int, printed: [u8], posted: [u8]) -> Bool {
  posted.size == printed.size and every at in 0..printed.size {
    every place in 0..8 {
      (((posted[at] >> place) & 1) != ((printed[at] >> place) & 1)) == (8 * at + place == bit)
    }
  }
}

// `state` is what the step was given. Returns none if the result is withheld.
pub fn apply(fault: Fault?, take attempt: Attempt, state: [u8]) -> Attempt? {
  claim (result is none) == (fault is some(:silent))
  claim if fault is none | some(:late) { result == old attempt }

  // No fault hides a step's own failure behind a vote.
  claim if old attempt is not :output(_) { result is none or result == old attempt }
  claim if old attempt is :output(printed) {
    match fault {
      some(:flip(bit)) if bit < 8 * printed.size =>
        result is some(:output(posted)) and differs_only_at(bit, printed, posted)
      some(:flip(bit)) => result is some(:failure(why)) and why == "its output has no bit {bit}"
      some(:stuck) => result is some(:output(posted)) and posted == state
      some(:crash) => result is some(:failure(why)) and why == "a planned crash"
      else => true
    }
  }

  planned = fault else return attempt
  match planned {
    :silent => none
    :late => attempt
    :flip(bit) => flipped(attempt, bit)
    :stuck => if attempt is :output(_) { :output(state) } else { attempt }
    :crash => if attempt is :output(_) { :failure(crash_reason) } else { attempt }
  }
}

fn flipped(take attempt: Attempt, bit: Bit) -> Attempt {
  if edit attempt is :output(printed) {
    if bit / 8 >= printed.size { return :failure("its output has no bit {bit}") }
    printed[bit / 8] ^= u8(1) << (bit % 8)
  }

  attempt
}
