// What a planned fault makes of a step's result.
import ./schedule { Bit, Fault }
import ./step { Attempt }

pub const crash_reason = "a planned crash"

// `state` is what the step was given. Returns none if the result is withheld.
pub fn apply(fault: Fault?, take attempt: Attempt, state: [u8]) -> Attempt? {
  planned = fault else return attempt
  match planned {
    :silent => none
    :late => attempt
    :flip(bit) => flipped(attempt, bit)
    :stuck => if attempt is :output(_) { :output(state) } else { attempt }
    :crash => if attempt is :output(_) { :failure(crash_reason) } else { attempt }
  }
}

fn flipped(take attempt: Attempt, bit: Bit) -> Attempt {
  if edit attempt is :output(printed) {
    if bit / 8 >= printed.size { return :failure("its output has no bit {bit}") }
    printed[bit / 8] ^= u8(1) << (bit % 8)
  }

  attempt
}
