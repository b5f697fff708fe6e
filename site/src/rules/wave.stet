// A quick sine, since both the ripples and the tones need millions a second.
import math { tau }

const steps = 2048
const sines: List<F64> = List.filled_by(steps + 1, i => (tau * F64(i) / F64(steps)).sin())

// The sine of an angle that's given in whole turns.
pub fn sine(turns: F64) -> F64 {
  place = (turns - turns.floor()) * F64(steps)
  step = place.to_int_clamped(0, steps - 1)
  sines[step] + (sines[step + 1] - sines[step]) * (place - F64(step))
}

test "the quick sine is within a few millionths of the true one" {
  for i in -3000..3000 {
    turns = F64(i) / 997.0
    expect (sine(turns) - (tau * turns).sin()).abs() < 2e-6
  }
}
