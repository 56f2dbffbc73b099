// Newton's method, kept inside a range that shrinks around the answer.
import extra/dual { Dual }

// A number, and its slope with respect to the unknown.
pub type Sloped = Dual<F64, 1>

const precision = 1e-9

// Halving alone takes a range of 200 down to `precision` in 38 steps.
const max_steps = 100

// Finds where a rising function crosses zero. If it doesn't in this range, the result is the end
// where it comes closest.
pub fn find_zero(low: F64, high: F64, function: fn(Sloped) -> Sloped) -> F64 {
  require -1000.0 <= low <= high <= 1000.0

  claim low <= result <= high

  var below = low, above = high, guess = high
  for _ in 0..max_steps {
    invariant low <= below <= guess <= above <= high

    [unknown] = Dual.variables([guess])
    miss = function(unknown)
    if miss.v < 0.0 { below = guess } else { above = guess }
    step = miss.v / miss.d[0]
    if step.abs() <= precision or above - below <= precision { return guess }

    guess -= step
    if not (below < guess < above) { guess = (below + above) / 2.0 }
  }

  panic("Newton's method didn't settle")
}
