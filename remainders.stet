// Which remainders a ratio can leave. No count of 6/16 leaves an odd number of sixteenths.

must not panic

// The remainders that a ratio leaves are this far apart, starting from 0.
pub fn remainder_step(numerator: Int, denominator: Int) -> Int {
  require denominator > 0
  claim result > 0 and numerator % result == 0 and denominator % result == 0

  // gcd can't take the smallest Int, and whole units make no difference to it.
  numerator.floor_mod(denominator).gcd(denominator)
}

// The rest of this file is only for the proofs.

// A divisor of two numbers that's also x times the first plus y times the second.
spec data Combination { divisor: Int, x: Int, y: Int }

// Euclid's algorithm, which keeps track of how its answer is made up.
spec fn euclid(a: Int, b: Int) -> Combination {
  require a >= 0, b > 0
  claim result.divisor == result.x * a + result.y * b
  claim 0 < result.divisor <= b and a % result.divisor == 0 and b % result.divisor == 0
  decreases a

  if a == 0 { return Combination { divisor: b, x: 0, y: 1 } }
  inner = euclid(b % a, a)
  Combination { divisor: inner.divisor, x: inner.y - b / a * inner.x, y: inner.x }
}

// A count that leaves this remainder, starting from none.
pub spec fn count_that_leaves(numerator: Int, denominator: Int, remainder: Int) -> Int {
  require denominator > 0

  combination = euclid(numerator.floor_mod(denominator), denominator)
  (remainder / combination.divisor * combination.x).floor_mod(denominator)
}

pub proof fn every_step_is_reached(numerator: Int, denominator: Int, remainder: Int) {
  require -(1 << 63) <= numerator < 1 << 63, 0 <= remainder < denominator < 1 << 63
  require remainder % remainder_step(numerator, denominator) == 0
  claim (count_that_leaves(numerator, denominator, remainder) * numerator).floor_mod(denominator)
    == remainder

  // Euclid's divisor goes into the step, and so into the remainder. A count of x leaves that
  // divisor, so a multiple of x leaves the remainder.
  divisor = euclid(numerator.floor_mod(denominator), denominator).divisor
  prove remainder_step(numerator, denominator) % divisor == 0
  prove remainder % divisor == 0
}
