// Which remainders a ratio can leave. No count of 6/16 leaves an odd number of sixteenths.

must not panic

// The remainders that a ratio leaves are this far apart, starting from 0.
pub fn remainder_step(numerator: Int, denominator: Int) -> Int {
  require denominator > 0
  claim result > 0 and numerator % result == 0 and denominator % result == 0

  // gcd can't take the smallest Int, and whole units make no difference to it.
  numerator.floor_mod(denominator).gcd(denominator)
}
