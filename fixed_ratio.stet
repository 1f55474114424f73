// A ratio in binary fixed point, which estimates a quotient by multiplying instead of dividing.

must not panic

const one: i128 = 1 << 64

// The ratio is whole + fraction / 2^64, or less than 2^-64 above that. The fraction is signed, from
// -1/2 up to 1/2, so that multiplying it by a signed count takes one instruction.
pub type FixedRatio { whole: Int, fraction: Int }

pub FixedRatio is Equal

pub fn FixedRatio.new(numerator: Int, denominator: Int) -> FixedRatio {
  require denominator > 0
  claim result.stands_for(numerator, denominator)

  scaled = (i128(numerator) * one).floor_div(denominator)
  whole = (scaled + one / 2).floor_div(one)
  FixedRatio { whole: Int(whole), fraction: Int(scaled - whole * one) }
}

// Multiplies a count by the ratio, and rounds down. The product is off by less than 1/2 before it's
// rounded, so the result may be off by one. It's none if a step overflows.
pub inline fn FixedRatio.times(self, count: Int) -> Int? {
  claim if result is some(product) { 0 <= count * @scaled() - product * (1 << 64) < 1 << 64 }

  wholes = try count.checked_mul(@whole)
  wholes.checked_add(Int((i128(count) * @fraction) >> 64))
}

// The rest of this file is only for the proofs.

pub spec fn FixedRatio.scaled(self) -> Int { @whole * (1 << 64) + @fraction }

pub spec fn FixedRatio.stands_for(self, numerator: Int, denominator: Int) -> Bool {
  0 <= numerator * (1 << 64) - @scaled() * denominator < denominator
}

// What an estimate leaves over is between -1/2 and 3/2 denominators.
pub proof fn estimate_is_close(ratio: FixedRatio, numerator: Int, denominator: Int, count: Int) {
  require ratio.stands_for(numerator, denominator), -(1 << 63) <= count < 1 << 63
  claim if ratio.times(count) is some(units) {
    -denominator <= 2 * (count * numerator - units * denominator) <= 3 * denominator
  }

  if ratio.times(count) is some(units) {
    ratio_error = numerator * (1 << 64) - ratio.scaled() * denominator
    dropped = count * ratio.scaled() - units * (1 << 64)
    prove (count * numerator - units * denominator) * (1 << 64)
      == count * ratio_error + dropped * denominator

    // The ratio's own error is worth at most half a denominator, either way.
    prove -(1 << 63) * denominator <= count * ratio_error <= (1 << 63) * denominator

    // Rounding down adds at most a whole one.
    prove 0 <= dropped * denominator <= (1 << 64) * denominator
  }
}

// The count times either of the ratio's numbers is within 2^62 of zero.
pub spec fn is_short(count: Int, numerator: Int, denominator: Int) -> Bool {
  -(1 << 62) <= count * numerator <= 1 << 62 and -(1 << 62) <= count * denominator <= 1 << 62
}

// A short count has an estimate, which leaves over between none and one whole denominator.
pub proof fn short_estimate_hits(ratio: FixedRatio, numerator: Int, denominator: Int, count: Int) {
  require ratio.stands_for(numerator, denominator), -(1 << 63) <= count < 1 << 63
  claim if is_short(count, numerator, denominator) {
    ratio.times(count) is some(units)
      and 0 <= count * numerator - units * denominator <= denominator
      and -(1 << 62) - 1 <= units <= 1 << 62
  }

  if is_short(count, numerator, denominator) {
    // Neither half of the product is long enough to overflow.
    prove -(1 << 62) <= count <= 1 << 62
    prove min(numerator, 0) <= ratio.whole <= max(numerator, 0)
    prove -(1 << 125) <= count * ratio.fraction <= 1 << 125
    if ratio.times(count) is some(units) {
      ratio_error = numerator * (1 << 64) - ratio.scaled() * denominator

      // The ratio's own error is too small to move what's left over past a whole number.
      prove -(1 << 62) <= count * ratio_error <= 1 << 62
    }
  }
}
