// Scales counts by an exact ratio, and carries the remainder from each call to the next, so that
// rounding errors never add up.
//
//     var metres = Scaler.new(3, 8)  // A pulse is 3/8 of a metre.
//     metres.scale(2)                // This is 0, and 6/8 is carried.
//     metres.scale(1)                // This is 1, and 1/8 is carried.

pub module

import ./fixed_ratio { FixedRatio, estimate_is_close, is_short, short_estimate_hits }
import ./remainders { remainder_step }

must not panic

// The largest result in either direction. The smallest Int is left out because its opposite isn't
// an Int, so a call that returned it could never be undone.
pub const max_result: Int = Int.max_value()

// The fraction of a unit that's been counted but not yet returned is remainder / denominator.
pub type Scaler {
  pub readonly numerator: Int,
  pub readonly denominator: Int,
  pub readonly remainder: Int,
  ratio: FixedRatio,
}
  claim 0 <= @remainder < @denominator and @ratio == FixedRatio.new(@numerator, @denominator)
  claim @remainder % remainder_step(@numerator, @denominator) == 0

pub Scaler is Equal

// Why some numbers don't make a scaler.
pub type Invalid = denominator_not_positive | remainder_out_of_range | remainder_unreachable

Invalid is Shown {
  fn text(self) -> Text {
    match self {
      :denominator_not_positive => "a scaler's denominator must be at least 1"
      :remainder_out_of_range =>
        "a scaler's remainder must be at least 0, and below its denominator"
      :remainder_unreachable => "a scaler's remainder must be one that its ratio can leave"
    }
  }
}

// A result would have been further from zero than max_result.
pub data TooLarge {}

TooLarge is Shown {
  fn text(self) -> Text { "the scaled count is too large for 64 bits" }
}

// Makes a scaler for which each count is worth numerator / denominator units.
pub fn Scaler.new(numerator: Int, denominator: Int) -> Scaler fails Invalid {
  claim if denominator <= 0 { fails :denominator_not_positive } else { succeeds }
  claim if succeeds {
    result.numerator == numerator and result.denominator == denominator and result.remainder == 0
  }

  claim never allocates
  claim terminates

  Scaler.resume(Snapshot { numerator, denominator, remainder: 0 })
}

// Adds a count, which may be negative, and returns how many whole units the total has moved by.
// The total is rounded toward minus infinity. A call that fails leaves the scaler as it was.
pub fn Scaler.scale(edit self, count: Int) -> Int fails TooLarge {
  spec owed = count * (old @numerator) + (old @remainder)

  // Nothing is lost or invented: what isn't returned is carried.
  claim if succeeds { result * @denominator + @remainder == owed }
  claim if succeeds {
    identical(self, Scaler { ..old self, remainder: @remainder })
  }

  claim succeeds == is_representable(owed.floor_div(old @denominator))
  claim if fails { identical(self, old self) }
  claim never allocates
  claim terminates

  // Dividing gives the same answers, so only this claim would notice if it became the usual path.
  claim if (old self).divide_by_estimate(count) is not none {
    Scaler.scale_by_dividing never called
  }

  (units, rest) = @divide_by_estimate(count) else return @scale_by_dividing(count)

  // Only these lines read the remainder, so one call's multiplications needn't wait for the last's.
  // The denominator comes off first, since the other two could overflow together.
  excess = rest - @denominator + @remainder
  @remainder = if excess >= 0 { excess } else { excess + @denominator }
  units + Int(excess >= 0)
}

// Splits count * numerator into whole denominators and a rest of at most one more. It returns none
// if the quotient is at the edge of the results' range or beyond, or if the estimate misses, which
// is rare unless the count is close to 64 bits long.
inline fn Scaler.divide_by_estimate(self, count: Int) -> (Int, Int)? {
  claim if result is some((units, rest)) {
    units * @denominator + rest == count * @numerator and 0 <= rest <= @denominator
  }

  // Always returning none would give right answers too, but slowly.
  claim if is_short(count, @numerator, @denominator) { result is not none }

  proof short_estimate_hits(@ratio, @numerator, @denominator, count)
  units = try @ratio.times(count)
  if not (-max_result <= units < max_result) { return none }

  // The true rest is between -1/2 and 3/2 denominators. That's too near for a wrong one to wrap
  // around into the accepted range, so the products' low words are enough.
  proof estimate_is_close(@ratio, @numerator, @denominator, count)
  rest = count *% @numerator -% units *% @denominator
  if 0 <= rest <= @denominator { (units, rest) } else { none }
}

// This handles every count, but takes several times as long.
fn Scaler.scale_by_dividing(edit self, count: Int) -> Int fails TooLarge {
  // A product of two Ints is at most 2^126, so this can't overflow.
  wide = i128(count) * @numerator + @remainder
  units = wide.floor_div(@denominator)
  if not (-max_result <= units <= max_result) { fail TooLarge {} }
  @remainder = Int(wide.floor_mod(@denominator))
  Int(units)
}

// All that's needed to resume a scaler. The field names are part of what callers have saved.
pub data Snapshot { numerator: Int, denominator: Int, remainder: Int }

pub fn Scaler.save(self) -> Snapshot {
  claim result.numerator == @numerator and result.denominator == @denominator
  claim result.remainder == @remainder
  claim never allocates
  claim terminates

  Snapshot { numerator: @numerator, denominator: @denominator, remainder: @remainder }
}

// Makes a scaler that carries on from a snapshot. It fails if no scaler could have saved that one.
pub fn Scaler.resume(snapshot: Snapshot) -> Scaler fails Invalid {
  claim succeeds == is_possible(snapshot)
  claim if succeeds { result.save() == snapshot }

  // A refusal blames the number that's wrong.
  claim (fails :denominator_not_positive) == (snapshot.denominator <= 0)
  claim (fails :remainder_out_of_range)
    == (snapshot.denominator > 0 and not (0 <= snapshot.remainder < snapshot.denominator))
  claim never allocates
  claim terminates

  Snapshot { numerator, denominator, remainder } = snapshot
  if denominator <= 0 { fail :denominator_not_positive }
  if not (0 <= remainder < denominator) { fail :remainder_out_of_range }

  // Such a remainder shows that one of the numbers was damaged. Every ratio can leave 0, so a new
  // scaler is spared the search for a common factor.
  if remainder != 0 and remainder % remainder_step(numerator, denominator) != 0 {
    fail :remainder_unreachable
  }

  Scaler { numerator, denominator, remainder, ratio: FixedRatio.new(numerator, denominator) }
}

// This lets a caller keep a scaler in a record of its own, and save it in one write with the total
// that it belongs to.
pub Scaler is StandIn {
  rejection = "must have a positive denominator, and a remainder that its ratio can leave"

  fn stand_in(self) -> Snapshot {
    claim result == @save()

    @save()
  }

  fn from_stand_in(take snapshot: Snapshot) -> Scaler? {
    // Impossible numbers are refused, and never mended into some other scaler.
    claim (result is not none) == is_possible(snapshot)
    claim if result is some(scaler) { scaler.save() == snapshot }

    Scaler.resume(snapshot) catch _ { return none }
  }
}

// This is written without max_result, so that a slip in that constant can't pass the proofs.
pub spec fn is_representable(units: Int) -> Bool { -(1 << 63) < units < 1 << 63 }

pub spec fn is_possible(snapshot: Snapshot) -> Bool {
  0 <= snapshot.remainder < snapshot.denominator
    and snapshot.remainder % remainder_step(snapshot.numerator, snapshot.denominator) == 0
}
