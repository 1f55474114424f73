// Scales counts by an exact ratio, and carries the remainder from each call to the next, so that
// rounding errors never add up.
//
//     var metres = Scaler.new(3, 8)  // A pulse is 3/8 of a metre.
//     metres.scale(2)                // This is 0, and 6/8 is carried.
//     metres.scale(1)                // This is 1, and 1/8 is carried.

pub module

must not panic

// The largest result in either direction. The smallest Int is left out because its opposite isn't
// an Int, so a call that returned it could never be undone.
pub const max_result: Int = Int.max_value()

// The fraction of a unit that's been counted but not yet returned is remainder / denominator.
pub type Scaler {
  pub readonly numerator: Int,
  pub readonly denominator: Int,
  pub readonly remainder: Int,
}
  claim 0 <= @remainder < @denominator

pub Scaler is Equal

// Why some numbers don't make a scaler.
pub type Invalid = denominator_not_positive | remainder_out_of_range

Invalid is Shown {
  fn text(self) -> Text {
    match self {
      :denominator_not_positive => "a scaler's denominator must be at least 1"
      :remainder_out_of_range =>
        "a scaler's remainder must be at least 0, and below its denominator"
    }
  }
}

// A result would have been further from zero than max_result.
pub data TooLarge {}

TooLarge is Shown {
  fn text(self) -> Text { "the scaled count is too large for 64 bits" }
}

// Makes a scaler for which each count is worth numerator / denominator units.
pub fn Scaler.new(numerator: Int, denominator: Int) -> Scaler fails Invalid {
  claim fails == (denominator <= 0)
  claim if succeeds {
    result.numerator == numerator and result.denominator == denominator and result.remainder == 0
  }

  claim never allocates
  claim terminates

  Scaler.resume(Snapshot { numerator, denominator, remainder: 0 })
}

// Adds a count, which may be negative, and returns how many whole units the total has moved by.
// The total is rounded toward minus infinity. A call that fails leaves the scaler as it was.
pub fn Scaler.scale(edit self, count: Int) -> Int fails TooLarge {
  spec owed = count * (old @numerator) + (old @remainder)

  // Nothing is lost or invented: what isn't returned is carried.
  claim if succeeds { result * @denominator + @remainder == owed }
  claim if succeeds {
    identical(self, Scaler { ..old self, remainder: @remainder })
  }

  claim succeeds == is_representable(owed.floor_div(old @denominator))
  claim if fails { identical(self, old self) }
  claim never allocates
  claim terminates

  // A product of two Ints is at most 2^126, so this can't overflow.
  wide = i128(count) * @numerator + @remainder
  units = wide.floor_div(@denominator)
  if not (-max_result <= units <= max_result) { fail TooLarge {} }
  @remainder = Int(wide.floor_mod(@denominator))
  Int(units)
}

// All that's needed to resume a scaler. The field names are part of what callers have saved.
pub data Snapshot { numerator: Int, denominator: Int, remainder: Int }

pub fn Scaler.save(self) -> Snapshot {
  claim result.numerator == @numerator and result.denominator == @denominator
  claim result.remainder == @remainder
  claim never allocates
  claim terminates

  Snapshot { numerator: @numerator, denominator: @denominator, remainder: @remainder }
}

// Makes a scaler that carries on from a snapshot. It fails if no scaler could have saved that one.
pub fn Scaler.resume(snapshot: Snapshot) -> Scaler fails Invalid {
  claim succeeds == (0 <= snapshot.remainder < snapshot.denominator)
  claim if succeeds { result.save() == snapshot }
  claim never allocates
  claim terminates

  Snapshot { numerator, denominator, remainder } = snapshot
  if denominator <= 0 { fail :denominator_not_positive }
  if not (0 <= remainder < denominator) { fail :remainder_out_of_range }
  Scaler { numerator, denominator, remainder }
}

// This lets a caller keep a scaler in a record of its own, and save it in one write with the total
// that it belongs to.
pub Scaler is StandIn {
  rejection = "must have a positive denominator, and a remainder that's at least 0 and below it"

  fn stand_in(self) -> Snapshot { @save() }

  fn from_stand_in(take snapshot: Snapshot) -> Scaler? {
    Scaler.resume(snapshot) catch _ { return none }
  }
}

// This is written without max_result, so that a slip in that constant can't pass the proofs.
pub spec fn is_representable(units: Int) -> Bool { -(1 << 63) < units < 1 << 63 }
