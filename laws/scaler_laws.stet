// Laws about a scaler's readings and saves.
import bytes { Bytes }
import json { Json }
import ../remainders { count_that_leaves, every_step_is_reached }
import ../scaler { Scaler }

// However the counts are split among calls, the total is their sum, converted at once and rounded
// down. A count that's refused is left out, and doesn't disturb the others.
pub fn total_is_exact(numerator: Int, denominator: Int, counts: [Int]) -> ProofOnly<Bool> {
  require denominator > 0
  claim succeeds and result
  claim never panics

  var scaler = Scaler.new(numerator, denominator), total: i128 = 0
  spec var accepted = 0
  for count in counts {
    invariant total * denominator + scaler.remainder == accepted * numerator

    total += scaler.scale(count) catch _ { continue }
    spec accepted += count
  }

  proof_only(total == (accepted * numerator).floor_div(denominator))
}

// If a count is accepted then so is its opposite, which takes back the result and restores the
// state. The smallest Int has no opposite, so it's left to the next law.
pub fn opposite_undoes(before: Scaler, count: Int) -> Bool {
  require count > Int.min_value()
  claim succeeds and result
  claim never panics

  var scaler = copy before
  out = scaler.scale(count) catch _ { return true }
  back = scaler.scale(-count)
  back == -out and scaler == before
}

// The same goes for any accepted counts that add up to zero, in any order and any pieces.
pub fn round_trip_restores(before: Scaler, counts: [Int]) -> Bool {
  require counts.sum() == 0
  claim result
  claim never panics

  var scaler = copy before, total: i128 = 0
  for at, count in counts {
    invariant total * before.denominator + scaler.remainder
      == counts[..at].sum() * before.numerator + before.remainder

    total += scaler.scale(count) catch _ { return true }
  }

  total == 0 and scaler == before
}

// Paying out never shortens the cable, hauling back never lengthens it, and a drum that's still
// does neither.
pub fn follows_the_drum(before: Scaler, count: Int) -> Bool {
  require before.numerator >= 0
  claim result

  var scaler = copy before
  units = scaler.scale(count) catch _ { return count != 0 }
  (count < 0 or units >= 0) and (count > 0 or units <= 0)
}

// A scaler whose counts are worth less than a unit each, as a drum's pulses are, refuses nothing.
pub fn small_ratio_is_never_refused(before: Scaler, count: Int) -> Bool {
  require 0 <= before.numerator < before.denominator
  claim result

  var scaler = copy before
  _ = scaler.scale(count) catch _ { return false }
  true
}

// The laws compare scalers with ==, so it mustn't overlook a number, or treat 3/8 and 6/16 alike.
pub proof fn equal_means_the_same(a: Scaler, b: Scaler) {
  claim (a == b) == (a.save() == b.save())
  claim (a == b) == identical(a, b)
}

// A scaler that's saved and resumed is the same scaler, so it gives the same results from then on.
pub fn resume_undoes_save(scaler: Scaler) -> Bool {
  claim succeeds and result

  Scaler.resume(scaler.save()) == scaler
}

// However a scaler was made or resumed, a new one comes to the same remainder after some count.
// This is worded without remainder_step, so that a slip there can't let an impossible snapshot in.
pub proof fn every_scaler_is_reachable(scaler: Scaler) {
  claim any count in 0..scaler.denominator {
    (count * scaler.numerator).floor_mod(scaler.denominator) == scaler.remainder
  }

  every_step_is_reached(scaler.numerator, scaler.denominator, scaler.remainder)
}

// A caller's record, like the one in README.md. Every format writes a scaler through its stand-in.
pub data ScaledTotal is Json, Bytes { metres: Int, drum: Scaler }

// A scaler that's saved inside a record comes back the same, and so does the total beside it.
pub fn json_reads_back(saved: ScaledTotal) -> Bool {
  claim succeeds and result

  json.decode<ScaledTotal>(json.encode(saved)) == saved
}

pub fn bytes_read_back(saved: ScaledTotal) -> Bool {
  claim result

  bytes.try_decode<ScaledTotal>(bytes.encode(saved)) == saved
}
