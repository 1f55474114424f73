// The cables that the counter's tests start from, and the ways that they restart one.
import bytes
import cable_counter { CableCounter, Snapshot }
import json

// This is at position 15, and has gone from 3/8 to 4/8 at position 5.
pub fn spliced_once() -> CableCounter {
  var cable = CableCounter.new(3, 8)
  _ = cable.read(5)
  cable.mark_splice(4)
  _ = cable.read(10)
  cable
}

// This is at position 30, and has gone from 3/8 to 4/8 at position 10, and to 6/8 at 20.
pub fn short_cable() -> CableCounter {
  var cable = CableCounter.new(3, 8)
  for numerator in [4, 6] {
    _ = cable.read(10)
    cable.mark_splice(numerator)
  }

  _ = cable.read(10)
  cable
}

// This has a splice at each position from 1 to 100, and is at the last of them.
pub fn full_of_splices() -> CableCounter {
  var cable = CableCounter.new(3, 8)
  for _ in 0..100 {
    _ = cable.read(1)
    cable.mark_splice(4)
  }

  cable
}

// A cable across an ocean, with what each stretch's reading returned and the total after it.
pub data Crossing { cable: CableCounter, moves: List<Int> = [], totals: List<Int> = [] }

// Lays armoured cable at both ends and thin cable between, in one reading for each stretch.
pub fn lay_crossing(thin_numerator: Int = 12_619_778) -> Crossing {
  armoured_numerator = 12_723_450
  var laid = Crossing { cable: CableCounter.new(armoured_numerator, 10_000_000_000) }
  laid.pay_out(100_000_000)
  laid.cable.mark_splice(thin_numerator)
  laid.pay_out(4_000_000_000)
  laid.cable.mark_splice(armoured_numerator)
  laid.pay_out(80_000_000)
  laid
}

fn Crossing.pay_out(edit self, pulses: Int) {
  @moves.push(@cable.read(pulses))
  @totals.push(@cable.total)
}

// This has a total of 5,276,933.
pub fn crossing() -> CableCounter { lay_crossing().cable }

pub fn resumed_from_json(saved: Str) -> CableCounter {
  CableCounter.resume(json.decode<Snapshot>(saved))
}

pub fn restarted_through_json(cable: CableCounter) -> CableCounter {
  resumed_from_json(json.encode(cable.save()))
}

pub fn restarted_through_bytes(cable: CableCounter) -> CableCounter {
  saved = bytes.encode(cable.save())
  CableCounter.resume(bytes.try_decode<Snapshot>(saved) else panic("the bytes don't decode"))
}
