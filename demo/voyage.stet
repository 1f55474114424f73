// Runs a voyage, and logs what the ship's instruments show after each leg.
import cable_counter { CableCounter, Snapshot }
import json { Json }
import scaler { Scaler }
import ./drum { CableType, Drum, Leg, denominator, rim_numerator }

// How far the drum's rim has turned. The scaler's remainder belongs to this total, so the two are
// saved together.
pub data RimGauge is Json { metres: Int, scaler: Scaler }

// What the demo keeps in order to judge the rim's gauge. It has every pulse, and what they come to
// if each reading is rounded down to a millimetre.
pub data RimTally { readings: Int = 0, pulses: Int = 0, rounded_millimetres: Int = 0 }

fn RimTally.add(edit self, pulses: Int) {
  @readings += 1
  @pulses += pulses
  @rounded_millimetres += (pulses * rim_numerator * 1000).floor_div(denominator)
}

pub data Instruments { cable: CableCounter, rim: RimGauge, tally: RimTally = RimTally {} }

fn Instruments.new() -> Instruments {
  Instruments {
    cable: CableCounter.new(CableType.armoured.numerator, denominator),
    rim: RimGauge { metres: 0, scaler: Scaler.new(rim_numerator, denominator) },
  }
}

// Without `inline`, the compiler stops inlining `scale` into the loop over the readings.
inline fn Instruments.read(edit self, pulses: Int) {
  _ = @cable.read(pulses)
  @rim.metres += @rim.scaler.scale(pulses)
  @tally.add(pulses)
}

// The ship's computer restarts, and picks up from what it saved.
fn Instruments.restart(edit self) {
  @cable = CableCounter.resume(json.decode<Snapshot>(json.encode(@cable.save())))
  @rim = json.decode<RimGauge>(json.encode(@rim))
}

pub data LogEntry { leg: Text, instruments: Instruments }
pub data Voyage { log: List<LogEntry>, at_end: Instruments }

pub fn sail(legs: [Leg]) -> Voyage {
  var drum = Drum.new(1858), instruments = Instruments.new(), log = List<LogEntry>()
  for leg in legs {
    if leg.splice is some(spliced) { instruments.cable.mark_splice(spliced.numerator) }
    drum.run(leg, pulses => instruments.read(pulses))
    instruments.restart()
    log.push(LogEntry { leg: leg.name, instruments })
  }

  Voyage { log, at_end: instruments }
}
