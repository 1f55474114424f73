// A simulated cable drum, whose encoder is read many times a second.
import random

// The drum is 4 m across, so a turn is 12.566371 m, and its encoder gives 10,000 pulses a turn.
// So each pulse turns its rim by exactly rim_numerator / denominator metres.
pub const rim_numerator = 12_566_371
pub const denominator = 10_000_000_000

// Cable goes round further out than the drum's rim, so the same pulses are more metres of it. The
// armoured type is 50 mm thick, and the thin type 17 mm. Both share the rim's denominator.
pub table CableType | numerator: Int {
  armoured          | 12_723_450
  thin              | 12_619_778
}

const readings_per_hour = 20 * 60 * 60

// The swell pushes each reading up or down by as many as this many pulses.
const swell = 15

// A leg's pace is its average pulses in a reading. It's negative while the ship hauls cable back.
// A leg may begin by splicing on another type.
pub data Leg { name: Text, hours: Int, pace: Int, splice: CableType? = none }

pub type Drum { sea: random.Rng }

pub fn Drum.new(seed: Int) -> Drum { Drum { sea: random.new(seed) } }

// Runs the drum for one leg, and reports the pulses in each reading.
pub fn Drum.run<E>(edit self, leg: Leg, on_reading: fn(Int) fails E) fails E {
  for _ in 0..leg.hours * readings_per_hour {
    on_reading(leg.pace + @sea.below(2 * swell + 1) - swell)
  }
}
