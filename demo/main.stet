// A cable ship crosses an ocean. A scaler turns its drum's pulses into metres, beside a counter
// that rounds every reading down to a millimetre.
import json { Json }
import scaler { Scaler }
import unicode
import ./drum { Drum, Leg, ratio_metres, ratio_pulses }

const crossing: List<Leg> = [
  Leg { name: "Leave the beach", hours: 12, pace: 20 },
  Leg { name: "Plough the shelf", hours: 96, pace: 32 },
  Leg { name: "Lay in deep water", hours: 240, pace: 120 },
  Leg { name: "Ride out a storm", hours: 36, pace: 0 },
  Leg { name: "Haul back to a fault", hours: 10, pace: -20 },
  Leg { name: "Lay in deep water", hours: 300, pace: 120 },
  Leg { name: "Plough the far shelf", hours: 96, pace: 32 },
  Leg { name: "Land the cable", hours: 12, pace: 20 },
]

// The scaler's remainder belongs to this total, so the two are saved together.
data Counter is Json { metres: Int, scaler: Scaler }

// What the demo keeps in order to judge the counter.
data Tally { readings: Int = 0, pulses: Int = 0, rounded_millimetres: Int = 0 }

fn Tally.add(edit self, pulses: Int) {
  @readings += 1
  @pulses += pulses
  @rounded_millimetres += (pulses * ratio_metres * 1000).floor_div(ratio_pulses)
}

fn sail(legs: [Leg]) -> Text {
  var drum = Drum.new(1858), tally = Tally {}
  var counter = Counter { metres: 0, scaler: Scaler.new(ratio_metres, ratio_pulses) }
  var rows: List<List<Text>> = [["Leg", "Pulses", "Metres", "Drift", "Drift if rounded"]]
  for leg in legs {
    drum.run(leg, pulses => {
      counter.metres += counter.scaler.scale(pulses)
      tally.add(pulses)
    })

    // The ship's computer restarts after each leg, and picks up from what it saved.
    saved = json.encode(counter)
    counter = json.decode<Counter>(saved)
    rows.push(row(leg, counter, tally))
  }

  chart = unicode.format_table(rows, [:left, :right, :right, :right, :right])
  "{chart}\nSaved after {tally.readings.with_commas()} readings:\n{json.encode(counter)}"
}

// Drift is measured against all of the pulses so far, converted at once.
fn row(leg: Leg, counter: Counter, tally: Tally) -> List<Text> {
  exact_metres = (tally.pulses * ratio_metres).floor_div(ratio_pulses)
  rounded_metres = tally.rounded_millimetres.floor_div(1000)
  [
    leg.name,
    tally.pulses.with_commas(),
    counter.metres.with_commas(),
    "{(counter.metres - exact_metres).with_commas()} m",
    "{(rounded_metres - exact_metres).with_commas()} m",
  ]
}

fn main() { Console.print(sail(crossing)) }
