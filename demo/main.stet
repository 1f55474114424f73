// A cable ship crosses an ocean, with armoured cable on both shelves and thin cable between. A
// cable counter turns its drum's pulses into metres of cable. A scaler measures how far the drum's
// rim has turned, beside a tally that rounds every reading down to a millimetre.
import cable_counter { CableCounter, Snapshot }
import json { Json }
import scaler { Scaler }
import unicode
import ./drum { CableType, Drum, Leg, ratio_metres, ratio_pulses }

const crossing: List<Leg> = [
  Leg { name: "Leave the beach", hours: 12, pace: 20 },
  Leg { name: "Plough the shelf", hours: 96, pace: 32 },
  Leg { name: "Lay in deep water", hours: 240, pace: 120, splice: :thin },
  Leg { name: "Ride out a storm", hours: 36, pace: 0 },
  Leg { name: "Haul back to a fault", hours: 10, pace: -20 },
  Leg { name: "Lay in deep water", hours: 300, pace: 120 },
  Leg { name: "Reach the far shelf", hours: 4, pace: 32, splice: :armoured },
  Leg { name: "Haul back over the splice", hours: 10, pace: -20 },
  Leg { name: "Plough the far shelf", hours: 96, pace: 32 },
  Leg { name: "Land the cable", hours: 12, pace: 20 },
]

// The scaler's remainder belongs to this total, so the two are saved together.
data Counter is Json { metres: Int, scaler: Scaler }

// What the demo keeps in order to judge the counter.
data Tally { readings: Int = 0, pulses: Int = 0, rounded_millimetres: Int = 0 }

fn Tally.add(edit self, pulses: Int) {
  @readings += 1
  @pulses += pulses
  @rounded_millimetres += (pulses * ratio_metres * 1000).floor_div(ratio_pulses)
}

fn sail(legs: [Leg]) -> Text {
  var drum = Drum.new(1858), tally = Tally {}
  var counter = Counter { metres: 0, scaler: Scaler.new(ratio_metres, ratio_pulses) }
  var rows: List<List<Text>> = [["Leg", "Pulses", "Metres", "Drift", "Drift if rounded"]]
  var cable = CableCounter.new(CableType.armoured.ratio_metres, ratio_pulses)
  var cable_rows: List<List<Text>> = [["Leg", "Ends on", "Pulses", "Metres"]]
  for leg in legs {
    if leg.splice is some(spliced) { cable.mark_splice(spliced.ratio_metres) }
    drum.run(leg, pulses => {
      _ = cable.read(pulses)
      counter.metres += counter.scaler.scale(pulses)
      tally.add(pulses)
    })

    // The ship's computer restarts after each leg, and picks up from what it saved.
    saved = json.encode(counter)
    counter = json.decode<Counter>(saved)
    cable = CableCounter.resume(json.decode<Snapshot>(json.encode(cable.save())))
    rows.push(row(leg, counter, tally))
    cable_rows.push(cable_row(leg, cable))
  }

  chart = unicode.format_table(rows, [:left, :right, :right, :right, :right])
  cable_chart = unicode.format_table(cable_rows, [:left, :left, :right, :right])
  """
    The cable, by a cable counter
    {cable_chart}
    The drum's rim, by a scaler
    {chart}
    Saved after {tally.readings.with_commas()} readings:
    {json.encode(cable.save())}
    {json.encode(counter)}
    """
}

fn cable_row(leg: Leg, cable: CableCounter) -> List<Text> {
  behind = cable.splices().last_where(splice => splice.position < cable.position)
  numerator = behind?.numerator else cable.first_numerator
  on_drum = CableType.all.first_where(kind => kind.ratio_metres == numerator)
    else panic("every splice is of a known type")
  [leg.name, on_drum.name, cable.position.with_commas(), cable.total.with_commas()]
}

// Drift is measured against all of the pulses so far, converted at once.
fn row(leg: Leg, counter: Counter, tally: Tally) -> List<Text> {
  exact_metres = (tally.pulses * ratio_metres).floor_div(ratio_pulses)
  rounded_metres = tally.rounded_millimetres.floor_div(1000)
  [
    leg.name,
    tally.pulses.with_commas(),
    counter.metres.with_commas(),
    "{(counter.metres - exact_metres).with_commas()} m",
    "{(rounded_metres - exact_metres).with_commas()} m",
  ]
}

fn main() { Console.print(sail(crossing)) }
