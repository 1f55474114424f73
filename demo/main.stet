// A cable ship crosses an ocean, with armoured cable on both shelves and thin cable between. A
// cable counter turns its drum's pulses into metres of cable. A scaler measures how far the drum's
// rim has turned, beside a tally that rounds every reading down to a millimetre.
import ./drum { Leg }
import ./report { report_on }
import ./voyage { sail }

const crossing: List<Leg> = [
  Leg { name: "Leave the beach", hours: 12, pace: 20 },
  Leg { name: "Plough the shelf", hours: 96, pace: 32 },
  Leg { name: "Lay in deep water", hours: 240, pace: 120, splice: :thin },
  Leg { name: "Ride out a storm", hours: 36, pace: 0 },
  Leg { name: "Haul back to a fault", hours: 10, pace: -20 },
  Leg { name: "Lay in deep water", hours: 300, pace: 120 },
  Leg { name: "Reach the far shelf", hours: 4, pace: 32, splice: :armoured },
  Leg { name: "Haul back over the splice", hours: 10, pace: -20 },
  Leg { name: "Plough the far shelf", hours: 96, pace: 32 },
  Leg { name: "Land the cable", hours: 12, pace: 20 },
]

fn main() { Console.print(report_on(sail(crossing))) }
