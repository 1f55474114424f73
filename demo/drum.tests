test "in a swell, a drum that's holding still turns both ways" {
  var drum = Drum.new(1), readings = List<Int>()
  drum.run(Leg { name: "Hold", hours: 1, pace: 0 }, pulses => readings.push(pulses))
  expect readings.size == 72_000
  expect readings.min() == -15 and readings.max() == 15
}
