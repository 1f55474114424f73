test "a short trip out and back past the start has no drift" {
  legs = [Leg { name: "Out", hours: 1, pace: 20 }, Leg { name: "Back", hours: 1, pace: -32 }]
  expect sail(legs) == """
    Leg      Pulses  Metres  Drift  Drift if rounded
    Out   1,441,871   1,811    0 m             -37 m
    Back   -861,699  -1,083    0 m             -74 m

    Saved after 144,000 readings:
    \{"metres":-1083,"scaler":\{"numerator":12566371,"denominator":10000000000,"remainder":1570675671\}\}
    """
}
