test "a short trip out and back past the start has no drift" {
  legs = [
    Leg { name: "Out", hours: 1, pace: 20, splice: :thin },
    Leg { name: "Back", hours: 1, pace: -32 },
  ]
  expect report_on(sail(legs)) == """
    The cable, by a cable counter
    Leg   Ends on      Pulses  Metres
    Out   thin      1,441,871   1,819
    Back  armoured   -861,699  -1,097

    The drum's rim, by a scaler
    Leg      Pulses  Metres  Drift  Drift if rounded
    Out   1,441,871   1,811    0 m             -37 m
    Back   -861,699  -1,083    0 m             -74 m

    Saved after 144,000 readings:
    \{"first_numerator":12723450,"denominator":10000000000,"position":-861699,"splices":[\{"position":0,"numerator":12619778\}],"check":\{"high":2986797625,"low":1578001621\}\}
    \{"metres":-1083,"scaler":\{"numerator":12566371,"denominator":10000000000,"remainder":1570675671\}\}
    """
}
