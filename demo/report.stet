// Writes up a voyage, with one table for the cable and one for the drum's rim.
import json
import unicode
import ./drum { CableType, denominator, rim_numerator }
import ./voyage { Instruments, LogEntry, Voyage }

pub fn report_on(voyage: Voyage) -> Text {
  Instruments { cable, rim, tally } = voyage.at_end
  """
    The cable, by a cable counter
    {cable_table(voyage.log)}
    The drum's rim, by a scaler
    {rim_table(voyage.log)}
    Saved after {tally.readings.with_commas()} readings:
    {json.encode(cable.save())}
    {json.encode(rim)}
    """
}

fn cable_table(log: [LogEntry]) -> Text {
  heading: List<Text> = ["Leg", "Ends on", "Pulses", "Metres"]
  unicode.format_table([heading] + log.map(cable_row), [:left, :left, :right, :right])
}

fn cable_row(entry: LogEntry) -> List<Text> {
  cable = entry.instruments.cable
  behind = cable.splices().last_where(splice => splice.position < cable.position)
  numerator = behind?.numerator else cable.first_numerator
  on_drum = CableType.all.first_where(kind => kind.numerator == numerator)
    else panic("every splice is of a known type")
  [entry.leg, on_drum.name, cable.position.with_commas(), cable.total.with_commas()]
}

fn rim_table(log: [LogEntry]) -> Text {
  heading: List<Text> = ["Leg", "Pulses", "Metres", "Drift", "Drift if rounded"]
  unicode.format_table([heading] + log.map(rim_row), [:left, :right, :right, :right, :right])
}

// Drift is measured against all of the pulses so far, converted at once.
fn rim_row(entry: LogEntry) -> List<Text> {
  Instruments { rim, tally, .. } = entry.instruments
  exact_metres = (tally.pulses * rim_numerator).floor_div(denominator)
  rounded_metres = tally.rounded_millimetres.floor_div(1000)
  [
    entry.leg,
    tally.pulses.with_commas(),
    rim.metres.with_commas(),
    "{(rim.metres - exact_metres).with_commas()} m",
    "{(rounded_metres - exact_metres).with_commas()} m",
  ]
}
