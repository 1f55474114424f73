// Saves that callers wrote before there were checks.
import bytes
import cable_counter { CableCounter, Snapshot }
import codec
import json
import ./cable_helpers { short_cable, spliced_once }

test "a save with no check resumes, and has one when it's saved again" {
  (cable, old_json, old_hex) = each(
    (
      spliced_once(),
      `{"first_numerator":3,"denominator":8,"position":15,"splices":[{"position":5,"numerator":4}]}`,
      "849b024cad6dd745dd0308a1024e4a45dd04050f",
    ),
    (
      short_cable(),
      `{"first_numerator":3,"denominator":8,"position":30,"splices":[{"position":10,"numerator":4},{"position":20,"numerator":6}]}`,
      "849b024cad6dd745dd0308a2024e4a45dd040a0614181e",
    ),
  )
  snapshot = json.decode<Snapshot>(old_json)
  expect snapshot == Snapshot { ..cable.save(), check: none }
  expect bytes.try_decode<Snapshot>(try codec.from_hex(old_hex)) == snapshot
  resumed = CableCounter.resume(snapshot)
  expect resumed == cable and resumed.save() == cable.save() and resumed.save().check is not none
}
