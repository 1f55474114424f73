// This sees only what a caller would, as caller.tests does for the scaler.
import bytes { Bytes }
import cable_counter { CableCounter, Snapshot, Splice, Splices, max_splices }
import json { Json }

fn spliced_at_five() -> CableCounter {
  var cable = CableCounter.new(3, 8)
  _ = cable.read(5)
  cable.mark_splice(4)
  cable
}

test "a caller can read a counter's ratio and the limit" {
  cable = spliced_at_five()
  expect (cable.first_numerator, cable.denominator, max_splices) == (3, 8, 100)
}

test "a caller can store a snapshot's numbers in its own way, and resume from them" {
  Snapshot { first_numerator, denominator, position, splices } = spliced_at_five().save()
  expect splices.items() == [Splice { position: 5, numerator: 4 }]
  rebuilt = Snapshot {
    first_numerator,
    denominator,
    position,
    splices: try Splices.of(splices.items()),
  }

  expect CableCounter.resume(rebuilt) == spliced_at_five()
}

data Logbook is Json, Bytes { ship: Text, cable: Snapshot }

test "a caller can write a snapshot by itself, or inside a record" {
  snapshot = spliced_at_five().save()
  expect json.decode<Snapshot>(json.encode(snapshot)) == snapshot
  expect bytes.try_decode<Snapshot>(bytes.encode(snapshot)) == snapshot

  logbook = Logbook { ship: "Agamemnon", cable: snapshot }
  expect json.decode<Logbook>(json.encode(logbook)) == logbook
  expect bytes.try_decode<Logbook>(bytes.encode(logbook)) == logbook
}
