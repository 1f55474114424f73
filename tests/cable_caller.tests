// This sees only what a caller would, as scaler_caller.tests does for the scaler.
import bytes { Bytes }
import cable_counter { CableCounter, Check, Snapshot, Splice, Splices, max_splices }
import json { Json }
import ./cable_helpers { crossing }

fn spliced_at_five() -> CableCounter {
  var cable = CableCounter.new(3, 8)
  _ = cable.read(5)
  cable.mark_splice(4)
  cable
}

test "a caller can read a counter's ratio and the limit" {
  cable = spliced_at_five()
  expect (cable.first_numerator, cable.denominator, max_splices) == (3, 8, 100)
}

test "a caller can store a snapshot's numbers in its own way, and resume from them" {
  Snapshot { first_numerator, denominator, position, splices, check } = spliced_at_five().save()
  expect splices.items() == [Splice { position: 5, numerator: 4 }]
  rebuilt = Snapshot {
    first_numerator,
    denominator,
    position,
    splices: try Splices.of(splices.items()),
  }

  expect CableCounter.resume(rebuilt) == spliced_at_five()

  // Storing the check too keeps the numbers protected.
  Check { high, low } = try check
  protected = Snapshot { ..rebuilt, check: Check { high, low } }
  expect CableCounter.resume(protected) == spliced_at_five()
  expect CableCounter.resume(Snapshot { ..protected, position: 6 }) fails :damaged
}

data Logbook is Json, Bytes { ship: Text, cable: Snapshot }

test "a caller can write a snapshot by itself, or inside a record" {
  snapshot = spliced_at_five().save()
  expect json.decode<Snapshot>(json.encode(snapshot)) == snapshot
  expect bytes.try_decode<Snapshot>(bytes.encode(snapshot)) == snapshot

  logbook = Logbook { ship: "Agamemnon", cable: snapshot }
  expect json.decode<Logbook>(json.encode(logbook)) == logbook
  expect bytes.try_decode<Logbook>(bytes.encode(logbook)) == logbook
}

test "a damaged save is refused inside a caller's record" {
  cable = crossing()
  low = (try cable.save().check).low
  (right, wrong) = each(("12619778", "12719778"), ("{low}", "{low + 1}"))
  saved = json.encode(Logbook { ship: "Agamemnon", cable: cable.save() })
  logbook = json.decode<Logbook>(saved.replace(right, wrong))
  expect CableCounter.resume(logbook.cable) fails :damaged
  expect CableCounter.resume(
    (try bytes.try_decode<Logbook>(bytes.encode(logbook))).cable
  ) fails :damaged
}
