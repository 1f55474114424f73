// Saves that have changed since they were written, so that only their check can tell.
import bytes
import cable_counter { CableCounter, Check, Snapshot }
import json
import ./cable_helpers { crossing, resumed_from_json, short_cable }

const largest = Int.max_value()
const smallest = Int.min_value()

// Returns why some JSON doesn't resume, or else the total that it resumes at.
fn outcome_of(saved: Str) -> Text {
  cable = resumed_from_json(saved) catch e { return "{e}" }
  "{cable.total} m"
}

fn with_each_bit_flipped(saved: [u8]) -> List<List<u8>> {
  List.filled_by(saved.size * 8, bit => {
    var flipped = copy saved
    flipped[bit / 8] ^= 1 << (bit % 8)
    flipped
  })
}

test "a save with one digit changed is refused as damaged" {
  saved = json.encode(crossing().save())
  expect outcome_of(saved) == "5276933 m"
  expect outcome_of(saved.replace("12619778", "12719778")).contains("damaged")
}

test "damage that's ahead is refused, though it wouldn't move the total" {
  var cable = short_cable()
  _ = cable.read(-25)
  expect (cable.position, cable.total, cable.remainder) == (5, 1, 7)
  (right, wrong) = each((`"numerator":6`, `"numerator":7`), (`"position":20`, `"position":21`))
  expect outcome_of(json.encode(cable.save()).replace(right, wrong)).contains("damaged")
}

test "a save whose check has changed is refused as damaged" {
  saved = json.encode(crossing().save())
  Check { high, low } = try crossing().save().check
  half = each(high, low)
  wrong = each(half + 1, half + (1 << 32), -half, 0, largest, smallest)
  expect outcome_of(saved.replace("{half}", "{wrong}")).contains("damaged")
}

// None of these is promised, but a plain sum of the numbers would miss the first two.
test "a save is refused if numbers have changed places, or a splice is lost" {
  (right, wrong) = each(
    (`3,"denominator":8`, `8,"denominator":3`),
    (`4},{"position":20,"numerator":6`, `6},{"position":20,"numerator":4`),
    (`,{"position":20,"numerator":6}`, ""),
  )
  expect outcome_of(json.encode(short_cable().save()).replace(right, wrong)).contains("damaged")
}

test "no save with one bit flipped resumes as another counter" {
  cable = each(short_cable(), crossing())
  from_bytes = with_each_bit_flipped(bytes.encode(cable.save()))
    .filter_map(saved => bytes.try_decode<Snapshot>(saved))
  from_json = with_each_bit_flipped(json.encode(cable.save()))
    .filter_map(saved => json.decode<Snapshot>(saved) catch _ { return none })
  expect not from_bytes.is_empty() and not from_json.is_empty()
  for snapshot in from_bytes + from_json {
    resumed = CableCounter.resume(snapshot) catch _ { continue }
    expect resumed == cable
  }
}
