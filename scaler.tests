import big { Integer }
import bytes { Bytes }
import codec
import json { Json }
import random

const largest = Int.max_value()
const smallest = Int.min_value()

type Positive = Int where it > 0

test "a fraction is carried until it makes a whole unit" {
  var metres = Scaler.new(3, 8)
  expect metres.scale(2) == 0 and metres.remainder == 6
  expect metres.scale(1) == 1 and metres.remainder == 1
  expect metres.scale(0) == 0 and metres.remainder == 1
  expect metres.scale(5) == 2 and metres.remainder == 0
}

test "hauling back past zero rounds down, and not toward zero" {
  var metres = Scaler.new(3, 8)
  expect metres.scale(-1) == -1 and metres.remainder == 5
  expect metres.scale(-1) == 0 and metres.remainder == 2
  expect metres.scale(2) == 1 and metres == Scaler.new(3, 8)
}

test "a negative numerator counts the other way" {
  var metres = Scaler.new(-3, 8)
  expect metres.scale(1) == -1 and metres.scale(-9) == 4
}

test "a ratio isn't reduced" {
  var eighths = Scaler.new(3, 8), sixteenths = Scaler.new(6, 16)
  expect eighths != sixteenths
  expect eighths.scale(3) == 1 and sixteenths.scale(3) == 1
  expect eighths.remainder == 1 and sixteenths.remainder == 2
}

test "a denominator has to be positive" {
  expect Scaler.new(1, each(0, -1, smallest)) fails :denominator_not_positive
}

test "a product may need more than 64 bits if the result doesn't" {
  var scaler = Scaler.new(largest - 1, largest)
  expect scaler.scale(largest) == largest - 1 and scaler.remainder == 0
}

test "the carried remainder can be what makes a result too large" {
  // This count times 3/2 is half a unit short of 2^63.
  count = 6_148_914_691_236_517_205
  var scaler = Scaler.new(3, 2)
  expect scaler.scale(count) == largest and scaler.remainder == 1

  before = scaler
  expect scaler.scale(count) fails TooLarge {}
  expect scaler == before
  expect scaler.scale(-count) == -largest and scaler.remainder == 0
}

test "a result of -2^63 is refused, since it couldn't be undone" {
  var scaler = Scaler.new(2, 1)
  expect scaler.scale(smallest / 2) fails TooLarge {}
  expect scaler.scale(smallest / 2 + 1) == smallest + 2
}

test "a resumed scaler carries on with the saved remainder" {
  var metres = Scaler.new(3, 8)
  _ = metres.scale(2)
  expect metres.save() == Snapshot { numerator: 3, denominator: 8, remainder: 6 }

  var resumed = Scaler.resume(metres.save())
  expect resumed.scale(1) == 1 and resumed.remainder == 1
}

test "a snapshot that no scaler could have saved is refused" {
  good = Snapshot { numerator: 3, denominator: 8, remainder: 7 }
  expect Scaler.resume(good) succeeds
  expect Scaler.resume(Snapshot { ..good, remainder: each(-1, 8) }) fails :remainder_out_of_range
  expect Scaler.resume(Snapshot { ..good, denominator: 0 }) fails :denominator_not_positive
  expect Scaler.resume(Snapshot {
    ..good,
    numerator: each(0, 2, -6, smallest),
  }) fails :remainder_unreachable
}

test "just the remainders that a new scaler can come to are resumed, on every small ratio" {
  for numerator in -12..=12 {
    for denominator in 1..=12 {
      var scaler = Scaler.new(numerator, denominator), seen = Set<Int>()
      for _ in 0..denominator {
        _ = scaler.scale(1)
        seen.add(scaler.remainder)
      }

      for remainder in -1..=denominator {
        is_resumed = refusal_to_resume(numerator, denominator, remainder) == "accepted"
        expect is_resumed == seen.has(remainder)
      }
    }
  }
}

fn refusal_to_resume(numerator: Int, denominator: Int, remainder: Int) -> Text {
  _ = Scaler.resume(Snapshot { numerator, denominator, remainder }) catch e { return "{e}" }
  "accepted"
}

test refusal_to_resume {
  3, 8, 7  => "accepted"
  6, 16, 1 => "a scaler's remainder must be one that its ratio can leave"
  3, 0, 0  => "a scaler's denominator must be at least 1"
  3, 8, 8  => "a scaler's remainder must be at least 0, and below its denominator"
  3, 8, -1 => "a scaler's remainder must be at least 0, and below its denominator"
}

test "a refused count says that its result is too large" {
  var scaler = Scaler.new(2, 1), message = "accepted"
  _ = scaler.scale(each(largest, smallest)) catch e { message = "{e}" }
  expect message == "the scaled count is too large for 64 bits"
}

data ScaledTotal is Json, Bytes { metres: Int, drum: Scaler }

test "a scaler is written as its three numbers, and validated when it's read" {
  text = `{"metres":5,"drum":{"numerator":3,"denominator":8,"remainder":6}}`
  record = json.decode<ScaledTotal>(text)
  expect record.drum.save() == Snapshot { numerator: 3, denominator: 8, remainder: 6 }
  expect json.encode(record) == text
  expect json.try_decode<ScaledTotal>(text.replace("6", each("8", "-1"))) is none
  expect json.try_decode<ScaledTotal>(text.replace("8", "0")) is none
}

test "a refused record says where its scaler is, and what a scaler needs" {
  text = `{"metres":5,"drum":{"numerator":3,"denominator":8,"remainder":8}}`
  var message = "accepted"
  _ = json.decode<ScaledTotal>(text) catch e { message = "{e}" }
  expect message
    == `"drum": must have a positive denominator, and a remainder that its ratio can leave`
}

// A round trip would survive a change of format, but what callers have already saved wouldn't.
test "a scaler's bytes stay the same" {
  saved = codec.from_hex("828258abfd834e4a154e4cad22060805") else panic("it isn't hex")
  record = ScaledTotal {
    metres: 5,
    drum: Scaler.resume(Snapshot { numerator: -3, denominator: 8, remainder: 6 }),
  }

  expect bytes.encode(record) == saved
  expect bytes.try_decode<ScaledTotal>(saved) == record
}

// This has a ScaledTotal's format, and can hold any numbers.
data Unvalidated is Bytes { metres: Int, drum: Snapshot }

test "a scaler's bytes are validated when they're read" {
  good = Snapshot { numerator: 3, denominator: 8, remainder: 7 }
  bad = each(
    Snapshot { ..good, remainder: 8 },
    Snapshot { ..good, remainder: -1 },
    Snapshot { ..good, denominator: 0 },
    Snapshot { ..good, numerator: 2 },
  )
  expect bytes.try_decode<ScaledTotal>(bytes.encode(Unvalidated { metres: 5, drum: good }))
    is not none
  expect bytes.try_decode<ScaledTotal>(bytes.encode(Unvalidated { metres: 5, drum: bad })) is none
}

test "a record that has lost one of a scaler's numbers is refused" {
  drum = each(
    `{"denominator":8,"remainder":0}`,
    `{"numerator":3,"remainder":0}`,
    `{"numerator":3,"denominator":8}`,
  )
  expect json.try_decode<ScaledTotal>(`{"metres":5,"drum":` + drum + `}`) is none
}

test "a scaler in a record reads back" (numerator: Int, denominator: Positive, count: Int) {
  var drum = Scaler.new(numerator, denominator)
  metres = drum.scale(count) catch _ { 0 }
  record = ScaledTotal { metres, drum }
  expect json.try_decode<ScaledTotal>(json.encode(record)) == record
  expect bytes.try_decode<ScaledTotal>(bytes.encode(record)) == record
}

// The model has no remainder. It keeps every pulse in a big integer, and converts them all at once.
fn converted(pulses: Integer, numerator: Int, denominator: Int) -> Integer {
  division = pulses.mul_int(numerator).div_rem_floor(Integer.from_int(denominator))
  (division else panic("the denominator is 0")).quotient
}

fn expect_agrees_with_model(numerator: Int, denominator: Int, counts: [Int]) {
  var scaler = Scaler.new(numerator, denominator)
  var pulses = Integer.from_int(0), total = Integer.from_int(0)
  for count in counts {
    due = converted(pulses.add_int(count), numerator, denominator).sub(total)
    if due.abs().to_int() is none {
      before = scaler
      expect scaler.scale(count) fails TooLarge {}
      expect scaler == before
    } else {
      expect scaler.scale(count) == due.to_int()
      pulses = pulses.add_int(count)
      total = total.add(due)
    }
  }
}

test "it agrees with the model" (numerator: Int, denominator: Positive, counts: List<Int>) {
  expect_agrees_with_model(numerator, denominator, counts)
}

test "it agrees with the model on every small ratio" {
  counts = [1, 1, -3, 0, 7, -1, -1, -9, 2, 5, 12, -14]
  for numerator in -12..=12 {
    for denominator in 1..=12 { expect_agrees_with_model(numerator, denominator, counts) }
  }
}

test "it agrees with the model at the ends of every range" {
  magnitudes = [1, 2, 3, (1 << 32) - 1, 1 << 32, (1 << 62) - 1, 1 << 62, largest - 1, largest]
  edges = magnitudes.flat_map(n => [n, -n]) + [0, smallest]
  for numerator in edges {
    for denominator in magnitudes {
      expect_agrees_with_model(numerator, denominator, edges + edges.reversed())
    }
  }
}

// Generated Ints lean toward small numbers, and an estimate only misses on long ones.
fn of_any_length(edit rng: random.Rng) -> Int { Int.wrap(rng.next()) >> rng.below(64) }

test "it agrees with the model on numbers of every length" (seed: Int) {
  var rng = random.new(seed)
  for _ in 0..20 {
    numerator = of_any_length(edit rng)
    denominator = max(1, of_any_length(edit rng) & largest)
    counts = List.filled_by(20, _ => of_any_length(edit rng))
    expect_agrees_with_model(numerator, denominator, counts)
  }
}

test "an estimate that misses, too low or too high, is caught" {
  denominator = largest - 24
  for numerator in [denominator / 3, denominator / 7 * 5] {
    scaler = Scaler.new(numerator, denominator)
    for sign in [1, -1] {
      counts = List.filled_by(200, i => sign * (largest - i * 1_000_000_007))
      expect counts.any(count => scaler.divide_by_estimate(count) is none)
      expect_agrees_with_model(numerator, denominator, counts)
    }
  }
}

test "a drum's readings need no division" {
  scaler = Scaler.new(each(12_566_371, -3, 7_500_000_000, 987_654_321_012), 10_000_000_000)
  for count in -2000..=2000 { expect scaler.divide_by_estimate(count) is not none }
}

// Most of these are too long for the proof that the estimate hits, and a miss still gives the right
// answer, so only this test would notice if they all took the slow path.
test "counts of up to 48 bits seldom need a division" {
  scaler = Scaler.new(each(12_566_371, -3, 7_500_000_000, 987_654_321_012), 10_000_000_000)
  bits = each(32, 40, 48)
  var rng = random.new(1)
  counts = List.filled_by(1000, _ => Int.wrap(rng.next()) >> (64 - bits))
  expect counts.count(count => scaler.divide_by_estimate(count) is none) <= 1
}
