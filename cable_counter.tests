import bytes
import codec
import json
import ./tests/cable_helpers {
  crossing, full_of_splices, lay_crossing, restarted_through_bytes, restarted_through_json,
  resumed_from_json, short_cable, spliced_once,
}

const largest = Int.max_value()
const smallest = Int.min_value()

// The position, the total and what's carried.
fn CableCounter.state(self) -> (Int, Int, Int) { (@position, @total, @remainder) }

fn CableCounter.splice_pairs(self) -> List<(Int, Int)> {
  @splices().map(splice => (splice.position, splice.numerator))
}

test "a splice keeps the fraction carried, even one that its own ratio couldn't leave" {
  var cable = CableCounter.new(3, 8)
  expect cable.state() == (0, 0, 0) and cable.splices().is_empty()
  expect cable.read(5) == 1 and cable.state() == (5, 1, 7)
  cable.mark_splice(4)
  expect cable.state() == (5, 1, 7)
  expect cable.read(1) == 1 and cable.state() == (6, 2, 3)
  expect cable.read(9) == 4 and cable.state() == (15, 6, 7)
  expect cable == spliced_once()
}

test "a splice stays when it's hauled back, and applies again when it's paid out" {
  var cable = spliced_once()
  expect cable.read(-12) == -5 and cable.state() == (3, 1, 1)
  expect cable.splice_pairs() == [(5, 4)]
  expect cable.read(12) == 5 and cable == spliced_once()
  expect cable.read(-16) == -7 and cable.state() == (-1, -1, 5)
}

test "a repair forgets the splices beyond it" {
  var cable = short_cable()
  expect cable.state() == (30, 16, 2)
  expect cable.read(-15) == -10
  cable.mark_splice(5)
  expect cable.splice_pairs() == [(10, 4), (15, 5)]
  expect cable.read(15) == 9 and cable.state() == (30, 15, 5)
  expect cable.read(-30) == -15 and cable.state() == (0, 0, 0)
}

test "forgotten splices leave no trace" {
  var repaired = full_of_splices(), plain = CableCounter.new(3, 8)
  _ = repaired.read(-99)
  repaired.mark_splice(5)
  _ = plain.read(1)
  plain.mark_splice(5)
  expect repaired == plain
}

test "a splice below zero changes the length at zero" {
  var cable = CableCounter.new(3, 8)
  expect cable.read(-4) == -2 and cable.state() == (-4, -2, 4)
  cable.mark_splice(7)
  expect cable.read(4) == 4 and cable.state() == (0, 2, 0)
  expect cable.read(-6) == -5 and cable.state() == (-6, -3, 6)
}

test "a crossing has armoured cable at both ends" {
  laid = lay_crossing()
  expect laid.moves == [127_234, 5_047_911, 101_788]
  expect laid.totals == [127_234, 5_175_145, 5_276_933]

  var cable = copy laid.cable
  expect cable.read(-100_000_000) == -127_027
  expect cable.total == 5_149_906 and cable.remainder == 1_440_000_000
  expect cable.pulses_to_go(5_200_000) == 39_534_246
}

test "a reading is refused if the total would be too large" {
  sign = each(1, -1)
  var cable = CableCounter.new(3, 2)
  expect cable.read(sign * (1 << 62)) == sign * 6_917_529_027_641_081_856
  before = cable
  expect cable.read(sign * (1 << 61)) fails :total_too_large

  // This takes the position out of range too, and that's named first.
  expect cable.read(sign * (1 << 62)) fails :position_too_large
  expect cable == before
}

test "a reading is refused if the position would be too large" {
  var cable = CableCounter.new(1, 8)
  expect cable.read(smallest) fails :position_too_large
  expect cable.read(largest) == (1 << 60) - 1
  before = cable
  expect cable.read(1) fails :position_too_large
  expect cable == before
  expect cable.read(smallest) == -(1 << 60) and cable.position == -1
}

test "a reading is refused if the move would be too large, though the total would fit" {
  var cable = CableCounter.new(1, 1)
  expect cable.read(1) == 1
  before = cable
  expect cable.read(smallest) fails :move_too_large
  expect cable == before
}

test "a numerator and a denominator have to be positive" {
  bad = each(0, -3, smallest)
  expect CableCounter.new(bad, 8) fails :numerator_not_positive
  expect CableCounter.new(3, bad) fails :denominator_not_positive

  var cable = full_of_splices()
  _ = cable.read(-50)
  before = cable
  expect cable.mark_splice(bad) fails :numerator_not_positive
  expect cable == before
}

test "a mark is refused only if it would leave more than 100 splices" {
  var cable = full_of_splices()
  _ = cable.read(1)
  before = cable
  expect cable.mark_splice(5) fails :too_many_splices
  expect cable == before
  _ = cable.read(-1)
  cable.mark_splice(5)
  expect cable.splices().size == 100 and cable.splice_pairs().last() == (100, 5)
}

test "the pulses to go lead to the lowest position with enough metres" {
  cable = spliced_once()
  expect [10, 6, 1, -1].map(metres => cable.pulses_to_go(metres)) == [7, -1, -12, -17]
  expect cable == spliced_once()
}

test "the pulses to go allow for splices that are ahead" {
  var cable = spliced_once()
  _ = cable.read(-15)
  expect cable.pulses_to_go(10) == 22 and cable.pulses_to_go(0) == 0
}

test "the pulses to go are refused if the position would be too large" {
  cable = CableCounter.new(1, 8)
  expect cable.pulses_to_go((1 << 60) - 1) == largest - 7
  expect cable.pulses_to_go(each(1 << 60, -(1 << 60), largest, smallest)) fails :position_too_large
}

test "the pulses to go are judged by the total that they lead to, and not the one asked for" {
  var cable = CableCounter.new(3, 1)
  expect cable.pulses_to_go(largest) fails :total_too_large
  expect cable.read(cable.pulses_to_go(smallest)) == smallest + 2
  expect cable.pulses_to_go(1) fails :move_too_large
}

test "the pulses to go can be any 64-bit count, and no more" {
  var cable = CableCounter.new(1, 8)
  _ = cable.read(8)
  expect cable.pulses_to_go(1 - (1 << 60)) == smallest
  _ = cable.read(1)
  expect cable.pulses_to_go(1 - (1 << 60)) fails :count_too_large
}

test "a correction behind moves the total, and applies when that stretch is hauled back" {
  var cable = short_cable()
  expect cable.correct_stretch(1, 5) == 1 and cable.state() == (30, 17, 4)
  expect cable.splice_pairs() == [(10, 5), (20, 6)]
  expect cable.read(-15) == -11 and cable.state() == (15, 6, 7)
  expect cable.read(-15) == -6 and cable.state() == (0, 0, 0)
}

test "correcting the first stretch, and then correcting it back, restores the counter" {
  var cable = short_cable()
  expect cable.correct_stretch(0, 2) == -1 and cable.state() == (30, 15, 0)
  expect cable.first_numerator == 2
  expect cable.correct_stretch(0, 3) == 1 and cable == short_cable()
}

test "giving a stretch the numerator that it has changes nothing" {
  (stretch, numerator) = each((0, 3), (1, 4), (2, 6))
  var cable = short_cable()
  expect cable.correct_stretch(stretch, numerator) == 0 and cable == short_cable()
}

test "a splice stays when a correction gives its two sides the same numerator" {
  var cable = short_cable()
  expect cable.correct_stretch(2, 4) == -3 and cable.state() == (30, 13, 6)
  expect cable.splice_pairs() == [(10, 4), (20, 4)]
}

test "a correction ahead leaves the total alone, and applies when that stretch is paid out" {
  var cable = short_cable()
  _ = cable.read(-25)
  expect cable.state() == (5, 1, 7) and cable.pulses_to_go(10) == 17
  expect cable.correct_stretch(1, 7) == 0 and cable.state() == (5, 1, 7)
  expect cable.pulses_to_go(10) == 13
  expect cable.read(25) == 19 and cable.state() == (30, 20, 0)
}

test "a larger first numerator lowers the total if the first splice is below zero" {
  var cable = CableCounter.new(3, 8)
  _ = cable.read(-4)
  cable.mark_splice(7)
  _ = cable.read(4)
  expect cable.state() == (0, 2, 0)
  expect cable.correct_stretch(0, 5) == -1 and cable.state() == (0, 1, 0)
  expect cable.read(-6) == -5 and cable.state() == (-6, -4, 2)
}

test "a correction needs a stretch that's there, and a positive numerator" {
  var cable = short_cable()
  expect cable.correct_stretch(each(3, -1, largest, smallest), each(5, 0)) fails :no_such_stretch
  expect cable.correct_stretch(each(0..=2), each(0, smallest)) fails :numerator_not_positive
  expect cable == short_cable()
}

test "a correction is refused if the total would be too large" {
  sign = each(1, -1)
  var cable = CableCounter.new(1, 1)
  _ = cable.read(sign * (1 << 62))
  before = cable
  expect cable.correct_stretch(0, 2) fails :total_too_large
  expect cable == before
  _ = cable.read(-sign)
  expect cable.correct_stretch(0, 2) == sign * ((1 << 62) - 1)
  expect cable.total == sign * (largest - 1)
}

test "a correction is refused if the move would be too large, though the total would fit" {
  var cable = CableCounter.new(1, 1)
  _ = cable.read(-2)
  cable.mark_splice(1)
  _ = cable.read(largest)
  before = cable
  expect cable.correct_stretch(0, (1 << 62) + 1) fails :correction_too_large
  expect cable == before
  expect cable.correct_stretch(0, 1 << 62) == 1 - largest and cable.total == -1
}

test "a correction may put a splice too many metres away to be read to" {
  var cable = short_cable()
  _ = cable.read(-25)
  before = cable
  expect cable.correct_stretch(1, largest) == 0
  expect cable.read(15) fails :total_too_large
  expect cable.pulses_to_go(10) == 6 and cable.pulses_to_go(largest) fails :total_too_large

  cable = restarted_through_json(cable)
  expect cable.splice_pairs() == [(10, largest), (20, 6)]
  expect cable.correct_stretch(1, 4) == 0 and cable == before
}

test "a crossing is corrected after two digits were swapped" {
  var cable = lay_crossing(thin_numerator: 12_691_778).cable
  expect cable.total == 5_305_733
  expect cable.correct_stretch(1, 12_619_778) == -28_800
  expect cable.total == 5_276_933 and cable.remainder == 3_000_000_000
}

test "a counter carries on from JSON and from bytes, with the splice that was ahead" {
  var cable = spliced_once()
  _ = cable.read(-12)
  cable = restarted_through_bytes(restarted_through_json(cable))
  expect cable.state() == (3, 1, 1)
  expect cable.read(12) == 5 and cable == spliced_once()
  expect cable.read(-16) == -7 and cable.state() == (-1, -1, 5)
}

const saved_json = `{"first_numerator":3,"denominator":8,"position":15,"splices":[{"position":5,"numerator":4}],"check":{"high":4256447942,"low":1705819473}}`

// A round trip would survive a change of format, but what callers have already saved wouldn't.
test "a snapshot's JSON and bytes stay the same" {
  snapshot = spliced_once().save()
  expect json.encode(snapshot) == saved_json and json.decode<Snapshot>(saved_json) == snapshot

  saved_bytes =
    try codec.from_hex("859b024cad36af6dd745dd030882d02520841b51bdac651bc63db4fda1024e4a45dd04050f")
  expect codec.hex(bytes.encode(snapshot)) == codec.hex(saved_bytes)
  expect bytes.try_decode<Snapshot>(saved_bytes) == snapshot
}

test "a save with no check resumes, and has one when it's saved again" {
  (cable, old_json, old_hex) = each(
    (
      spliced_once(),
      `{"first_numerator":3,"denominator":8,"position":15,"splices":[{"position":5,"numerator":4}]}`,
      "849b024cad6dd745dd0308a1024e4a45dd04050f",
    ),
    (
      short_cable(),
      `{"first_numerator":3,"denominator":8,"position":30,"splices":[{"position":10,"numerator":4},{"position":20,"numerator":6}]}`,
      "849b024cad6dd745dd0308a2024e4a45dd040a0614181e",
    ),
  )
  snapshot = json.decode<Snapshot>(old_json)
  expect snapshot == Snapshot { ..cable.save(), check: none }
  expect bytes.try_decode<Snapshot>(try codec.from_hex(old_hex)) == snapshot
  resumed = CableCounter.resume(snapshot)
  expect resumed == cable and resumed.save() == cable.save() and resumed.save().check is not none
}

test "a corrected counter carries on from JSON and from bytes" {
  var cable = short_cable()
  _ = cable.read(-25)
  expect cable.correct_stretch(1, 7) == 0
  cable = restarted_through_bytes(restarted_through_json(cable))
  expect cable.read(25) == 19 and cable.state() == (30, 20, 0)
}

// Rewrites each number in some JSON as a program that holds it in a 64-bit float would.
fn rounded(saved: Str) -> Text {
  var text = ""
  for run in saved.bytes.chunks_by(byte => byte.is_digit()) {
    text.add(if run.to_float() is some(number) { number.to_fixed(0) } else { run.utf8_lossy() })
  }

  text
}

expect rounded("[-9007199254740993,12]") == "[-9007199254740992,12]"

test "a save survives a program that rounds numbers beyond 2^53" {
  cable = each(short_cable(), crossing(), full_of_splices(), CableCounter.new(1 << 53, 1 << 53))
  expect resumed_from_json(rounded(json.encode(cable.save()))) == cable
}

test "a snapshot that has lost one of its numbers is refused" {
  name = each("first_numerator", "denominator", "position", "splices", "numerator", "high", "low")
  expect json.try_decode<Snapshot>(saved_json.replace("\"{name}\"", `"other"`)) is none
}

// This has the format of a Snapshot with no check, and can hold any number of splices.
data Unlimited is json.Json, bytes.Bytes {
  first_numerator: Int = 3,
  denominator: Int = 8,
  position: Int = 100,
  splices: List<Splice>,
}

test "a snapshot holds 100 splices, and no more" {
  var written = Unlimited { splices: copy full_of_splices().splices() }
  expect resumed_from_json(json.encode(written)) == full_of_splices()
  expect bytes.try_decode<Snapshot>(bytes.encode(written))
    == Snapshot { ..full_of_splices().save(), check: none }

  written.splices.push(Splice { position: 101, numerator: 4 })
  var message = "accepted"
  _ = json.decode<Snapshot>(json.encode(written)) catch e { message = "{e}" }
  expect message == `"splices": can't have more than 100 splices`
  expect bytes.try_decode<Snapshot>(bytes.encode(written)) is none
}

// Each splice is a position and a numerator.
fn refusal_to_resume(first: Int, denominator: Int, position: Int, pairs: [(Int, Int)]) -> Refusal? {
  splices = Splices.of(pairs.map(pair => Splice { position: pair.0, numerator: pair.1 }))
    else panic("there are too many")
  snapshot = Snapshot { first_numerator: first, denominator, position, splices }

  // A wrong check refuses any numbers, but isn't the reason if there's another.
  mismatched = Snapshot { ..snapshot, check: crossing().save().check }
  _ = CableCounter.resume(snapshot) catch e {
    expect CableCounter.resume(mismatched) fails reason and reason == e
    return e
  }

  expect CableCounter.resume(mismatched) fails :damaged
  none
}

test refusal_to_resume {
  3, 8, 0, [(-5, 4), (9, 6)]                 => none
  0, 8, 0, []                                => :numerator_not_positive
  3, 0, 0, []                                => :denominator_not_positive
  3, 8, 0, [(5, 4), (9, 0)]                  => :numerator_not_positive
  3, 8, 0, [(9, 4), (5, 6)]                  => :splices_out_of_order
  3, 8, 0, [(5, 4), (5, 6)]                  => :splices_out_of_order
  3, 8, smallest, []                         => :position_too_large
  3, 2, largest, []                          => :total_too_large
  3, 8, 0, [(smallest, 4)]                   => :splice_out_of_reach
  1, 1, 0, [(0, largest), (1, 1)]            => none
  1, 1, 0, [(0, largest), (2, 1)]            => none
  1, 1, 2, [(0, largest), (2, 1)]            => :total_too_large
  largest, 1, 0, [(-largest, largest)]       => none
  1, 1, largest, [(-largest, 1)]             => none
  1, largest, largest, [(-largest, largest)] => :total_too_large
}

// Returns why some JSON doesn't resume, or else the total that it resumes at.
fn outcome_of(saved: Str) -> Text {
  cable = resumed_from_json(saved) catch e { return "{e}" }
  "{cable.total} m"
}

test "a save with one digit changed is refused as damaged" {
  saved = json.encode(crossing().save())
  expect outcome_of(saved) == "5276933 m"
  expect outcome_of(saved.replace("12619778", "12719778")).contains("damaged")
}

test "damage that's ahead is refused, though it wouldn't move the total" {
  var cable = short_cable()
  _ = cable.read(-25)
  expect cable.state() == (5, 1, 7)
  (right, wrong) = each((`"numerator":6`, `"numerator":7`), (`"position":20`, `"position":21`))
  expect outcome_of(json.encode(cable.save()).replace(right, wrong)).contains("damaged")
}

test "a save whose check has changed is refused as damaged" {
  saved = json.encode(crossing().save())
  Check { high, low } = try crossing().save().check
  half = each(high, low)
  wrong = each(half + 1, half + (1 << 32), -half, 0, largest, smallest)
  expect outcome_of(saved.replace("{half}", "{wrong}")).contains("damaged")
}

// None of these is promised, but a plain sum of the numbers would miss the first two.
test "a save is refused if numbers have changed places, or a splice is lost" {
  (right, wrong) = each(
    (`3,"denominator":8`, `8,"denominator":3`),
    (`4},{"position":20,"numerator":6`, `6},{"position":20,"numerator":4`),
    (`,{"position":20,"numerator":6}`, ""),
  )
  expect outcome_of(json.encode(short_cable().save()).replace(right, wrong)).contains("damaged")
}

fn with_each_bit_flipped(saved: [u8]) -> List<List<u8>> {
  List.filled_by(saved.size * 8, bit => {
    var flipped = copy saved
    flipped[bit / 8] ^= 1 << (bit % 8)
    flipped
  })
}

test "no save with one bit flipped resumes as another counter" {
  cable = each(short_cable(), crossing())
  from_bytes = with_each_bit_flipped(bytes.encode(cable.save()))
    .filter_map(saved => bytes.try_decode<Snapshot>(saved))
  from_json = with_each_bit_flipped(json.encode(cable.save()))
    .filter_map(saved => json.decode<Snapshot>(saved) catch _ { return none })
  expect not from_bytes.is_empty() and not from_json.is_empty()
  for snapshot in from_bytes + from_json {
    resumed = CableCounter.resume(snapshot) catch _ { continue }
    expect resumed == cable
  }
}

fn wording(refusal: Refusal) -> Text { "{refusal}" }

test wording {
  :numerator_not_positive   => "a cable's numerator must be at least 1"
  :denominator_not_positive => "a cable's denominator must be at least 1"
  :too_many_splices         => "a cable can't have more than 100 splices"
  :position_too_large       => "the position would be more than 2^63 - 1 pulses from zero"
  :total_too_large          => "the total would be more than 2^63 - 1 metres from zero"
  :move_too_large           => "the total would move by more than 2^63 - 1 metres in one reading"
  :count_too_large          => "the pulses to go are too many for one 64-bit reading"
  :splices_out_of_order     => "each splice must be beyond the one before it"
  :splice_out_of_reach      => "a splice must be within 2^63 - 1 pulses of zero"
  :no_such_stretch          => "a stretch's number must be from 0 to the number of splices"
  :correction_too_large     => "the correction would move the total by more than 2^63 - 1 metres"
  :damaged                  => "the save is damaged, since its numbers don't match its check"
}
