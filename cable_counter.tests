// Tests of counting. Each topic about saves has a file of its own in tests/.
import ./tests/cable_helpers {
  full_of_splices, lay_crossing, restarted_through_bytes, restarted_through_json, short_cable,
  spliced_once,
}

const largest = Int.max_value()
const smallest = Int.min_value()

// The position, the total and what's carried.
fn CableCounter.state(self) -> (Int, Int, Int) { (@position, @total, @remainder) }

fn CableCounter.splice_pairs(self) -> List<(Int, Int)> {
  @splices().map(splice => (splice.position, splice.numerator))
}

test "a splice keeps the fraction carried, even one that its own ratio couldn't leave" {
  var cable = CableCounter.new(3, 8)
  expect cable.state() == (0, 0, 0) and cable.splices().is_empty()
  expect cable.read(5) == 1 and cable.state() == (5, 1, 7)
  cable.mark_splice(4)
  expect cable.state() == (5, 1, 7)
  expect cable.read(1) == 1 and cable.state() == (6, 2, 3)
  expect cable.read(9) == 4 and cable.state() == (15, 6, 7)
  expect cable == spliced_once()
}

test "a splice stays when it's hauled back, and applies again when it's paid out" {
  var cable = spliced_once()
  expect cable.read(-12) == -5 and cable.state() == (3, 1, 1)
  expect cable.splice_pairs() == [(5, 4)]
  expect cable.read(12) == 5 and cable == spliced_once()
  expect cable.read(-16) == -7 and cable.state() == (-1, -1, 5)
}

test "a repair forgets the splices beyond it" {
  var cable = short_cable()
  expect cable.state() == (30, 16, 2)
  expect cable.read(-15) == -10
  cable.mark_splice(5)
  expect cable.splice_pairs() == [(10, 4), (15, 5)]
  expect cable.read(15) == 9 and cable.state() == (30, 15, 5)
  expect cable.read(-30) == -15 and cable.state() == (0, 0, 0)
}

test "forgotten splices leave no trace" {
  var repaired = full_of_splices(), plain = CableCounter.new(3, 8)
  _ = repaired.read(-99)
  repaired.mark_splice(5)
  _ = plain.read(1)
  plain.mark_splice(5)
  expect repaired == plain
}

test "a ratio isn't reduced" {
  var eighths = CableCounter.new(3, 8), sixteenths = CableCounter.new(6, 16)
  expect eighths.read(5) == 1 and sixteenths.read(5) == 1
  eighths.mark_splice(4)
  sixteenths.mark_splice(8)
  expect eighths.read(10) == 5 and sixteenths.read(10) == 5
  expect eighths.pulses_to_go(10) == 7 and sixteenths.pulses_to_go(10) == 7
  expect eighths.remainder == 7 and sixteenths.remainder == 14
  expect eighths != sixteenths
}

test "a splice below zero changes the length at zero" {
  var cable = CableCounter.new(3, 8)
  expect cable.read(-4) == -2 and cable.state() == (-4, -2, 4)
  cable.mark_splice(7)
  expect cable.read(4) == 4 and cable.state() == (0, 2, 0)
  expect cable.read(-6) == -5 and cable.state() == (-6, -3, 6)
}

test "a crossing has armoured cable at both ends" {
  laid = lay_crossing()
  expect laid.moves == [127_234, 5_047_911, 101_788]
  expect laid.totals == [127_234, 5_175_145, 5_276_933]

  var cable = copy laid.cable
  expect cable.read(-100_000_000) == -127_027
  expect cable.total == 5_149_906 and cable.remainder == 1_440_000_000
  expect cable.pulses_to_go(5_200_000) == 39_534_246
}

test "a reading is refused if the total would be too large" {
  sign = each(1, -1)
  var cable = CableCounter.new(3, 2)
  expect cable.read(sign * (1 << 62)) == sign * 6_917_529_027_641_081_856
  before = cable
  expect cable.read(sign * (1 << 61)) fails :total_too_large

  // This takes the position out of range too, and that's named first.
  expect cable.read(sign * (1 << 62)) fails :position_too_large
  expect cable == before
}

test "a reading is refused if the position would be too large" {
  var cable = CableCounter.new(1, 8)
  expect cable.read(smallest) fails :position_too_large
  expect cable.read(largest) == (1 << 60) - 1
  before = cable
  expect cable.read(1) fails :position_too_large
  expect cable == before
  expect cable.read(smallest) == -(1 << 60) and cable.position == -1
}

test "a reading is refused if the move would be too large, though the total would fit" {
  var cable = CableCounter.new(1, 1)
  expect cable.read(1) == 1
  before = cable
  expect cable.read(smallest) fails :move_too_large
  expect cable == before
}

test "a numerator and a denominator have to be positive" {
  bad = each(0, -3, smallest)
  expect CableCounter.new(bad, 8) fails :numerator_not_positive
  expect CableCounter.new(3, bad) fails :denominator_not_positive

  var cable = full_of_splices()
  _ = cable.read(-50)
  before = cable
  expect cable.mark_splice(bad) fails :numerator_not_positive
  expect cable == before
}

test "a mark is refused only if it would leave more than 100 splices" {
  var cable = full_of_splices()
  _ = cable.read(1)
  before = cable
  expect cable.mark_splice(5) fails :too_many_splices
  expect cable == before
  _ = cable.read(-1)
  cable.mark_splice(5)
  expect cable.splices().size == 100 and cable.splice_pairs().last() == (100, 5)
}

test "a call with two faults is refused for its numerator" {
  expect CableCounter.new(0, 0) fails :numerator_not_positive

  var cable = full_of_splices()
  _ = cable.read(1)
  expect cable.mark_splice(0) fails :numerator_not_positive
}

test "the pulses to go lead to the lowest position with enough metres" {
  cable = spliced_once()
  expect [10, 6, 1, -1].map(metres => cable.pulses_to_go(metres)) == [7, -1, -12, -17]
  expect cable == spliced_once()
}

test "the pulses to go allow for splices that are ahead" {
  var cable = spliced_once()
  _ = cable.read(-15)
  expect cable.pulses_to_go(10) == 22 and cable.pulses_to_go(0) == 0
}

test "the pulses to go are refused if the position would be too large" {
  cable = CableCounter.new(1, 8)
  expect cable.pulses_to_go((1 << 60) - 1) == largest - 7
  expect cable.pulses_to_go(each(1 << 60, -(1 << 60), largest, smallest)) fails :position_too_large
}

test "the pulses to go are judged by the total that they lead to, and not the one asked for" {
  var cable = CableCounter.new(3, 1)
  expect cable.pulses_to_go(largest) fails :total_too_large
  expect cable.read(cable.pulses_to_go(smallest)) == smallest + 2
  expect cable.pulses_to_go(1) fails :move_too_large
}

test "the pulses to go can be any 64-bit count, and no more" {
  var cable = CableCounter.new(1, 8)
  _ = cable.read(8)
  expect cable.pulses_to_go(1 - (1 << 60)) == smallest
  _ = cable.read(1)
  expect cable.pulses_to_go(1 - (1 << 60)) fails :count_too_large
}

test "a correction behind moves the total, and applies when that stretch is hauled back" {
  var cable = short_cable()
  expect cable.correct_stretch(1, 5) == 1 and cable.state() == (30, 17, 4)
  expect cable.splice_pairs() == [(10, 5), (20, 6)]
  expect cable.read(-15) == -11 and cable.state() == (15, 6, 7)
  expect cable.read(-15) == -6 and cable.state() == (0, 0, 0)
}

test "correcting the first stretch, and then correcting it back, restores the counter" {
  var cable = short_cable()
  expect cable.correct_stretch(0, 2) == -1 and cable.state() == (30, 15, 0)
  expect cable.first_numerator == 2
  expect cable.correct_stretch(0, 3) == 1 and cable == short_cable()
}

test "giving a stretch the numerator that it has changes nothing" {
  (stretch, numerator) = each((0, 3), (1, 4), (2, 6))
  var cable = short_cable()
  expect cable.correct_stretch(stretch, numerator) == 0 and cable == short_cable()
}

test "a splice stays when a correction gives its two sides the same numerator" {
  var cable = short_cable()
  expect cable.correct_stretch(2, 4) == -3 and cable.state() == (30, 13, 6)
  expect cable.splice_pairs() == [(10, 4), (20, 4)]
}

test "a correction ahead leaves the total alone, and applies when that stretch is paid out" {
  var cable = short_cable()
  _ = cable.read(-25)
  expect cable.state() == (5, 1, 7) and cable.pulses_to_go(10) == 17
  expect cable.correct_stretch(1, 7) == 0 and cable.state() == (5, 1, 7)
  expect cable.pulses_to_go(10) == 13
  expect cable.read(25) == 19 and cable.state() == (30, 20, 0)
}

test "a larger first numerator lowers the total if the first splice is below zero" {
  var cable = CableCounter.new(3, 8)
  _ = cable.read(-4)
  cable.mark_splice(7)
  _ = cable.read(4)
  expect cable.state() == (0, 2, 0)
  expect cable.correct_stretch(0, 5) == -1 and cable.state() == (0, 1, 0)
  expect cable.read(-6) == -5 and cable.state() == (-6, -4, 2)
}

test "a repair forgets a corrected stretch" {
  var cable = short_cable()
  expect cable.correct_stretch(2, 7) == 1 and cable.read(-15) == -11
  cable.mark_splice(5)
  expect cable.correct_stretch(2, 9) == 0
  expect cable.read(15) == 17 and cable.state() == (30, 23, 1)
  expect cable.correct_stretch(3, 9) fails :no_such_stretch
}

test "a correction needs a stretch that's there, and a positive numerator" {
  var cable = short_cable()
  expect cable.correct_stretch(each(3, -1, largest, smallest), each(5, 0)) fails :no_such_stretch
  expect cable.correct_stretch(each(0..=2), each(0, smallest)) fails :numerator_not_positive
  expect cable == short_cable()
}

test "a correction is refused if the total would be too large" {
  sign = each(1, -1)
  var cable = CableCounter.new(1, 1)
  _ = cable.read(sign * (1 << 62))
  before = cable
  expect cable.correct_stretch(0, 2) fails :total_too_large
  expect cable == before
  _ = cable.read(-sign)
  expect cable.correct_stretch(0, 2) == sign * ((1 << 62) - 1)
  expect cable.total == sign * (largest - 1)
}

test "a correction is refused if the move would be too large, though the total would fit" {
  var cable = CableCounter.new(1, 1)
  _ = cable.read(-2)
  cable.mark_splice(1)
  _ = cable.read(largest)
  before = cable
  expect cable.correct_stretch(0, (1 << 62) + 1) fails :correction_too_large
  expect cable == before
  expect cable.correct_stretch(0, 1 << 62) == 1 - largest and cable.total == -1
}

test "a correction may put a splice too many metres away to be read to" {
  var cable = short_cable()
  _ = cable.read(-25)
  before = cable
  expect cable.correct_stretch(1, largest) == 0
  expect cable.read(15) fails :total_too_large
  expect cable.pulses_to_go(10) == 6 and cable.pulses_to_go(largest) fails :total_too_large

  cable = restarted_through_json(cable)
  expect cable.splice_pairs() == [(10, largest), (20, 6)]
  expect cable.correct_stretch(1, 4) == 0 and cable == before
}

test "a crossing is corrected after two digits were swapped" {
  var cable = lay_crossing(thin_numerator: 12_691_778).cable
  expect cable.total == 5_305_733
  expect cable.correct_stretch(1, 12_619_778) == -28_800
  expect cable.total == 5_276_933 and cable.remainder == 3_000_000_000
}

test "a counter carries on from JSON and from bytes, with the splice that was ahead" {
  var cable = spliced_once()
  _ = cable.read(-12)
  cable = restarted_through_bytes(restarted_through_json(cable))
  expect cable.state() == (3, 1, 1)
  expect cable.read(12) == 5 and cable == spliced_once()
  expect cable.read(-16) == -7 and cable.state() == (-1, -1, 5)
}

test "a corrected counter carries on from JSON and from bytes" {
  var cable = short_cable()
  _ = cable.read(-25)
  expect cable.correct_stretch(1, 7) == 0
  cable = restarted_through_bytes(restarted_through_json(cable))
  expect cable.read(25) == 19 and cable.state() == (30, 20, 0)
}

test "a counter with the largest numbers carries on from JSON and from bytes" {
  var cable = CableCounter.new(largest, largest)
  expect cable.read(largest) == largest and cable.total == largest
  expect cable.save().check == Check { high: 3_159_188_744, low: 3_885_540_007 }

  var resumed = each(restarted_through_json(cable), restarted_through_bytes(cable))
  expect resumed == cable
  expect resumed.read(-largest) == -largest and resumed.state() == (0, 0, 0)
}

fn wording(refusal: Refusal) -> Text { "{refusal}" }

test wording {
  :numerator_not_positive   => "a cable's numerator must be at least 1"
  :denominator_not_positive => "a cable's denominator must be at least 1"
  :too_many_splices         => "a cable can't have more than 100 splices"
  :position_too_large       => "the position would be more than 2^63 - 1 pulses from zero"
  :total_too_large          => "the total would be more than 2^63 - 1 metres from zero"
  :move_too_large           => "the total would move by more than 2^63 - 1 metres in one reading"
  :count_too_large          => "the pulses to go are too many for one 64-bit reading"
  :splices_out_of_order     => "each splice must be beyond the one before it"
  :splice_out_of_reach      => "a splice must be within 2^63 - 1 pulses of zero"
  :no_such_stretch          => "a stretch's number must be from 0 to the number of splices"
  :correction_too_large     => "the correction would move the total by more than 2^63 - 1 metres"
  :damaged                  => "the save is damaged, since its numbers don't match its check"
}
