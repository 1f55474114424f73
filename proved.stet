// Laws about several calls. Each is a function that makes the calls, so what's proved is about the
// real code. This file has no "pub module" line, so the package's users can't import it.
// A claim says nothing about a call that panics, so the laws that do arithmetic also rule that out.
import bytes { Bytes }
import json { Json }
import ./cable_counter { CableCounter, Check, Snapshot, Splice, Splices }
import ./checksum { head_change_shows, splice_change_shows }
import ./remainders { count_that_leaves, every_step_is_reached }
import ./scaler { Scaler, is_representable }
import ./stretches {
  later_splices_dont_count, length_at, length_grows, numerator_in, one_stretch_changes, pulses_in,
  stretch_is_even,
}

// However the counts are split among calls, the total is their sum, converted at once and rounded
// down. A count that's refused is left out, and doesn't disturb the others.
pub fn total_is_exact(numerator: Int, denominator: Int, counts: [Int]) -> ProofOnly<Bool> {
  require denominator > 0
  claim succeeds and result
  claim never panics

  var scaler = Scaler.new(numerator, denominator), total: i128 = 0
  spec var accepted = 0
  for count in counts {
    invariant total * denominator + scaler.remainder == accepted * numerator

    total += scaler.scale(count) catch _ { continue }
    spec accepted += count
  }

  proof_only(total == (accepted * numerator).floor_div(denominator))
}

// If a count is accepted then so is its opposite, which takes back the result and restores the
// state. The smallest Int has no opposite, so it's left to the next law.
pub fn opposite_undoes(before: Scaler, count: Int) -> Bool {
  require count > Int.min_value()
  claim succeeds and result
  claim never panics

  var scaler = copy before
  out = scaler.scale(count) catch _ { return true }
  back = scaler.scale(-count)
  back == -out and scaler == before
}

// The same goes for any accepted counts that add up to zero, in any order and any pieces.
pub fn round_trip_restores(before: Scaler, counts: [Int]) -> Bool {
  require counts.sum() == 0
  claim result
  claim never panics

  var scaler = copy before, total: i128 = 0
  for at, count in counts {
    invariant total * before.denominator + scaler.remainder
      == counts[..at].sum() * before.numerator + before.remainder

    total += scaler.scale(count) catch _ { return true }
  }

  total == 0 and scaler == before
}

// Paying out never shortens the cable, hauling back never lengthens it, and a drum that's still
// does neither.
pub fn follows_the_drum(before: Scaler, count: Int) -> Bool {
  require before.numerator >= 0
  claim result

  var scaler = copy before
  units = scaler.scale(count) catch _ { return count != 0 }
  (count < 0 or units >= 0) and (count > 0 or units <= 0)
}

// A scaler whose counts are worth less than a unit each, as a drum's pulses are, refuses nothing.
pub fn small_ratio_is_never_refused(before: Scaler, count: Int) -> Bool {
  require 0 <= before.numerator < before.denominator
  claim result

  var scaler = copy before
  _ = scaler.scale(count) catch _ { return false }
  true
}

// The laws compare scalers with ==, so it mustn't overlook a number, or treat 3/8 and 6/16 alike.
pub proof fn equal_means_the_same(a: Scaler, b: Scaler) {
  claim (a == b) == (a.save() == b.save())
  claim (a == b) == identical(a, b)
}

// A scaler that's saved and resumed is the same scaler, so it gives the same results from then on.
pub fn resume_undoes_save(scaler: Scaler) -> Bool {
  claim succeeds and result

  Scaler.resume(scaler.save()) == scaler
}

// However a scaler was made or resumed, a new one comes to the same remainder after some count.
// This is worded without remainder_step, so that a slip there can't let an impossible snapshot in.
pub proof fn every_scaler_is_reachable(scaler: Scaler) {
  claim any count in 0..scaler.denominator {
    (count * scaler.numerator).floor_mod(scaler.denominator) == scaler.remainder
  }

  every_step_is_reached(scaler.numerator, scaler.denominator, scaler.remainder)
}

// A caller's record, like the one in README.md. Every format writes a scaler through its stand-in.
pub data Counter is Json, Bytes { metres: Int, drum: Scaler }

// A scaler that's saved inside a record comes back the same, and so does the total beside it.
pub fn json_reads_back(counter: Counter) -> Bool {
  claim succeeds and result

  json.decode<Counter>(json.encode(counter)) == counter
}

pub fn bytes_read_back(counter: Counter) -> Bool {
  claim result

  bytes.try_decode<Counter>(bytes.encode(counter)) == counter
}

// The rest of these laws are about the cable counter.

// Its claims speak of `length`, so this checks that by the rule for one pulse: it's worth the
// numerator of the last splice that it's beyond, or the first numerator if there's none.
pub proof fn each_pulse_has_its_own_ratio(cable: CableCounter, stretch: Int, position: Int) {
  require 0 <= stretch <= cable.splices().size
  require every i, splice in cable.splices() { (splice.position < position) == (i < stretch) }
  claim cable.length(position) - cable.length(position - 1)
    == if stretch == 0 { cable.first_numerator } else { cable.splices()[stretch - 1].numerator }
  claim if stretch == 0 { cable.length(position) == position * cable.first_numerator }

  stretch_is_even(cable.first_numerator, cable.splices(), stretch, position - 1, position)
  if stretch == 0 {
    later_splices_dont_count(cable.first_numerator, cable.splices(), 0, position)
  }
}

// Paying out never shortens the cable, and hauling back never lengthens it.
pub proof fn total_follows_the_drum(cable: CableCounter, nearer: Int, further: Int) {
  require nearer <= further
  claim cable.total_at(nearer) <= cable.total_at(further)

  length_grows(cable.first_numerator, cable.splices(), nearer, further)
}

// A counter is no more than its snapshot, whatever readings and forgotten splices led to it.
pub proof fn equal_counters_are_the_same(a: CableCounter, b: CableCounter) {
  claim (a == b) == (a.save() == b.save())
  claim (a == b) == identical(a, b)
}

// Accepted readings that add up to zero give back their metres, and restore the counter.
pub fn round_trip_restores_a_counter(before: CableCounter, counts: [Int]) -> Bool {
  require counts.sum() == 0
  claim result
  claim never panics

  var cable = copy before, moved: i128 = 0
  for at, count in counts {
    invariant cable.position == before.position + counts[..at].sum()
    invariant moved == cable.total - before.total

    moved += cable.read(count) catch _ { return true }
  }

  proof equal_counters_are_the_same(cable, before)
  moved == 0 and cable == before
}

// Reading the pulses to go is accepted, and brings the total to the metres that were asked for.
// No reading that stops short of that does.
pub fn pulses_to_go_are_just_enough(before: CableCounter, metres: Int, fewer: Int) -> Bool {
  claim succeeds and result

  count = before.pulses_to_go(metres) catch _ { return true }
  var cable = copy before, short = copy before
  _ = cable.read(count)
  if cable.total < metres { return false }
  if fewer >= count { return true }
  _ = short.read(fewer) catch _ { return true }
  proof total_follows_the_drum(before, short.position, before.position + count - 1)
  short.total < metres
}

// After a correction, each pulse of that stretch is worth the new numerator, and every other pulse
// is worth what it was. A pulse is named by the position that it ends at.
pub fn only_that_stretch_is_corrected(
  before: CableCounter,
  stretch: Int,
  numerator: Int,
  pulse: Int,
) -> ProofOnly<Bool> {
  claim result

  var cable = copy before
  _ = cable.correct_stretch(stretch, numerator) catch _ { return proof_only(true) }
  spec splices = before.splices()
  spec is_inside = (stretch == 0 or splices[stretch - 1].position < pulse)
    and (stretch == splices.size or pulse <= splices[stretch].position)
  proof one_stretch_changes(
    stretch,
    before.first_numerator,
    splices,
    cable.first_numerator,
    cable.splices(),
    pulse,
  )
  proof one_stretch_changes(
    stretch,
    before.first_numerator,
    splices,
    cable.first_numerator,
    cable.splices(),
    pulse - 1,
  )
  prove if is_inside { cable.length(pulse) - cable.length(pulse - 1) == numerator } by {
    stretch_is_even(cable.first_numerator, cable.splices(), stretch, pulse - 1, pulse)
  }

  proof_only(
    cable.length(pulse) - cable.length(pulse - 1)
      == if is_inside { numerator } else { before.length(pulse) - before.length(pulse - 1) }
  )
}

// If a correction is accepted then so is correcting it back, which gives back its metres and
// restores the counter. So a mistyped correction can always be undone.
pub fn correcting_back_restores(before: CableCounter, stretch: Int, numerator: Int) -> Bool {
  claim succeeds and result
  claim never panics

  var cable = copy before
  out = cable.correct_stretch(stretch, numerator) catch _ { return true }
  original = numerator_in(before.first_numerator, before.splices(), stretch)
  prove cable.corrected_total(stretch, original) == before.total by {
    one_stretch_changes(
      stretch,
      cable.first_numerator,
      cable.splices(),
      before.first_numerator,
      before.splices(),
      before.position,
    )
  }

  back = cable.correct_stretch(stretch, original)
  back == -out and cable == before
}

pub fn same_numerator_changes_nothing(before: CableCounter, stretch: Int) -> Bool {
  require 0 <= stretch <= before.splices().size
  claim succeeds and result

  var cable = copy before
  moved =
    cable.correct_stretch(stretch, numerator_in(before.first_numerator, before.splices(), stretch))
  proof equal_counters_are_the_same(cable, before)
  moved == 0 and cable == before
}

// Cable that's still ahead can take any positive numerator, and what's been counted doesn't move.
pub fn correction_ahead_moves_nothing(before: CableCounter, stretch: Int, numerator: Int) -> Bool {
  require 1 <= stretch <= before.splices().size, numerator >= 1
  require before.position <= before.splices()[stretch - 1].position
  claim succeeds and result

  var cable = copy before
  moved = cable.correct_stretch(stretch, numerator)
  moved == 0 and cable.total == before.total and cable.remainder == before.remainder
}

pub fn resume_undoes_a_counters_save(cable: CableCounter) -> Bool {
  claim succeeds and result

  resumed = CableCounter.resume(cable.save())
  resumed == cable
}

// The same goes for a save from before there were checks.
pub fn a_save_with_no_check_resumes(cable: CableCounter) -> Bool {
  claim succeeds and result

  resumed = CableCounter.resume(Snapshot { ..cable.save(), check: none })
  resumed == cable
}

// Each of the numbers that a counter saves. A splice is named by its index.
pub type SavedNumber =
  | first_numerator
  | denominator
  | position
  | splice_position(Int)
  | splice_numerator(Int)

// If any one number in a save has changed, to whatever value, the save doesn't resume.
pub fn a_changed_number_is_refused(cable: CableCounter, number: SavedNumber, value: Int) -> Bool {
  claim result

  var snapshot = cable.save(), splices = copy cable.splices()
  match number {
    :first_numerator => snapshot.first_numerator = value
    :denominator => snapshot.denominator = value
    :position => snapshot.position = value
    :splice_position(i) => if 0 <= i < splices.size { splices[i].position = value }
    :splice_numerator(i) => if 0 <= i < splices.size { splices[i].numerator = value }
  }

  snapshot.splices = Splices.of(splices) else return false
  if snapshot == cable.save() { return true }
  proof {
    if number is :splice_position(i) | :splice_numerator(i) {
      splice_change_shows(cable.save(), snapshot, i, cable.splices()[i], splices[i])
    } else {
      head_change_shows(cable.save(), snapshot)
    }
  }

  _ = CableCounter.resume(snapshot) catch _ { return true }
  false
}

// If only the check has changed, to whatever value, the save is refused as damaged.
pub fn a_changed_check_is_refused(cable: CableCounter, check: Check) -> Bool {
  claim result

  snapshot = Snapshot { ..cable.save(), check }
  if snapshot == cable.save() { return true }
  _ = CableCounter.resume(snapshot) catch e { return e is :damaged }
  false
}

// Numbers that are refused with no check are refused for the same reason with any check.
pub fn a_check_changes_no_other_reason(snapshot: Snapshot) -> Bool {
  claim result

  _ = CableCounter.resume(Snapshot { ..snapshot, check: none }) catch reason {
    _ = CableCounter.resume(snapshot) catch e { return e == reason }
    return false
  }

  true
}

pub data Logbook is Json, Bytes { ship: Text, cable: Snapshot }

// A snapshot comes back the same, by itself or inside a caller's record.
pub fn snapshot_json_reads_back(logbook: Logbook) -> Bool {
  claim succeeds and result

  json.decode<Snapshot>(json.encode(logbook.cable)) == logbook.cable
    and json.decode<Logbook>(json.encode(logbook)) == logbook
}

pub fn snapshot_bytes_read_back(logbook: Logbook) -> Bool {
  claim result

  bytes.try_decode<Snapshot>(bytes.encode(logbook.cable)) == logbook.cable
    and bytes.try_decode<Logbook>(bytes.encode(logbook)) == logbook
}

// However a counter was made or resumed, a new one comes to it by readings, marks and corrections
// alone. This is worded without is_possible, so that a slip there can't let an impossible snapshot
// in.
pub fn every_counter_is_reachable(goal: CableCounter) -> Bool {
  claim succeeds and result
  claim never panics
  claim terminates

  // While every numerator is 1, every position can be read to.
  var cable = CableCounter.new(1, goal.denominator)
  for i, splice in goal.splices() {
    invariant cable.splices().size == i
    invariant every j in 0..i { cable.splices()[j].position == goal.splices()[j].position }
    invariant every earlier in cable.splices() { earlier.numerator == 1 }

    proof ones_count_pulses(cable.splices(), splice.position)
    creep(edit cable, splice.position)
    prove cable.splices().filter(earlier => earlier.position < cable.position) == cable.splices()
    cable.mark_splice(1)
  }

  // Back in stretch 0, correcting the others doesn't move the total.
  start = min(min(0, goal.position), goal.splices().first()?.position else 0)
  proof ones_count_pulses(cable.splices(), start)
  creep(edit cable, start)
  for i, splice in goal.splices() {
    invariant cable.first_numerator == 1 and cable.position == start
    invariant cable.denominator == goal.denominator
    invariant cable.splices().size == goal.splices().size
    invariant every j, laid in cable.splices() {
      laid.position == goal.splices()[j].position
        and (j >= i or laid.numerator == goal.splices()[j].numerator)
    }

    prove pulses_in(cable.splices(), i + 1, start) == 0
    _ = cable.correct_stretch(i + 1, splice.numerator)
  }

  raise_first_numerator(edit cable, goal)
  creep(edit cable, goal.position)
  cable == goal
}

proof fn ones_count_pulses(splices: [Splice], position: Int) {
  require every splice in splices { splice.numerator == 1 }
  claim length_at(1, splices, position) == position

  if splices.last() is some(last) {
    ones_count_pulses(splices[..splices.size - 1], min(position, last.position))
  }
}

// With a splice below zero, a larger first numerator lowers the total. Paying out raises it, so
// this takes turns between the two, and the total stays in range.
fn raise_first_numerator(edit cable: CableCounter, goal: CableCounter) {
  proved require cable.splices() == goal.splices() and cable.denominator == goal.denominator
  proved require cable.first_numerator <= goal.first_numerator and cable.position <= goal.position
  proved require pulses_in(goal.splices(), 0, cable.position) <= 0
  claim succeeds and cable.first_numerator == goal.first_numerator
  claim cable.splices() == goal.splices() and cable.denominator == goal.denominator

  while cable.first_numerator < goal.first_numerator {
    invariant cable.splices() == goal.splices() and cable.denominator == goal.denominator
    invariant cable.first_numerator <= goal.first_numerator and cable.position <= goal.position
    invariant pulses_in(goal.splices(), 0, cable.position) <= 0
    decreases goal.first_numerator - cable.first_numerator + goal.position - cable.position

    spec here = cable.position
    if cable.total < 0 and cable.position < goal.position {
      proof length_grows(cable.first_numerator, cable.splices(), here, here + 1)

      // The first numerator is never raised at a place where that would add to the length.
      prove if here == 0 and pulses_in(goal.splices(), 0, 1) > 0 { cable.length(here) == 0 } by {
        later_splices_dont_count(cable.first_numerator, cable.splices(), 0, here)
      }

      prove cable.total <= cable.total_at(here + 1) < cable.total + (1 << 63)
      _ = cable.read(1)
    } else {
      spec next = cable.corrected_total(0, cable.first_numerator + 1)
      proof one_stretch_changes(
        0,
        cable.first_numerator,
        cable.splices(),
        goal.first_numerator,
        goal.splices(),
        here,
      )
      prove cable.total - (1 << 63) < next <= cable.total

      // The total can only fall as far as the goal's, which is in range.
      prove if here == goal.position {
        goal.length(here) <= cable.length(here) + pulses_in(goal.splices(), 0, here)
      }

      prove if here == goal.position { goal.total <= next }
      _ = cable.correct_stretch(0, cable.first_numerator + 1)
    }
  }
}

// Goes a pulse at a time, since that's never too large a move.
fn creep(edit cable: CableCounter, end: Int) {
  proved require is_representable(end) and is_representable(cable.total_at(end))
  claim succeeds and cable.position == end and cable.splices() == (old cable).splices()
  claim cable.first_numerator == old cable.first_numerator
    and cable.denominator == old cable.denominator

  while cable.position != end {
    decreases max(end - cable.position, cable.position - end)

    count = if cable.position < end { 1 } else { -1 }
    spec next = cable.position + count
    proof length_grows(cable.first_numerator, cable.splices(), cable.position, next)
    proof length_grows(cable.first_numerator, cable.splices(), next, end)
    prove cable.total_at(cable.position) == cable.total

    // The next total is in range, since it's between two that are.
    prove min(cable.total, cable.total_at(end))
      <= cable.total_at(next)
      <= max(cable.total, cable.total_at(end))
    _ = cable.read(count)
  }
}
