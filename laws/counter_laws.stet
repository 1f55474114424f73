// Laws about a cable counter's readings and corrections.
import ../cable_counter { CableCounter }
import ../stretches {
  later_splices_dont_count, length_grows, one_stretch_changes, stretch_has_one_ratio,
}

// A counter's claims speak of `length`, so this ties that to the rule for one pulse: it's worth the
// numerator of the last splice that it's beyond, or the first numerator if there's none.
pub proof fn each_pulse_has_its_own_ratio(cable: CableCounter, stretch: Int, position: Int) {
  require 0 <= stretch <= cable.splices().size
  require every i, splice in cable.splices() { (splice.position < position) == (i < stretch) }
  claim cable.length(position) - cable.length(position - 1)
    == if stretch == 0 { cable.first_numerator } else { cable.splices()[stretch - 1].numerator }
  claim if stretch == 0 { cable.length(position) == position * cable.first_numerator }

  stretch_has_one_ratio(cable.ratios(), stretch, position - 1, position)
  if stretch == 0 { later_splices_dont_count(cable.ratios(), 0, position) }
}

// Paying out never shortens the cable, and hauling back never lengthens it.
pub proof fn total_follows_the_drum(cable: CableCounter, nearer: Int, further: Int) {
  require nearer <= further
  claim cable.total_at(nearer) <= cable.total_at(further)

  length_grows(cable.ratios(), nearer, further)
}

// A counter is no more than its snapshot, whatever readings and forgotten splices led to it.
pub proof fn equal_means_the_same(a: CableCounter, b: CableCounter) {
  claim (a == b) == (a.save() == b.save())
  claim (a == b) == identical(a, b)
}

// Accepted readings that add up to zero give back their metres, and restore the counter.
pub fn round_trip_restores(before: CableCounter, counts: [Int]) -> Bool {
  require counts.sum() == 0
  claim result
  claim never panics

  var cable = copy before, moved: i128 = 0
  for at, count in counts {
    invariant cable.position == before.position + counts[..at].sum()
    invariant moved == cable.total - before.total

    moved += cable.read(count) catch _ { return true }
  }

  proof equal_means_the_same(cable, before)
  moved == 0 and cable == before
}

// Reading the pulses to go is accepted, and brings the total to the metres that were asked for.
// No reading that stops short of that does.
pub fn pulses_to_go_are_just_enough(before: CableCounter, metres: Int, fewer: Int) -> Bool {
  claim succeeds and result

  count = before.pulses_to_go(metres) catch _ { return true }
  var cable = copy before, short = copy before
  _ = cable.read(count)
  if cable.total < metres { return false }
  if fewer >= count { return true }
  _ = short.read(fewer) catch _ { return true }
  proof total_follows_the_drum(before, short.position, before.position + count - 1)
  short.total < metres
}

// After a correction, each pulse of that stretch is worth the new numerator, and every other pulse
// is worth what it was. A pulse is named by the position that it ends at.
pub fn only_that_stretch_is_corrected(
  before: CableCounter,
  stretch: Int,
  numerator: Int,
  pulse: Int,
) -> ProofOnly<Bool> {
  claim result

  var cable = copy before
  _ = cable.correct_stretch(stretch, numerator) catch _ { return proof_only(true) }
  spec splices = before.splices()
  spec is_inside = (stretch == 0 or splices[stretch - 1].position < pulse)
    and (stretch == splices.size or pulse <= splices[stretch].position)
  proof one_stretch_changes(stretch, before.ratios(), cable.ratios(), pulse)
  proof one_stretch_changes(stretch, before.ratios(), cable.ratios(), pulse - 1)
  prove if is_inside { cable.length(pulse) - cable.length(pulse - 1) == numerator } by {
    stretch_has_one_ratio(cable.ratios(), stretch, pulse - 1, pulse)
  }

  proof_only(
    cable.length(pulse) - cable.length(pulse - 1)
      == if is_inside { numerator } else { before.length(pulse) - before.length(pulse - 1) }
  )
}

// If a correction is accepted then so is correcting it back, which gives back its metres and
// restores the counter. So a mistyped correction can always be undone.
pub fn correcting_back_restores(before: CableCounter, stretch: Int, numerator: Int) -> Bool {
  claim succeeds and result
  claim never panics

  var cable = copy before
  out = cable.correct_stretch(stretch, numerator) catch _ { return true }
  original = before.ratios().look_up_numerator(stretch)
  prove cable.corrected_total(stretch, original) == before.total by {
    one_stretch_changes(stretch, cable.ratios(), before.ratios(), before.position)
  }

  back = cable.correct_stretch(stretch, original)
  back == -out and cable == before
}

pub fn same_numerator_changes_nothing(before: CableCounter, stretch: Int) -> Bool {
  require 0 <= stretch <= before.splices().size
  claim succeeds and result

  var cable = copy before
  moved = cable.correct_stretch(stretch, before.ratios().look_up_numerator(stretch))
  proof equal_means_the_same(cable, before)
  moved == 0 and cable == before
}

// Cable that's still ahead can take any positive numerator, and what's been counted doesn't move.
pub fn correction_ahead_moves_nothing(before: CableCounter, stretch: Int, numerator: Int) -> Bool {
  require 1 <= stretch <= before.splices().size, numerator >= 1
  require before.position <= before.splices()[stretch - 1].position
  claim succeeds and result

  // None of that stretch's pulses has been counted.
  prove before.ratios().pulses_in(stretch, before.position) == 0
  prove before.corrected_total(stretch, numerator) == before.total
  var cable = copy before
  moved = cable.correct_stretch(stretch, numerator)
  proof one_stretch_changes(stretch, before.ratios(), cable.ratios(), before.position)
  moved == 0 and cable.total == before.total and cable.remainder == before.remainder
}
