// The law that `resume` accepts only what some counter could have come to. Its proof builds that
// counter a call at a time, and is far too slow to run.
import ../cable_counter { CableCounter }
import ../scaler { is_representable }
import ../stretches { Ratios, later_splices_dont_count, length_grows, one_stretch_changes }

// However a counter was made or resumed, a new one comes to it by readings, marks and corrections
// alone. This is worded without is_possible, so that a slip there can't let an impossible snapshot
// in.
pub fn every_counter_is_reachable(goal: CableCounter) -> Bool {
  claim succeeds and result
  claim never panics
  claim terminates

  // While every numerator is 1, every position can be read to.
  var cable = CableCounter.new(1, goal.denominator)
  for i, splice in goal.splices() {
    invariant cable.splices().size == i
    invariant every j in 0..i { cable.splices()[j].position == goal.splices()[j].position }
    invariant every earlier in cable.splices() { earlier.numerator == 1 }

    proof ones_count_pulses(cable.ratios(), splice.position)
    creep(edit cable, splice.position)
    prove cable.splices().filter(earlier => earlier.position < cable.position) == cable.splices()
    cable.mark_splice(1)
  }

  // Back in stretch 0, correcting the others doesn't move the total.
  start = min(min(0, goal.position), goal.splices().first()?.position else 0)
  proof ones_count_pulses(cable.ratios(), start)
  creep(edit cable, start)
  for i, splice in goal.splices() {
    invariant cable.first_numerator == 1 and cable.position == start
    invariant cable.denominator == goal.denominator
    invariant cable.splices().size == goal.splices().size
    invariant every j, laid in cable.splices() {
      laid.position == goal.splices()[j].position
        and (j >= i or laid.numerator == goal.splices()[j].numerator)
    }

    prove cable.ratios().pulses_in(i + 1, start) == 0
    prove cable.corrected_total(i + 1, splice.numerator) == cable.total
    _ = cable.correct_stretch(i + 1, splice.numerator)
  }

  raise_first_numerator(edit cable, goal)
  creep(edit cable, goal.position)
  cable == goal
}

proof fn ones_count_pulses(ratios: Ratios, position: Int) {
  require ratios.first_numerator == 1, every splice in ratios.splices { splice.numerator == 1 }
  claim ratios.length_at(position) == position
  decreases ratios.splices.size

  if ratios.splices.last() is some(last) {
    ones_count_pulses(ratios.without_last_splice(), min(position, last.position))
  }
}

// With a splice below zero, a larger first numerator lowers the total. Paying out raises it, so
// this takes turns between the two, and the total stays in range.
fn raise_first_numerator(edit cable: CableCounter, goal: CableCounter) {
  proved require cable.splices() == goal.splices() and cable.denominator == goal.denominator
  proved require cable.first_numerator <= goal.first_numerator and cable.position <= goal.position
  proved require goal.ratios().pulses_in(0, cable.position) <= 0
  claim succeeds and cable.first_numerator == goal.first_numerator
  claim cable.splices() == goal.splices() and cable.denominator == goal.denominator

  while cable.first_numerator < goal.first_numerator {
    invariant cable.splices() == goal.splices() and cable.denominator == goal.denominator
    invariant cable.first_numerator <= goal.first_numerator and cable.position <= goal.position
    invariant goal.ratios().pulses_in(0, cable.position) <= 0
    decreases goal.first_numerator - cable.first_numerator + goal.position - cable.position

    spec here = cable.position
    if cable.total < 0 and cable.position < goal.position {
      proof length_grows(cable.ratios(), here, here + 1)

      // The first numerator is never raised at a place where that would add to the length.
      prove if here == 0 and goal.ratios().pulses_in(0, 1) > 0 { cable.length(here) == 0 } by {
        later_splices_dont_count(cable.ratios(), 0, here)
      }

      prove cable.total <= cable.total_at(here + 1) < cable.total + (1 << 63)
      _ = cable.read(1)
    } else {
      spec next = cable.corrected_total(0, cable.first_numerator + 1)
      proof one_stretch_changes(0, cable.ratios(), goal.ratios(), here)
      prove cable.total - (1 << 63) < next <= cable.total

      // The total can only fall as far as the goal's, which is in range.
      prove if here == goal.position {
        goal.length(here) <= cable.length(here) + goal.ratios().pulses_in(0, here)
      }

      prove if here == goal.position { goal.total <= next }
      _ = cable.correct_stretch(0, cable.first_numerator + 1)
    }
  }
}

// Goes a pulse at a time, since that's never too large a move.
fn creep(edit cable: CableCounter, end: Int) {
  proved require is_representable(end) and is_representable(cable.total_at(end))
  claim succeeds and cable.position == end and cable.splices() == (old cable).splices()
  claim cable.first_numerator == old cable.first_numerator
    and cable.denominator == old cable.denominator

  while cable.position != end {
    decreases max(end - cable.position, cable.position - end)

    count = if cable.position < end { 1 } else { -1 }
    spec next = cable.position + count
    proof length_grows(cable.ratios(), cable.position, next)
    proof length_grows(cable.ratios(), next, end)
    prove cable.total_at(cable.position) == cable.total

    // The next total is in range, since it's between two that are.
    prove min(cable.total, cable.total_at(end))
      <= cable.total_at(next)
      <= max(cable.total, cable.total_at(end))
    _ = cable.read(count)
  }
}
