// Measures a cable whose splices divide it into stretches. Stretch 0 is all that's before the first
// splice, and each splice is the last position of one stretch. Lengths are in parts of the
// denominator, so nothing here is rounded.
import ./splices { Splice }

must not panic

// What a pulse is worth on each stretch of a cable. The stretches share one denominator, so only
// their numerators are here. The splices are borrowed, so making one of these copies none of them.
pub data Ratios { first_numerator: Int, splices: [Splice] }

// Where a walk along the cable ended, and how long it was. That's negative if it went back.
pub data Walk { stretch: Int, length: i128 }

// Walks from a position in the given stretch to any other. It only looks at the splices that it
// crosses, and the nearest one on each side.
pub fn Ratios.walk(self, start_stretch: Int, start: Int, end: Int) -> Walk {
  proved require @are_valid(), @stretch_contains(start_stretch, start)
  claim @stretch_contains(result.stretch, end)
  claim result.length == @length_at(end) - @length_at(start)
  claim if @splices.all(splice => not is_between(splice.position, start, end)) {
    Ratios.look_up_numerator.calls.size <= 2
  }

  var stretch = start_stretch, at = start, length: i128 = 0
  while stretch < @splices.size and @splices[stretch].position < end {
    invariant Ratios.look_up_numerator.calls.size == stretch - start_stretch
    invariant stretch == start_stretch or @splices[stretch - 1].position < end
    invariant @stretch_touches(stretch, at)
    invariant length == @length_at(at) - @length_at(start)

    proof stretch_has_one_ratio(self, stretch, at, @splices[stretch].position)
    proof length_grows(self, start, @splices[stretch].position)
    length += (i128(@splices[stretch].position) - at) * @look_up_numerator(stretch)
    at = @splices[stretch].position
    stretch += 1
  }

  while stretch > 0 and @splices[stretch - 1].position >= end {
    invariant Ratios.look_up_numerator.calls.size
      == max(stretch - start_stretch, start_stretch - stretch)
    invariant stretch <= start_stretch or @splices[stretch - 1].position < end
    invariant @stretch_touches(stretch, at)
    invariant stretch == @splices.size or end <= @splices[stretch].position
    invariant length == @length_at(at) - @length_at(start)

    proof stretch_has_one_ratio(self, stretch, at, @splices[stretch - 1].position)
    proof length_grows(self, start, @splices[stretch - 1].position)
    length += (i128(@splices[stretch - 1].position) - at) * @look_up_numerator(stretch)
    at = @splices[stretch - 1].position
    stretch -= 1
  }

  prove if stretch > start_stretch + 1 {
    is_between(@splices[start_stretch + 1].position, start, end)
  }

  prove if stretch < start_stretch - 1 {
    is_between(@splices[start_stretch - 1].position, start, end)
  }

  proof stretch_has_one_ratio(self, stretch, at, end)
  proof length_grows(self, start, end)
  Walk { stretch, length: length + (i128(end) - at) * @look_up_numerator(stretch) }
}

// Finds the stretch that a position is in, and the cable's whole length there.
pub fn Ratios.measure(self, position: Int) -> Walk {
  proved require @are_valid()
  claim @stretch_contains(result.stretch, position)
  claim result.length == @length_at(position)

  // The walk starts in stretch 0, where the length is just the position times the first numerator.
  start = if @splices.first() is some(splice) { splice.position } else { 0 }
  proof length_from_stretch_start(self, 0, start)
  proof length_fits(self, position)
  walked = @walk(0, start, position)
  Walk { ..walked, length: i128(start) * @first_numerator + walked.length }
}

// The lowest position where the cable has at least this length. It may be too far off for an Int.
pub fn Ratios.position_reaching(self, goal: i128) -> i128 {
  proved require @are_valid(), is_measurable(goal)
  claim @length_at(result - 1) < goal <= @length_at(result)

  // Stretch 0 is measured from position 0, even if a splice ends it before there.
  var at = 0, length: i128 = 0, numerator = @first_numerator
  spec var stretch = 0
  for i, splice in @splices {
    invariant stretch == i and numerator == @numerator_of(i)
    invariant if i == 0 {
      at == 0 and length == 0
    } else {
      at == @splices[i - 1].position and length == @length_at(at) and length < goal
    }

    proof length_from_stretch_start(self, i, splice.position)
    proof length_fits(self, splice.position)
    length_at_splice = length + (i128(splice.position) - at) * numerator
    if length_at_splice >= goal { break }
    at = splice.position
    length = length_at_splice
    numerator = splice.numerator
    spec stretch += 1
  }

  proof length_fits(self, at)

  // Rounding the excess down rounds the shortfall up.
  position = at - (length - goal).floor_div(numerator)
  prove length + (position - 1 - at) * numerator < goal <= length + (position - at) * numerator

  // That position and the one before it are both measured by this stretch.
  prove @stretch_contains(stretch, position)
  proof length_from_stretch_start(self, stretch, position)
  proof length_from_stretch_start(self, stretch, position - 1)
  position
}

// A walk calls this once for each stretch that it passes through. So claims count its calls to
// limit a reading's work, which they can't measure in time.
pub fn Ratios.look_up_numerator(self, stretch: Int) -> Int {
  require 0 <= stretch <= @splices.size

  if stretch == 0 { @first_numerator } else { @splices[stretch - 1].numerator }
}

// The rest of this file is only for the proofs.

// What a stretch's numerator is, for claims. It has the same body as look_up_numerator, and has to
// stay separate, or one slip would change both the code and the claims that judge it.
pub spec fn Ratios.numerator_of(self, stretch: Int) -> Int {
  require 0 <= stretch <= @splices.size

  if stretch == 0 { @first_numerator } else { @splices[stretch - 1].numerator }
}

// The exact length at a position, added up over the stretches.
pub spec fn Ratios.length_at(self, position: Int) -> Int {
  decreases @splices.size

  last = @splices.last() else return position * @first_numerator
  before = @without_last_splice()
  if position <= last.position { return before.length_at(position) }
  before.length_at(last.position) + (position - last.position) * last.numerator
}

pub spec fn Ratios.with_first_splices(self, count: Int) -> Ratios {
  require 0 <= count <= @splices.size

  Ratios { ..self, splices: @splices[..count] }
}

pub spec fn Ratios.without_last_splice(self) -> Ratios {
  require @splices.size > 0

  @with_first_splices(@splices.size - 1)
}

// Every numerator is positive, and the splices are in order.
pub spec fn Ratios.are_valid(self) -> Bool {
  0 < @first_numerator < 1 << 63
    and every splice in @splices { splice.numerator > 0 }
    and every j in 0..@splices.size {
      every i in 0..j { @splices[i].position < @splices[j].position }
    }
}

// No total of 64 bits, times any denominator, is longer than this.
pub spec fn is_measurable(length: Int) -> Bool {
  -(1 << 126) + (1 << 63) <= length <= (1 << 126) - (1 << 63)
}

// Each position is in just one stretch. A splice's own position is in the stretch before it.
pub spec fn Ratios.stretch_contains(self, stretch: Int, position: Int) -> Bool {
  @stretch_touches(stretch, position)
    and (stretch == 0 or @splices[stretch - 1].position < position)
}

// The position is in the stretch, or at the splice that it starts from.
spec fn Ratios.stretch_touches(self, stretch: Int, position: Int) -> Bool {
  0 <= stretch <= @splices.size
    and (stretch == 0 or @splices[stretch - 1].position <= position)
    and (stretch == @splices.size or position <= @splices[stretch].position)
}

pub spec fn is_between(position: Int, a: Int, b: Int) -> Bool { min(a, b) < position < max(a, b) }

// How many of a stretch's pulses count toward the length at a position. Stretch 0 is measured from
// position 0, so its count may be negative.
pub spec fn Ratios.pulses_in(self, stretch: Int, position: Int) -> Int {
  require 0 <= stretch <= @splices.size

  end = if stretch == @splices.size { position } else { min(position, @splices[stretch].position) }
  if stretch == 0 { end } else { max(end - @splices[stretch - 1].position, 0) }
}

// Two cables are spliced in the same places, and have the same numerator on every other stretch.
pub spec fn Ratios.differ_only_in(self, stretch: Int, other: Ratios) -> Bool {
  other.splices.size == @splices.size
    and (stretch == 0 or other.first_numerator == @first_numerator)
    and every i in 0..@splices.size {
      other.splices[i].position == @splices[i].position
        and (stretch == i + 1 or other.splices[i].numerator == @splices[i].numerator)
    }
}

// A new numerator for one stretch changes a length by the difference, for each of that stretch's
// pulses that the length counts.
pub proof fn one_stretch_changes(stretch: Int, before: Ratios, after: Ratios, position: Int) {
  require before.are_valid(), 0 <= stretch <= before.splices.size
  require before.differ_only_in(stretch, after)
  claim after.length_at(position) - before.length_at(position)
    == (after.numerator_of(stretch) - before.numerator_of(stretch))
      * before.pulses_in(stretch, position)
  decreases before.splices.size

  if before.splices.last() is some(last) {
    if stretch == before.splices.size {
      prove after.without_last_splice().splices == before.without_last_splice().splices
    } else {
      one_stretch_changes(
        stretch,
        before.without_last_splice(),
        after.without_last_splice(),
        min(position, last.position),
      )
    }
  }
}

// The splices that are at or beyond a position make no difference to the length there.
pub proof fn later_splices_dont_count(ratios: Ratios, kept: Int, position: Int) {
  require 0 <= kept <= ratios.splices.size,
    every i in kept..ratios.splices.size { position <= ratios.splices[i].position }
  claim ratios.length_at(position) == ratios.with_first_splices(kept).length_at(position)
  decreases ratios.splices.size

  if kept < ratios.splices.size {
    later_splices_dont_count(ratios.without_last_splice(), kept, position)
  }
}

// A length is the length where its stretch starts, plus the pulses since then times its numerator.
proof fn length_from_stretch_start(ratios: Ratios, stretch: Int, position: Int) {
  require ratios.are_valid(), ratios.stretch_touches(stretch, position)
  claim ratios.length_at(position)
    == if stretch == 0 {
      position * ratios.first_numerator
    } else {
      ratios.length_at(ratios.splices[stretch - 1].position)
        + (position - ratios.splices[stretch - 1].position) * ratios.splices[stretch - 1].numerator
    }

  decreases ratios.splices.size

  if stretch < ratios.splices.size {
    length_from_stretch_start(ratios.without_last_splice(), stretch, position)
  }
}

// Between two positions in one stretch, every pulse is worth that stretch's numerator.
pub proof fn stretch_has_one_ratio(ratios: Ratios, stretch: Int, a: Int, b: Int) {
  require ratios.are_valid(), ratios.stretch_touches(stretch, a), ratios.stretch_touches(stretch, b)
  claim ratios.length_at(b) - ratios.length_at(a) == (b - a) * ratios.numerator_of(stretch)
}

// Each pulse is worth at least one part, and at most the largest Int.
pub proof fn length_grows(ratios: Ratios, a: Int, b: Int) {
  require ratios.are_valid()
  claim if a <= b {
    b - a <= ratios.length_at(b) - ratios.length_at(a) <= (b - a) * ((1 << 63) - 1)
  } else {
    a - b <= ratios.length_at(a) - ratios.length_at(b) <= (a - b) * ((1 << 63) - 1)
  }

  decreases ratios.splices.size

  if ratios.splices.last() is some(last) {
    length_grows(ratios.without_last_splice(), min(a, last.position), min(b, last.position))
  }
}

// The length at any 64-bit position fits in an i128, even where the total is far out of range.
proof fn length_fits(ratios: Ratios, position: Int) {
  require ratios.are_valid(), -(1 << 63) <= position < 1 << 63
  claim -(1 << 126) + (1 << 63) <= ratios.length_at(position) < 1 << 127

  start = if ratios.splices.first() is some(splice) {
    min(position, splice.position)
  } else {
    position
  }

  length_from_stretch_start(ratios, 0, start)
  length_grows(ratios, start, position)
}

// Picking out the splices that are behind a position gives the start of the list.
pub proof fn splices_behind_come_first(splices: [Splice], stretch: Int, position: Int) {
  require 0 <= stretch <= splices.size
  require every i, splice in splices { (splice.position < position) == (i < stretch) }
  claim splices.filter(splice => splice.position < position) == splices[..stretch]
}
