// Measures a cable whose splices divide it into stretches. Stretch 0 is all that's before the first
// splice, and each splice is the last position of one stretch. Lengths are in parts of the
// denominator, so nothing here is rounded.
import ./splices { Splice }

must not panic

// Where a walk along the cable ended, and how long it was. That's negative if it went back.
pub data Walk { stretch: Int, length: i128 }

// Walks from a position in the given stretch to any other. It only looks at the splices that it
// crosses, and the nearest one on each side.
pub fn walk(first: Int, splices: [Splice], start_stretch: Int, start: Int, end: Int) -> Walk {
  proved require is_cable(first, splices), stretch_contains(splices, start_stretch, start)
  claim stretch_contains(splices, result.stretch, end)
  claim result.length == length_at(first, splices, end) - length_at(first, splices, start)
  claim if splices.all(splice => not is_between(splice.position, start, end)) {
    look_up_numerator.calls.size <= 2
  }

  var stretch = start_stretch, at = start, length: i128 = 0
  while stretch < splices.size and splices[stretch].position < end {
    invariant look_up_numerator.calls.size == stretch - start_stretch
    invariant stretch == start_stretch or splices[stretch - 1].position < end
    invariant stretch_touches(splices, stretch, at)
    invariant length == length_at(first, splices, at) - length_at(first, splices, start)

    proof stretch_has_one_ratio(first, splices, stretch, at, splices[stretch].position)
    proof length_grows(first, splices, start, splices[stretch].position)
    length += (i128(splices[stretch].position) - at) * look_up_numerator(first, splices, stretch)
    at = splices[stretch].position
    stretch += 1
  }

  while stretch > 0 and splices[stretch - 1].position >= end {
    invariant look_up_numerator.calls.size == max(stretch - start_stretch, start_stretch - stretch)
    invariant stretch <= start_stretch or splices[stretch - 1].position < end
    invariant stretch_touches(splices, stretch, at)
    invariant stretch == splices.size or end <= splices[stretch].position
    invariant length == length_at(first, splices, at) - length_at(first, splices, start)

    proof stretch_has_one_ratio(first, splices, stretch, at, splices[stretch - 1].position)
    proof length_grows(first, splices, start, splices[stretch - 1].position)
    length += (i128(splices[stretch - 1].position) - at)
      * look_up_numerator(first, splices, stretch)
    at = splices[stretch - 1].position
    stretch -= 1
  }

  prove if stretch > start_stretch + 1 {
    is_between(splices[start_stretch + 1].position, start, end)
  }

  prove if stretch < start_stretch - 1 {
    is_between(splices[start_stretch - 1].position, start, end)
  }

  proof stretch_has_one_ratio(first, splices, stretch, at, end)
  proof length_grows(first, splices, start, end)
  Walk { stretch, length: length + (i128(end) - at) * look_up_numerator(first, splices, stretch) }
}

// Finds the stretch that a position is in, and the cable's whole length there.
pub fn measure(first: Int, splices: [Splice], position: Int) -> Walk {
  proved require is_cable(first, splices)
  claim stretch_contains(splices, result.stretch, position)
  claim result.length == length_at(first, splices, position)

  // The walk starts in stretch 0, where the length is just the position times the first numerator.
  start = if splices.first() is some(splice) { splice.position } else { 0 }
  proof length_from_stretch_start(first, splices, 0, start)
  proof length_fits(first, splices, position)
  walked = walk(first, splices, 0, start, position)
  Walk { ..walked, length: i128(start) * first + walked.length }
}

// The lowest position where the cable has at least this length. It may be too far off for an Int.
pub fn position_reaching(first: Int, splices: [Splice], goal: i128) -> i128 {
  proved require is_cable(first, splices), is_measurable(goal)
  claim length_at(first, splices, result - 1) < goal <= length_at(first, splices, result)

  // Stretch 0 is measured from position 0, even if a splice ends it before there.
  var at = 0, length: i128 = 0, numerator = first
  spec var stretch = 0
  for i, splice in splices {
    invariant stretch == i and numerator == numerator_of(first, splices, i)
    invariant if i == 0 {
      at == 0 and length == 0
    } else {
      at == splices[i - 1].position and length == length_at(first, splices, at) and length < goal
    }

    proof length_from_stretch_start(first, splices, i, splice.position)
    proof length_fits(first, splices, splice.position)
    length_at_splice = length + (i128(splice.position) - at) * numerator
    if length_at_splice >= goal { break }
    at = splice.position
    length = length_at_splice
    numerator = splice.numerator
    spec stretch += 1
  }

  proof length_fits(first, splices, at)

  // Rounding the excess down rounds the shortfall up.
  position = at - (length - goal).floor_div(numerator)
  prove length + (position - 1 - at) * numerator < goal <= length + (position - at) * numerator

  // That position and the one before it are both measured by this stretch.
  prove stretch_contains(splices, stretch, position)
  proof length_from_stretch_start(first, splices, stretch, position)
  proof length_from_stretch_start(first, splices, stretch, position - 1)
  position
}

// A walk calls this once for each stretch that it passes through. So claims count its calls to
// limit a reading's work, which they can't measure in time.
pub fn look_up_numerator(first: Int, splices: [Splice], stretch: Int) -> Int {
  require 0 <= stretch <= splices.size

  if stretch == 0 { first } else { splices[stretch - 1].numerator }
}

// The rest of this file is only for the proofs.

// What a stretch's numerator is, for claims. It has the same body as look_up_numerator, and has to
// stay separate, or one slip would change both the code and the claims that judge it.
pub spec fn numerator_of(first: Int, splices: [Splice], stretch: Int) -> Int {
  require 0 <= stretch <= splices.size

  if stretch == 0 { first } else { splices[stretch - 1].numerator }
}

// The exact length at a position, added up over the stretches.
pub spec fn length_at(first: Int, splices: [Splice], position: Int) -> Int {
  last = splices.last() else return position * first
  before = splices[..splices.size - 1]
  if position <= last.position { return length_at(first, before, position) }
  length_at(first, before, last.position) + (position - last.position) * last.numerator
}

// Every numerator is positive, and the splices are in order.
pub spec fn is_cable(first: Int, splices: [Splice]) -> Bool {
  0 < first < 1 << 63
    and every splice in splices { splice.numerator > 0 }
    and every j in 0..splices.size {
      every i in 0..j { splices[i].position < splices[j].position }
    }
}

// No total of 64 bits, times any denominator, is longer than this.
pub spec fn is_measurable(length: Int) -> Bool {
  -(1 << 126) + (1 << 63) <= length <= (1 << 126) - (1 << 63)
}

// Each position is in just one stretch. A splice's own position is in the stretch before it.
pub spec fn stretch_contains(splices: [Splice], stretch: Int, position: Int) -> Bool {
  stretch_touches(splices, stretch, position)
    and (stretch == 0 or splices[stretch - 1].position < position)
}

// The position is in the stretch, or at the splice that it starts from.
spec fn stretch_touches(splices: [Splice], stretch: Int, position: Int) -> Bool {
  0 <= stretch <= splices.size
    and (stretch == 0 or splices[stretch - 1].position <= position)
    and (stretch == splices.size or position <= splices[stretch].position)
}

pub spec fn is_between(position: Int, a: Int, b: Int) -> Bool { min(a, b) < position < max(a, b) }

// How many of a stretch's pulses count toward the length at a position. Stretch 0 is measured from
// position 0, so its count may be negative.
pub spec fn pulses_in(splices: [Splice], stretch: Int, position: Int) -> Int {
  require 0 <= stretch <= splices.size

  end = if stretch == splices.size { position } else { min(position, splices[stretch].position) }
  if stretch == 0 { end } else { max(end - splices[stretch - 1].position, 0) }
}

// Two cables are spliced in the same places, and have the same numerator on every other stretch.
pub spec fn differs_only_in(
  stretch: Int,
  first: Int,
  splices: [Splice],
  new_first: Int,
  new_splices: [Splice],
) -> Bool {
  new_splices.size == splices.size
    and (stretch == 0 or new_first == first)
    and every i in 0..splices.size {
      new_splices[i].position == splices[i].position
        and (stretch == i + 1 or new_splices[i].numerator == splices[i].numerator)
    }
}

// A new numerator for one stretch changes a length by the difference, for each of that stretch's
// pulses that the length counts.
pub proof fn one_stretch_changes(
  stretch: Int,
  first: Int,
  splices: [Splice],
  new_first: Int,
  new_splices: [Splice],
  position: Int,
) {
  require is_cable(first, splices), 0 <= stretch <= splices.size
  require differs_only_in(stretch, first, splices, new_first, new_splices)
  claim length_at(new_first, new_splices, position) - length_at(first, splices, position)
    == (numerator_of(new_first, new_splices, stretch) - numerator_of(first, splices, stretch))
      * pulses_in(splices, stretch, position)

  if splices.last() is some(last) {
    rest = splices.size - 1
    if stretch == splices.size {
      prove new_splices[..rest] == splices[..rest]
    } else {
      one_stretch_changes(
        stretch,
        first,
        splices[..rest],
        new_first,
        new_splices[..rest],
        min(position, last.position),
      )
    }
  }
}

// The splices that are at or beyond a position make no difference to the length there.
pub proof fn later_splices_dont_count(first: Int, splices: [Splice], kept: Int, position: Int) {
  require 0 <= kept <= splices.size,
    every i in kept..splices.size { position <= splices[i].position }
  claim length_at(first, splices, position) == length_at(first, splices[..kept], position)

  if kept < splices.size {
    later_splices_dont_count(first, splices[..splices.size - 1], kept, position)
  }
}

// A length is the length where its stretch starts, plus the pulses since then times its numerator.
proof fn length_from_stretch_start(first: Int, splices: [Splice], stretch: Int, position: Int) {
  require is_cable(first, splices), stretch_touches(splices, stretch, position)
  claim length_at(first, splices, position)
    == if stretch == 0 {
      position * first
    } else {
      length_at(first, splices, splices[stretch - 1].position)
        + (position - splices[stretch - 1].position) * splices[stretch - 1].numerator
    }
}

// Between two positions in one stretch, every pulse is worth that stretch's numerator.
pub proof fn stretch_has_one_ratio(first: Int, splices: [Splice], stretch: Int, a: Int, b: Int) {
  require is_cable(first, splices),
    stretch_touches(splices, stretch, a),
    stretch_touches(splices, stretch, b)
  claim length_at(first, splices, b) - length_at(first, splices, a)
    == (b - a) * numerator_of(first, splices, stretch)
}

// Each pulse is worth at least one part, and at most the largest Int.
pub proof fn length_grows(first: Int, splices: [Splice], a: Int, b: Int) {
  require is_cable(first, splices)
  claim if a <= b {
    b - a
      <= length_at(first, splices, b) - length_at(first, splices, a)
      <= (b - a) * ((1 << 63) - 1)
  } else {
    a - b
      <= length_at(first, splices, a) - length_at(first, splices, b)
      <= (a - b) * ((1 << 63) - 1)
  }

  if splices.last() is some(last) {
    length_grows(first, splices[..splices.size - 1], min(a, last.position), min(b, last.position))
  }
}

// The length at any 64-bit position fits in an i128, even where the total is far out of range.
proof fn length_fits(first: Int, splices: [Splice], position: Int) {
  require is_cable(first, splices), -(1 << 63) <= position < 1 << 63
  claim -(1 << 126) + (1 << 63) <= length_at(first, splices, position) < 1 << 127

  start = if splices.first() is some(splice) { min(position, splice.position) } else { position }
  length_from_stretch_start(first, splices, 0, start)
  length_grows(first, splices, start, position)
}

// Picking out the splices that are behind a position gives the start of the list.
pub proof fn splices_behind_come_first(splices: [Splice], stretch: Int, position: Int) {
  require 0 <= stretch <= splices.size
  require every i, splice in splices { (splice.position < position) == (i < stretch) }
  claim splices.filter(splice => splice.position < position) == splices[..stretch]
}
