// Measures a cable whose splices divide it into stretches. Stretch 0 is all that's before the first
// splice, and each splice is the last position of one stretch. Lengths are in parts of the
// denominator, so nothing here is rounded.
import ./splices { Splice }

must not panic

// Where a walk along the cable ended, and how long it was. That's negative if it went back.
pub data Walk { stretch: Int, length: i128 }

// Walks from a position in the given stretch to any other. It only looks at the splices that it
// crosses, and the nearest one on each side.
pub fn walk(first: Int, splices: [Splice], start_stretch: Int, start: Int, end: Int) -> Walk {
  require 0 <= start_stretch <= splices.size

  var stretch = start_stretch, at = start, length: i128 = 0
  while stretch < splices.size and splices[stretch].position < end {
    length += (i128(splices[stretch].position) - at) * numerator_in(first, splices, stretch)
    at = splices[stretch].position
    stretch += 1
  }

  while stretch > 0 and splices[stretch - 1].position >= end {
    length += (i128(splices[stretch - 1].position) - at) * numerator_in(first, splices, stretch)
    at = splices[stretch - 1].position
    stretch -= 1
  }

  Walk { stretch, length: length + (i128(end) - at) * numerator_in(first, splices, stretch) }
}

// The lowest position where the cable has at least this length. It may be too far off for an Int.
pub fn position_reaching(first: Int, splices: [Splice], goal: i128) -> i128 {
  // Stretch 0 is measured from position 0, even if a splice ends it before there.
  var at = 0, length: i128 = 0, numerator = first
  for splice in splices {
    length_at_splice = length + (i128(splice.position) - at) * numerator
    if length_at_splice >= goal { break }
    at = splice.position
    length = length_at_splice
    numerator = splice.numerator
  }

  // Rounding the excess down rounds the shortfall up.
  at - (length - goal).floor_div(numerator)
}

fn numerator_in(first: Int, splices: [Splice], stretch: Int) -> Int {
  require 0 <= stretch <= splices.size

  if stretch == 0 { first } else { splices[stretch - 1].numerator }
}
