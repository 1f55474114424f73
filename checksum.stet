// The check that a counter's save carries, which changes whenever any one of its numbers does.
// Callers have saved these checks, so the way that they're worked out can never change.
import splitmix
import ./splices { Splice, Splices }

must not panic

// Mixing leaves 0 as it is, so each chain of numbers starts from something else.
const start = splitmix.increment

// It takes 64 bits to tell all of a number's values apart. They're kept as two halves, so that a
// program which rounds JSON's numbers beyond 2^53 leaves them alone. Each half is an Int and not a
// u32, so that a damaged one still decodes, and is then refused as damaged.
pub data Check { high: Int, low: Int }

// What a check covers, which is all the rest of a save. It has Splices and not a Ratios, since only
// their size is limited. Importers can't assume the claims below without that (slow/publish.sh).
pub data Numbers { first_numerator: Int, denominator: Int, position: Int, splices: read Splices }

pub fn check_of(numbers: Numbers) -> Check {
  Numbers { first_numerator, denominator, position, splices } = numbers
  head = mixed(mixed(mixed(start, first_numerator), denominator), position)

  // A sum ignores the splices' order, but only one order can be resumed.
  sum = u64.wrap(splices.items().sum(splice => share_of(splice)) + head)
  Check { high: Int(sum >> 32), low: Int(sum & 0xffff_ffff) }
}

fn share_of(splice: Splice) -> i128 { mixed(mixed(start, splice.position), splice.numerator) }

fn mixed(state: u64, number: Int) -> u64 { splitmix.mix(state ^ u64.wrap(number)) }

// The rest of this file is only for the proofs.

// The check changes with any one of the three numbers that come before the splices.
pub proof fn head_change_shows(a: Numbers, b: Numbers) {
  require a.splices.items() == b.splices.items()
  require Int(a.first_numerator != b.first_numerator)
      + Int(a.denominator != b.denominator)
      + Int(a.position != b.position)
    == 1
  claim check_of(a) != check_of(b)

  (first_a, first_b) = (mixed(start, a.first_numerator), mixed(start, b.first_numerator))
  mixed_differs(start, a.first_numerator, start, b.first_numerator)
  mixed_differs(first_a, a.denominator, first_b, b.denominator)
  mixed_differs(
    mixed(first_a, a.denominator),
    a.position,
    mixed(first_b, b.denominator),
    b.position,
  )
}

// It also changes with either number of any one splice.
pub proof fn splice_change_shows(a: Numbers, b: Numbers, i: Int, was: Splice, now: Splice) {
  require a.first_numerator == b.first_numerator and a.denominator == b.denominator
  require a.position == b.position and a.splices.items().get(i) == was
  require b.splices.items() == a.splices.items().with_item_at(i, now)
  require Int(was.position != now.position) + Int(was.numerator != now.numerator) == 1
  claim check_of(a) != check_of(b)

  mixed_differs(start, was.position, start, now.position)
  mixed_differs(
    mixed(start, was.position),
    was.numerator,
    mixed(start, now.position),
    now.numerator,
  )
  prove share_of(was) != share_of(now)
}

proof fn mixed_differs(a: u64, x: Int, b: u64, y: Int) {
  require -(1 << 63) <= x < 1 << 63, -(1 << 63) <= y < 1 << 63
  claim if Int(a != b) + Int(x != y) == 1 { mixed(a, x) != mixed(b, y) }

  mix_can_be_undone(a ^ u64.wrap(x))
  mix_can_be_undone(b ^ u64.wrap(y))
}

// splitmix.mix takes five steps, and this undoes them from last to first. So it can't give two
// numbers the same result.
spec fn unmixed(n: u64) -> u64 {
  opaque
  unshifted(unshifted(unshifted(n, 31) *% 0x3196_42b2_d24d_8ec3, 27) *% 0x96de_1b17_3f11_9089, 30)
}

// This undoes n ^ (n >> count), for a count of at least a third of the word.
spec fn unshifted(n: u64, count: Int) -> u64 {
  require 22 <= count < 32

  n ^ (n >> count) ^ (n >> (2 * count))
}

proof fn mix_can_be_undone(a: u64) {
  require 0 <= a < 1 << 64
  claim unmixed(splitmix.mix(a)) == a

  b = a ^ (a >> 30)
  c = b *% 0xbf58_476d_1ce4_e5b9
  d = c ^ (c >> 27)
  e = d *% 0x94d0_49bb_1331_11eb
  prove unshifted(e ^ (e >> 31), 31) == e by bits
  product_can_be_undone(d, 0x94d0_49bb_1331_11eb, 0x3196_42b2_d24d_8ec3)
  prove unshifted(d, 27) == c by bits
  product_can_be_undone(b, 0xbf58_476d_1ce4_e5b9, 0x96de_1b17_3f11_9089)

  // That's back to the start, with each of the five steps undone.
  prove unshifted(b, 30) == a by bits
}

proof fn product_can_be_undone(n: u64, factor: u64, inverse: u64) {
  require 0 <= n < 1 << 64, 0 <= factor < 1 << 64, 0 <= inverse < 1 << 64
  require factor * inverse % (1 << 64) == 1
  claim (n *% factor) *% inverse == n
}
