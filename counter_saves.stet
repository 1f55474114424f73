// Saves and resumes a cable counter. A save's "check" is its checksum. Asking whether any counter
// could have had its numbers is "validating" them.
//
// This is a part of cable_counter and not a module of its own, since it needs a counter's private
// fields, and callers' saved types name `cable_counter.Snapshot`.

part of cable_counter

import bytes { Bytes }
import json { Json }
import ./checksum { Numbers, check_of }

pub type Check = checksum.Check

// The whole of a counter, since its total and remainder follow from these. Reading one from JSON or
// bytes doesn't validate its numbers, so that `resume` can say what's wrong with them. The field
// names are part of what callers have saved.
pub data Snapshot {
  first_numerator: Int,
  denominator: Int,
  position: Int,
  splices: Splices,
  // Older saves have none, and nor do numbers that a caller puts together.
  check: Check? = none,
}

pub Snapshot is Json, Bytes { is_saved = true }

pub fn CableCounter.save(self) -> Snapshot {
  claim result.first_numerator == @first_numerator and result.denominator == @denominator
  claim result.position == @position and result.splices.items() == @splices()
  claim result.check is some(check) and 0 <= check.high < 1 << 32 and 0 <= check.low < 1 << 32
  claim not is_damaged(result)
  claim never allocates
  claim terminates

  Snapshot {
    first_numerator: @first_numerator,
    denominator: @denominator,
    position: @position,
    splices: @marked,
    check: check_of(@numbers()),
  }
}

// Makes a counter that carries on from a snapshot. It fails if no counter could have saved that
// one, or if it has a check that its numbers don't match.
pub fn CableCounter.resume(snapshot: Snapshot) -> CableCounter fails Refusal {
  claim succeeds == (is_possible(snapshot) and not is_damaged(snapshot))
  claim (fails :damaged) == (is_possible(snapshot) and is_damaged(snapshot))
  claim if succeeds {
    result.ratios() == snapshot.ratios()
      and result.denominator == snapshot.denominator
      and result.position == snapshot.position
  }

  claim if succeeds and snapshot.check is not none { result.save() == snapshot }
  claim never allocates
  claim terminates

  Snapshot { first_numerator, denominator, position, splices, check: _ } = snapshot
  if first_numerator <= 0 { fail :numerator_not_positive }
  if denominator <= 0 { fail :denominator_not_positive }

  // The total at a splice isn't validated, since a correction can take that out of range.
  items = splices.items()
  for i, splice in items {
    if i > 0 and splice.position <= items[i - 1].position { fail :splices_out_of_order }
    if narrowed(splice.position) is none { fail :splice_out_of_reach }
    if splice.numerator <= 0 { fail :numerator_not_positive }
  }

  if narrowed(position) is none { fail :position_too_large }
  Walk { stretch, length } = snapshot.ratios().measure(position)
  total = narrowed(length.floor_div(denominator)) else fail :total_too_large

  // This comes last, since the other refusals say more about what's wrong.
  if is_damaged(snapshot) { fail :damaged }
  CableCounter {
    first_numerator,
    denominator,
    position,
    total,
    remainder: Int(length.floor_mod(denominator)),
    stretch,
    marked: splices,
  }
}

fn is_damaged(snapshot: Snapshot) -> Bool {
  snapshot.check is some(check) and check != check_of(snapshot.numbers())
}

fn CableCounter.numbers(self) -> Numbers {
  Numbers {
    first_numerator: @first_numerator,
    denominator: @denominator,
    position: @position,
    splices: @marked,
  }
}

internal fn Snapshot.numbers(self) -> Numbers {
  Numbers {
    first_numerator: @first_numerator,
    denominator: @denominator,
    position: @position,
    splices: @splices,
  }
}

internal fn Snapshot.ratios(self) -> Ratios {
  claim result.first_numerator == @first_numerator and result.splices == @splices.items()

  Ratios { first_numerator: @first_numerator, splices: @splices.items() }
}

// The rest of this file is only for the proofs.

// Some counter could have had these numbers, whatever the check says.
pub spec fn is_possible(snapshot: Snapshot) -> Bool {
  Snapshot { denominator, position, splices, .. } = snapshot
  denominator > 0
    and snapshot.ratios().are_valid()
    and is_representable(position)
    and is_representable(snapshot.ratios().length_at(position).floor_div(denominator))
    and every splice in splices.items() { is_representable(splice.position) }
}
