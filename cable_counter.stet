// Counts a cable that's spliced from several types, so that a pulse is worth more on some stretches
// than on others.
//
//     var cable = CableCounter.new(3, 8)  // A pulse is 3/8 of a metre.
//     cable.read(5)                       // This is 1, and 7/8 is carried.
//     cable.mark_splice(4)                // Beyond here, a pulse is 4/8 of a metre.
//     cable.read(1)                       // This is 1, and 3/8 is carried.

pub module

// Saving and resuming are in counter_saves.stet.
part counter_saves

import ./scaler { is_representable }
import ./splices as splice_list
import ./stretches {
  Ratios, Walk, is_between, later_splices_dont_count, length_grows, one_stretch_changes,
  splices_behind_come_first,
}

must not panic

pub type Splice = splice_list.Splice
pub type Splices = splice_list.Splices
pub const max_splices = splice_list.max_splices

// The position is in pulses, and the length there is total + remainder / denominator metres.
pub type CableCounter {
  pub readonly first_numerator: Int,
  pub readonly denominator: Int,
  pub readonly position: Int,
  pub readonly total: Int,
  pub readonly remainder: Int,
  // How many splices are before the position. It's kept so that a reading needn't search for it.
  stretch: Int,
  marked: Splices,
}
  claim 0 <= @remainder < @denominator and @ratios().are_valid()
  claim @total * @denominator + @remainder == @ratios().length_at(@position)
  claim is_representable(@position) and is_representable(@total)
  claim @ratios().stretch_contains(@stretch, @position)
  claim every splice in @marked.items() { is_representable(splice.position) }

pub CableCounter is Equal

// Why a call was refused. A refused call changes nothing.
pub type Refusal =
  | numerator_not_positive
  | denominator_not_positive
  | too_many_splices
  | position_too_large
  | total_too_large
  | move_too_large
  | count_too_large
  | splices_out_of_order
  | splice_out_of_reach
  | no_such_stretch
  | correction_too_large
  | damaged

Refusal is Shown {
  fn text(self) -> Text {
    match self {
      :numerator_not_positive => "a cable's numerator must be at least 1"
      :denominator_not_positive => "a cable's denominator must be at least 1"
      :too_many_splices => "a cable can't have more than {max_splices} splices"
      :position_too_large => "the position would be more than 2^63 - 1 pulses from zero"
      :total_too_large => "the total would be more than 2^63 - 1 metres from zero"
      :move_too_large => "the total would move by more than 2^63 - 1 metres in one reading"
      :count_too_large => "the pulses to go are too many for one 64-bit reading"
      :splices_out_of_order => "each splice must be beyond the one before it"
      :splice_out_of_reach => "a splice must be within 2^63 - 1 pulses of zero"
      :no_such_stretch => "a stretch's number must be from 0 to the number of splices"
      :correction_too_large => "the correction would move the total by more than 2^63 - 1 metres"
      :damaged => "the save is damaged, since its numbers don't match its check"
    }
  }
}

// Makes a counter at position 0. Before the first splice, and below zero too, each pulse is worth
// numerator / denominator metres.
pub fn CableCounter.new(numerator: Int, denominator: Int) -> CableCounter fails Refusal {
  claim succeeds == (numerator >= 1 and denominator >= 1)
  claim if succeeds {
    result.first_numerator == numerator
      and result.denominator == denominator
      and result.position == 0
      and result.splices().is_empty()
  }

  claim never allocates
  claim terminates

  if numerator <= 0 { fail :numerator_not_positive }
  if denominator <= 0 { fail :denominator_not_positive }
  CableCounter {
    first_numerator: numerator,
    denominator,
    position: 0,
    total: 0,
    remainder: 0,
    stretch: 0,
    marked: Splices.new(),
  }
}

// The splices in order of position, including any that are ahead.
pub fn CableCounter.splices(self) -> [Splice] {
  claim never allocates

  @marked.items()
}

internal fn CableCounter.ratios(self) -> Ratios {
  // The code and its claims both use this, so it has a claim of its own.
  claim result.first_numerator == @first_numerator and result.splices == @splices()

  Ratios { first_numerator: @first_numerator, splices: @marked.items() }
}

// Gives a new numerator to all the cable beyond the present position, and forgets every splice
// that's at or beyond it.
pub fn CableCounter.mark_splice(edit self, numerator: Int) fails Refusal {
  spec kept = (old self).splices().filter(splice => splice.position < old @position)

  claim succeeds == (numerator >= 1 and kept.size < 100)
  claim if succeeds {
    @splices() == kept + [Splice { position: @position, numerator }]
  }

  // The position, the total and what's carried all stay as they were.
  claim identical(self, CableCounter { ..old self, marked: @marked })
  claim if fails { identical(self, old self) }
  claim never allocates
  claim terminates

  proof splices_behind_come_first(@splices(), @stretch, @position)
  if numerator <= 0 { fail :numerator_not_positive }
  if @stretch == max_splices { fail :too_many_splices }
  spec before = @ratios()
  @marked.replace_from(@stretch, Splice { position: @position, numerator })

  // The cable is as it was up to here, since the forgotten splices didn't count.
  proof later_splices_dont_count(before, @stretch, @position)
}

// Gives one stretch the numerator that it should always have had, and returns how many whole metres
// the total has moved by. Stretch 0 is before the first splice, and stretch 1 begins there.
pub fn CableCounter.correct_stretch(edit self, stretch: Int, numerator: Int) -> Int fails Refusal {
  claim succeeds == (old self).can_correct(stretch, numerator)
  claim if succeeds {
    @total == (old self).corrected_total(stretch, numerator) and result == @total - old @total
  }

  claim if succeeds {
    @numerator_of(stretch) == numerator and (old self).ratios().differ_only_in(stretch, @ratios())
  }

  claim @position == old @position and @denominator == old @denominator
  claim if fails { identical(self, old self) }
  claim never allocates
  claim terminates

  if not (0 <= stretch <= @splices().size) { fail :no_such_stretch }
  if numerator <= 0 { fail :numerator_not_positive }

  // The correction is tried on a copy, since it may yet be refused.
  var first_numerator = @first_numerator, marked = @marked
  if stretch == 0 {
    first_numerator = numerator
  } else {
    marked.set_numerator(stretch - 1, numerator)
  }

  corrected = Ratios { first_numerator, splices: marked.items() }
  proof one_stretch_changes(stretch, @ratios(), corrected, @position)
  length = corrected.measure(@position).length
  total = narrowed(length.floor_div(@denominator)) else fail :total_too_large
  moved = narrowed(i128(total) - @total) else fail :correction_too_large
  remainder = Int(length.floor_mod(@denominator))
  self = CableCounter { ..self, first_numerator, total, remainder, marked }
  moved
}

// Adds some pulses, which are negative for cable that's hauled back, and returns how many whole
// metres the total has moved by. The total is rounded toward minus infinity.
pub fn CableCounter.read(edit self, count: Int) -> Int fails Refusal {
  spec end = old @position + count

  claim succeeds == (old self).can_read_to(end)
  claim if succeeds {
    @position == end and @total == @total_at(end) and result == @total - old @total
  }

  claim @first_numerator == old @first_numerator and @denominator == old @denominator
  claim @splices() == (old self).splices()
  claim if fails { identical(self, old self) }

  // The only loops are the walk's, which look up one numerator on each pass and one at the end.
  claim if (old self).splices().all(splice => not is_between(splice.position, old @position, end)) {
    Ratios.look_up_numerator.calls.size <= 2
  }

  claim never allocates
  claim terminates

  place = @place_at(i128(@position) + count)
  moved = @metres_to(place)

  // A helper for these would need a `proved require` to keep the type's claims, and then no caller
  // that says `must not panic` could be released (test/no_panic.sh).
  @position = place.position
  @total = place.total
  @remainder = place.remainder
  @stretch = place.stretch
  moved
}

// The part of a counter that a reading changes.
data Place { position: Int, total: Int, remainder: Int, stretch: Int }

// Works out where a reading would leave the counter, without moving it.
fn CableCounter.place_at(self, wide_position: i128) -> Place fails Refusal {
  claim (fails :position_too_large) == not is_representable(wide_position)
  claim (fails :total_too_large)
    == (is_representable(wide_position) and not is_representable(@total_at(wide_position)))
  claim succeeds == (is_representable(wide_position) and is_representable(@total_at(wide_position)))
  claim if succeeds {
    result.position == wide_position
      and result.total == @total_at(wide_position)
      and @has_place(result)
  }

  position = narrowed(wide_position) else fail :position_too_large
  walked = @ratios().walk(@stretch, @position, position)
  proof length_grows(@ratios(), @position, position)
  owed = walked.length + @remainder
  prove @length(position) == @total * @denominator + owed
  prove @total_at(position) == @total + owed.floor_div(@denominator)
  total = narrowed(@total + owed.floor_div(@denominator)) else fail :total_too_large
  Place { position, total, remainder: Int(owed.floor_mod(@denominator)), stretch: walked.stretch }
}

fn CableCounter.metres_to(self, place: Place) -> Int fails Refusal {
  narrowed(i128(place.total) - @total) else fail :move_too_large
}

// The count from here to the lowest position whose total is at least this many metres, by the
// splices marked so far. It may be zero or negative, and fails if `read` wouldn't accept it.
pub fn CableCounter.pulses_to_go(self, metres: Int) -> Int fails Refusal {
  claim if succeeds {
    @is_lowest_with(metres, @position + result) and @can_read_to(@position + result)
  }

  claim if fails {
    every count: Int {
      not (@is_lowest_with(metres, @position + count) and @can_read_to(@position + count))
    }
  }

  claim never allocates
  claim terminates

  position = @ratios().position_reaching(i128(metres) * @denominator)
  prove @is_lowest_with(metres, position)
  prove every count: Int {
    if @is_lowest_with(metres, @position + count) { @position + count == position }
  } by {
    length_grows(@ratios(), @position + count, position - 1)
    length_grows(@ratios(), position, @position + count - 1)
  }

  place = @place_at(position)
  _ = @metres_to(place)
  Int.of(i128(place.position) - @position) else fail :count_too_large
}

// The smallest Int is left out, as it is from a scaler's results, because it has no opposite.
fn narrowed(wide: i128) -> Int? {
  if -Int.max_value() <= wide <= Int.max_value() { Int(wide) } else { none }
}

// The rest of this file is only for the proofs.

// The exact length at any position, in parts of the denominator, by the splices marked so far.
pub spec fn CableCounter.length(self, position: Int) -> Int { @ratios().length_at(position) }

pub spec fn CableCounter.total_at(self, position: Int) -> Int {
  @length(position).floor_div(@denominator)
}

// One reading could end there, if the count fits in 64 bits.
pub spec fn CableCounter.can_read_to(self, position: Int) -> Bool {
  is_representable(position)
    and is_representable(@total_at(position))
    and is_representable(@total_at(position) - @total)
}

// The total never falls as the position rises, so only the position before needs a look.
pub spec fn CableCounter.is_lowest_with(self, metres: Int, position: Int) -> Bool {
  @total_at(position - 1) < metres <= @total_at(position)
}

pub spec fn CableCounter.numerator_of(self, stretch: Int) -> Int {
  require 0 <= stretch <= @splices().size

  @ratios().numerator_of(stretch)
}

// Each pulse of the stretch that's been counted gains the difference between the two numerators.
pub spec fn CableCounter.corrected_total(self, stretch: Int, numerator: Int) -> Int {
  require 0 <= stretch <= @splices().size

  gain = (numerator - @numerator_of(stretch)) * @ratios().pulses_in(stretch, @position)
  (@length(@position) + gain).floor_div(@denominator)
}

pub spec fn CableCounter.can_correct(self, stretch: Int, numerator: Int) -> Bool {
  0 <= stretch <= @splices().size
    and numerator >= 1
    and is_representable(@corrected_total(stretch, numerator))
    and is_representable(@corrected_total(stretch, numerator) - @total)
}

spec fn CableCounter.has_place(self, place: Place) -> Bool {
  0 <= place.remainder < @denominator
    and place.total * @denominator + place.remainder == @length(place.position)
    and is_representable(place.position)
    and is_representable(place.total)
    and @ratios().stretch_contains(place.stretch, place.position)
}
