// A cable's splices, in a list that has room for all of them from the start, and so never
// allocates.

must not panic

pub const max_splices = 100

// Each pulse beyond this position is worth this numerator, as far as the next splice.
pub data Splice { position: Int, numerator: Int }

// Every unused slot holds this, so that a forgotten splice can't make two equal lists differ.
const blank = Splice { position: 0, numerator: 0 }

pub type Splices { slots: [Splice; max_splices], size: Int } where 0 <= size <= max_splices
  claim every i in @size..max_splices { @slots[i] == blank }

pub Splices is Equal

internal fn Splices.new() -> Splices { Splices { slots: [blank; max_splices], size: 0 } }

// Copies some splices, unless there are too many. Validating their numbers is left to `resume`.
pub fn Splices.of(items: [Splice]) -> Splices? {
  claim (result is not none) == (items.size <= 100)
  claim if result is some(splices) { splices.items() == items }
  claim never allocates

  if items.size > max_splices { return none }
  var slots = [blank; max_splices]
  slots[..items.size].copy_from(items)
  Splices { slots, size: items.size }
}

pub fn Splices.items(self) -> [Splice] { @slots[..@size] }

// Keeps the first few splices, and puts this one in place of all the rest.
internal fn Splices.replace_from(edit self, kept: Int, splice: Splice) {
  require 0 <= kept <= @size, kept < max_splices
  claim @items() == (old self).items()[..kept] + [splice]

  @slots[kept..@size].fill(blank)
  @slots[kept] = splice
  @size = kept + 1
}

internal fn Splices.set_numerator(edit self, index: Int, numerator: Int) {
  require 0 <= index < @size

  @slots[index].numerator = numerator
}

// Formats write only the slots that are in use.
pub Splices is StandIn {
  rejection = "can't have more than 100 splices"

  fn stand_in(self) -> List<Splice> { copy @items() }
  fn from_stand_in(take items: List<Splice>) -> Splices? { Splices.of(items) }
}
