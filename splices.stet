// A cable's splices, in a list that has room for all of them from the start, and so never
// allocates.

must not panic

pub const max_splices = 100

// Each pulse beyond this position is worth this numerator, as far as the next splice.
pub data Splice { position: Int, numerator: Int }

// Every unused slot holds this, so that a forgotten splice can't make two equal lists differ.
const blank = Splice { position: 0, numerator: 0 }

pub type Splices { slots: [Splice; max_splices], size: Int } where 0 <= size <= max_splices

pub Splices is Equal

pub fn Splices.new() -> Splices { Splices { slots: [blank; max_splices], size: 0 } }

pub fn Splices.items(self) -> [Splice] { @slots[..@size] }

// Keeps the first few splices, and puts this one in place of all the rest.
internal fn Splices.replace_from(edit self, kept: Int, splice: Splice) {
  require 0 <= kept <= @size, kept < max_splices

  @slots[kept..@size].fill(blank)
  @slots[kept] = splice
  @size = kept + 1
}
