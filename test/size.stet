// Measures a scaler, which SPEC.md limits to a few words of state. This is a program, since a
// package may not ask how much memory a value takes.
import bytes
import scaler { Scaler }

// This only compiles for a type that neither owns nor borrows memory, so its size can't grow. The
// measure is rounded up to an even number of words, so it's taken of a pair.
fn size_of_pair<T: Plain>(value: T) -> Int {
  bytes.memory_size([value; 2]) else panic("it can't be measured")
}

fn main() -> u8 {
  size = size_of_pair(Scaler.new(3, 8))
  if size_of_pair([0; 4]) < size < size_of_pair([0; 6]) { return 0 }
  Log.line("a scaler takes {size / 2} bytes, and README.md says five words")
  1
}
