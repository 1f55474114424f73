// Snapshots whose numbers no counter could have had, and the reason that each is refused for.
import cable_counter { CableCounter, Refusal, Snapshot, Splice, Splices }
import ./cable_helpers { crossing }

const largest = Int.max_value()
const smallest = Int.min_value()

// This has no check. Each splice is a position and a numerator.
fn snapshot_of(first: Int, denominator: Int, position: Int, pairs: [(Int, Int)]) -> Snapshot {
  splices = Splices.of(pairs.map(pair => Splice { position: pair.0, numerator: pair.1 }))
    else panic("there are too many")
  Snapshot { first_numerator: first, denominator, position, splices }
}

fn refusal_to_resume(first: Int, denominator: Int, position: Int, pairs: [(Int, Int)]) -> Refusal? {
  snapshot = snapshot_of(first, denominator, position, pairs)

  // A wrong check refuses any numbers, but isn't the reason if there's another.
  mismatched = Snapshot { ..snapshot, check: crossing().save().check }
  _ = CableCounter.resume(snapshot) catch e {
    expect CableCounter.resume(mismatched) fails reason and reason == e
    return e
  }

  expect CableCounter.resume(mismatched) fails :damaged
  none
}

test refusal_to_resume {
  3, 8, 0, [(-5, 4), (9, 6)]                 => none
  0, 8, 0, []                                => :numerator_not_positive
  3, 0, 0, []                                => :denominator_not_positive
  3, 8, 0, [(5, 4), (9, 0)]                  => :numerator_not_positive
  3, 8, 0, [(9, 4), (5, 6)]                  => :splices_out_of_order
  3, 8, 0, [(5, 4), (5, 6)]                  => :splices_out_of_order
  3, 8, smallest, []                         => :position_too_large
  3, 2, largest, []                          => :total_too_large
  3, 8, 0, [(smallest, 4)]                   => :splice_out_of_reach
  1, 1, 0, [(0, largest), (1, 1)]            => none
  1, 1, 0, [(0, largest), (2, 1)]            => none
  1, 1, 2, [(0, largest), (2, 1)]            => :total_too_large
  largest, 1, 0, [(-largest, largest)]       => none
  1, 1, largest, [(-largest, 1)]             => none
  1, largest, largest, [(-largest, largest)] => :total_too_large
}

test "a snapshot with several faults is refused for the first, until each has been mended" {
  expect refusal_to_resume(0, 0, smallest, [(9, 4), (5, 0)]) == :numerator_not_positive
  expect refusal_to_resume(3, 0, smallest, [(9, 4), (5, 0)]) == :denominator_not_positive
  expect refusal_to_resume(3, 8, smallest, [(9, 4), (5, 0)]) == :splices_out_of_order
  expect refusal_to_resume(3, 8, smallest, [(9, 4), (15, 0)]) == :numerator_not_positive
  expect refusal_to_resume(3, 8, smallest, [(9, 4), (15, 6)]) == :position_too_large
  cable = CableCounter.resume(snapshot_of(3, 8, 20, [(9, 4), (15, 6)]))
  expect cable.total == 10 and cable.remainder == 1
}
