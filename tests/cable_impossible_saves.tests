// Snapshots whose numbers no counter could have had, and the reason that each is refused for.
import cable_counter { CableCounter, Refusal, Snapshot, Splice, Splices }
import ./cable_helpers { crossing }

const largest = Int.max_value()
const smallest = Int.min_value()

// Each splice is a position and a numerator.
fn refusal_to_resume(first: Int, denominator: Int, position: Int, pairs: [(Int, Int)]) -> Refusal? {
  splices = Splices.of(pairs.map(pair => Splice { position: pair.0, numerator: pair.1 }))
    else panic("there are too many")
  snapshot = Snapshot { first_numerator: first, denominator, position, splices }

  // A wrong check refuses any numbers, but isn't the reason if there's another.
  mismatched = Snapshot { ..snapshot, check: crossing().save().check }
  _ = CableCounter.resume(snapshot) catch e {
    expect CableCounter.resume(mismatched) fails reason and reason == e
    return e
  }

  expect CableCounter.resume(mismatched) fails :damaged
  none
}

test refusal_to_resume {
  3, 8, 0, [(-5, 4), (9, 6)]                 => none
  0, 8, 0, []                                => :numerator_not_positive
  3, 0, 0, []                                => :denominator_not_positive
  3, 8, 0, [(5, 4), (9, 0)]                  => :numerator_not_positive
  3, 8, 0, [(9, 4), (5, 6)]                  => :splices_out_of_order
  3, 8, 0, [(5, 4), (5, 6)]                  => :splices_out_of_order
  3, 8, smallest, []                         => :position_too_large
  3, 2, largest, []                          => :total_too_large
  3, 8, 0, [(smallest, 4)]                   => :splice_out_of_reach
  1, 1, 0, [(0, largest), (1, 1)]            => none
  1, 1, 0, [(0, largest), (2, 1)]            => none
  1, 1, 2, [(0, largest), (2, 1)]            => :total_too_large
  largest, 1, 0, [(-largest, largest)]       => none
  1, 1, largest, [(-largest, 1)]             => none
  1, largest, largest, [(-largest, largest)] => :total_too_large
}
