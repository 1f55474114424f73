# scaler

This Stet package turns counts into whole units by an exact ratio, such as a cable ship's drum
pulses into metres. Rounding each reading separately would lose a little cable every time. The
package carries the leftover fraction from each reading to the next, so the total is always what
you'd get by converting all the pulses at once and rounding down. It uses only integers.

It has two types, and most programs need just one of them.
- Use [a cable counter](#the-cable-counter) if the ratio changes along the way, as it does on a
  cable that's spliced from several types. It keeps the position and the total for you, and can
  correct a ratio afterward. Its ratios have to be positive, and it holds up to 100 splices.
- Use [a scaler](#the-scaler) if there's one ratio, and you'll keep the total yourself. It's smaller
  and faster, and suits any count that arrives in batches.

Add the package to a program with `stet add DIR cable/scaler`, where DIR is this folder. To try
either example below, save it as that program's src/main.stet, and run `stet run src/main.stet`. The
comment after each `print` is what it prints.

The arithmetic is [proved](#whats-proved) for every input. The exact form of a save and the wording
of each refusal are among the things that are [only tested](#whats-only-tested).

## The cable counter

A cable's splices divide it into stretches, and each stretch has its own ratio. A `CableCounter`
remembers where the splices are, so each pulse is worth the right amount whichever way the drum
turns. Its position is the pulses paid out, less those hauled back.

```stet
import cable/scaler/cable_counter { CableCounter, Snapshot }
import json

fn main() {
  // A pulse is 3/8 of a metre as far as position 5, and 4/8 beyond it.
  var cable = CableCounter.new(3, 8)
  _ = cable.read(5)
  cable.mark_splice(4)
  _ = cable.read(10)
  Console.print("{cable.total} m and {cable.remainder}/8")  // 6 m and 7/8

  // Haul back over the splice, which stays where it is.
  Console.print("{cable.read(-12)} m")  // -5 m
  saved = json.encode(cable.save())
  Console.print(saved)  // {"first_numerator":3,"denominator":8,"position":3,"splices":[{"position":5,"numerator":4}],"check":{"high":3090428994,"low":291998361}}

  var resumed = CableCounter.resume(json.decode<Snapshot>(saved))
  pulses = resumed.pulses_to_go(10)
  _ = resumed.read(pulses)
  Console.print("{pulses} pulses to {resumed.total} m")  // 19 pulses to 10 m

  // The cable beyond the splice turns out to be 5/8 of a metre a pulse.
  moved = resumed.correct_stretch(1, 5)
  Console.print("{moved} m more, so {resumed.total} m")  // 2 m more, so 12 m
}
```

| Call | What it does |
|-|-|
| `CableCounter.new(numerator, denominator)` | Makes a counter at position 0. Both numbers have to be at least 1. This numerator holds everywhere before the first splice, even below zero. |
| `read(count)` | Takes any Int, and returns how many whole metres the total has moved by. It's refused if the position, the total or the move would be beyond 2^63 - 1 in either direction. |
| `mark_splice(numerator)` | Gives a numerator of at least 1 to all the cable beyond the present position, and forgets every splice at or beyond it. It's refused if that would leave more than `max_splices`, which is 100. |
| `correct_stretch(stretch, numerator)` | Gives one stretch the numerator that it should always have had, and returns how many whole metres the total has moved by. Stretch 0 is before the first splice, and stretch 1 begins there. It may be behind, under you or ahead, and every splice stays. It's refused if there's no such stretch, the numerator is below 1, or the total or the move would be beyond 2^63 - 1 in either direction. |
| `pulses_to_go(metres)` | Returns the count from here to the lowest position whose total is at least that. It may be zero or negative, and is refused if no single accepted reading could get there. |
| `position`, `total`, `remainder`, `first_numerator`, `denominator` | Can be read. The length at `position` is `total + remainder / denominator` metres. |
| `splices()` | Lends the splices in order, including any that are ahead. Each `Splice` has a `position` and a `numerator`. |
| `save()` | Returns a `Snapshot` with a check on its numbers, which you can write as JSON or bytes, by itself or in your own record. |
| `CableCounter.resume(snapshot)` | Carries on from one. It's refused if no counter could have saved its numbers, and otherwise as `damaged` if it has a check that they don't match. |

A refused call changes nothing, and fails with a `Refusal` that says why.

A correction is judged only by the total at the present position. It may leave some other part of
the cable more than 2^63 - 1 metres from zero, and then a reading that would end there is refused.
A splice out there is kept, and the counter can still be saved and resumed.

A counter has room for all 100 splices inside it, so it and its snapshot each take under 2 KB.

### Saving a counter

`save` returns a `Snapshot`, which has the ratio, the position, the splices and a checksum, called
its `check`. Write it as JSON or bytes, as the example does, and give it to `resume` to carry on.
`resume` validates the numbers, compares them with the check, and works the total out again. If any
one number in a save has changed, to whatever value, or its check has, the save is refused.

- **A save with no check isn't protected.** It resumes if some counter could have had its numbers.
  That covers saves from before there were checks, and a `Snapshot` that you build without one. To
  protect one, resume it and save it again.
- **Several changes at once, or a deliberate one, may go unnoticed.** Anyone can remove a check or
  work out a new one. To change a snapshot's numbers on purpose, set its `check` to `none`.
- **Decoding a save doesn't validate its numbers,** except that a list of more than 100 splices
  doesn't decode. Bytes with such a list, or that aren't a saved counter at all, are refused with no
  reason: `bytes.try_decode` just returns none. The same faults in JSON get a reason.
- **Its JSON survives a program that rounds numbers beyond 2^53,** if the counter's own numbers are
  within that. Both halves of a check are below 2^32.
- **You can store the numbers in your own way.** Get the splices with `snapshot.splices.items()`,
  and put them back with `Splices.of(items)`. Store the `Check` too, which is two numbers, `high`
  and `low`.

## The scaler

A `Scaler` holds one ratio and the fraction that it's carrying, in five words of memory.

```stet
import cable/scaler { Scaler }
import json { Json }

// The remainder belongs to this total, so save the two in one record.
data ScaledTotal is Json { metres: Int, drum: Scaler }

fn main() {
  // Each pulse is 3/8 of a metre, and a negative reading is cable that's hauled back.
  var total = ScaledTotal { metres: 0, drum: Scaler.new(3, 8) }
  for pulses in [2, 2, 2, -1] { total.metres += total.drum.scale(pulses) }

  saved = json.encode(total)
  Console.print(saved)  // {"metres":1,"drum":{"numerator":3,"denominator":8,"remainder":7}}

  var resumed = json.decode<ScaledTotal>(saved)
  resumed.metres += resumed.drum.scale(1)
  Console.print("{resumed.metres} m")  // 2 m
}
```

| Call | What it does |
|-|-|
| `Scaler.new(numerator, denominator)` | Makes a scaler with nothing carried. The numerator is any Int. It fails with `Invalid` unless the denominator is positive. |
| `scale(count)` | Takes any Int, and returns how many whole units the total has moved by. It fails with `TooLarge` if that's beyond `max_result`, which is 2^63 - 1, in either direction. |
| `numerator`, `denominator`, `remainder` | Can be read. `remainder / denominator` of a unit is being carried. |
| `save()` | Returns those three numbers as a `Snapshot`, for you to store. |
| `Scaler.resume(snapshot)` | Carries on from one. It fails with `Invalid` if no scaler could have saved it. |

You keep the total. It's rounded toward minus infinity, so a total of -3/8 counts as -1.
`TooLarge` is only about one call's result. If your total could outgrow an Int, keep it in an i128,
or the example's `+=` will panic.

### Saving a scaler

A scaler's `Snapshot` is a different type from a counter's. To write a scaler or its snapshot as
JSON or bytes, put it in a record of your own, as the example does. `json.encode` and `bytes.encode`
don't take either one by itself.

A snapshot is refused if its ratio can't leave its remainder, as 6/16 can't leave an odd one. It has
no checksum, so damage that turns it into some other scaler's snapshot isn't noticed. That includes
passing its JSON through a program that rounds numbers beyond 2^53, as JavaScript does.

## The demo

    stet build demo/main.stet -o tmp/voyage && tmp/voyage

A ship lays 6,470 km of cable, which is armoured on both shelves and thin between. It rides out a
storm, and hauls back to a fault and later over a splice, and its computer restarts after each leg.
That's 59 million readings and 5 billion pulses, in about 0.8 s. A cable counter measures the cable.
A scaler measures how far the drum's rim has turned, and ends with no drift, while a tally that
rounds each reading down to a millimetre has lost nearly 30 km.

## Speed

    stet build bench/main.stet -o tmp/bench && tmp/bench

`scale` estimates its quotient with a fixed-point copy of the ratio, and confirms the estimate
exactly. Only if that misses does it divide the 128-bit product. On an AMD EPYC a reading takes
about 2 ns, or 5 ns if the counts are a full 64 bits long. Dividing every time takes 4 to 13 ns.

A cable counter divides every time. A short reading that crosses no splice takes 10 to 14 ns, with
no splices or with 100.

## What's proved

These hold for every ratio, state and count. The ones about several calls are in laws/.
"Too large" means beyond 2^63 - 1 in either direction.

### Of a cable counter
- The total and what's carried are always the exact length at the present position, in which each
  pulse is worth the ratio of its own stretch. Paying out never shortens it.
- `new` accepts a ratio exactly when both its numbers are at least 1.
- A reading moves the position by its count, returns how far the total moved, and leaves the ratios
  and splices alone. It's refused exactly when the position, the total or the move would be too
  large.
- With no mark or correction between them, accepted readings that add up to zero give back their
  metres and restore the counter exactly.
- A reading that crosses no splice looks up at most two numerators, however many splices there are.
- A mark adds a splice at the present position, forgets those that were at or beyond it, and changes
  nothing else. It's refused exactly when its numerator is below 1 or it would leave more than 100
  splices.
- After a correction, each pulse of that stretch is worth the new ratio, and every other pulse is
  worth what it was. It returns how far the total moved. The position, the denominator and every
  splice's place stay as they were.
- A correction is refused exactly when there's no such stretch, the numerator is below 1, or the
  total or the move would be too large.
- If a correction is accepted, so is correcting it straight back, which gives back its metres and
  restores the counter exactly. Giving a stretch the numerator that it has returns 0 and changes
  nothing.
- If a splice is here or ahead, the stretch after it can be corrected to any numerator of at least
  1, and neither the total nor what's carried moves.
- The pulses to go lead to the lowest position with enough metres, and reading them is accepted.
  They're refused exactly when no single accepted reading could get there.
- Resuming what `save` returned gives the same counter, and so does resuming it without its check.
  With no check, `resume` accepts just the snapshots that a new counter could come to by readings,
  marks and corrections.
- If any one number in what `save` returned has changed, to whatever value, or its check has, it's
  refused. Numbers that would be refused with no check keep that reason, and otherwise the reason
  is `damaged`.
- Both halves of the check that `save` gives are from 0 to 2^32 - 1.
- A snapshot reads back the same from JSON or bytes, by itself or in a record with a text beside it.

### Of a scaler
- However counts are split among calls, a new scaler's results add up to the accepted counts' sum,
  converted at once and rounded down.
- Accepted counts that add up to zero have results that add up to zero, and restore the scaler
  exactly. If a count is accepted, its opposite is accepted next. (-2^63 has no opposite.)
- A count is refused exactly when its result is too large. A ratio that's at least 0 and below 1, as
  a drum's is, refuses no count.
- With a ratio that isn't negative, paying out never shortens the cable, and hauling back never
  lengthens it.
- Two scalers are `==` exactly when their numerators, denominators and remainders are the same.
- `new` accepts a ratio exactly when its denominator is positive.
- Resuming what `save` returned gives the same scaler. `resume` accepts a snapshot exactly when its
  denominator is positive, and some total count would leave its remainder.
- An `Invalid` names the first thing that's wrong: the denominator, the remainder's range, or
  whether the ratio can leave that remainder.
- A scaler reads back the same from JSON or bytes, in a record like the example's. In any record,
  it's written as the three numbers from `save`, and they're validated just as in `resume`.
- `scale` takes its fast path whenever the count times the numerator, and the count times the
  denominator, are both within 2^62 of zero. On the demo's drum, that's any reading of up to 461
  million pulses.

### Of both
- A refused call changes nothing.
- No call in the two tables panics or hangs.
- None of those calls allocates, though writing or reading JSON or bytes does, and so does printing
  a refusal. The compiler checks this only in the package's own native build. To check yours, put
  `claim never allocates` on the function that calls them.

### Where the proofs stop
- Adding up a scaler's results, and storing what's saved, are up to you.
- The proofs about JSON and bytes cover reading back what was written. They don't say what becomes
  of a save that's cut short or garbled, except that any scaler or counter that you get from one is
  valid. A scaler may not be the one that you saved. Nor may a counter, if its save has no check or
  the damage changes more than one number.
- No speed is proved. That the fast path doesn't divide, and that a reading takes no longer for
  there being many splices, show only in the benchmark's times.

## What's only tested

Tests cover each of these, and the proofs cover them only in part, or not at all.

- The exact JSON and bytes that a scaler is written as, and that a record which lacks one of its
  numbers is refused.
- The same for a counter's snapshot and its check, that JSON and bytes from before there were checks
  still decode, and that a snapshot with more than 100 splices doesn't.
- That a save with any one bit of its JSON or bytes flipped is refused, or resumes as the counter
  that was saved. That's tried on two cables.
- The wording of each refusal, and which reason a counter gives. tests/cable_model.tests compares a
  counter's answers and reasons with a model in big integers.
- That the names above are public. The files in tests/ use them as a caller would.
- That `scale` seldom divides on longer counts. The answers are proved whether it does or not, and
  are also compared with a model that converts all the pulses at once in big integers.
- That a scaler is five words, and holds no other memory. test/size.stet measures one.
- The examples above. test/readme.sh runs them in a new project, and compares what they print with
  their comments.
- That a program which says `must not panic` can be released, whichever of these calls it makes.
  test/no_panic.sh releases one that makes them all.
- That programs which trust the published package can assume its claims. slow/publish.sh publishes
  it, and is run by hand, since it takes over a minute.
- The demo. test/voyage.sh sails the whole voyage, and checks its totals by separate arithmetic.
