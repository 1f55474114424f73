# scaler

A Stet package that scales counts by an exact ratio, and carries the remainder between calls, so
that rounding errors never add up. It was written to turn a cable ship's drum pulses into metres,
and suits any count that arrives in batches. It uses only integers, and a scaler is five words.

Add it to a program with `stet add DIR cable/scaler`, where DIR is this folder.

```stet
import cable/scaler { Scaler }
import json { Json }

// The remainder belongs to this total, so save the two in one record.
data Counter is Json { metres: Int, drum: Scaler }

fn main() {
  // Each pulse is 3/8 of a metre, and a negative reading is cable that's hauled back.
  var counter = Counter { metres: 0, drum: Scaler.new(3, 8) }
  for pulses in [2, 2, 2, -1] { counter.metres += counter.drum.scale(pulses) }

  saved = json.encode(counter)
  Console.print(saved)  // {"metres":1,"drum":{"numerator":3,"denominator":8,"remainder":7}}

  var resumed = json.decode<Counter>(saved)
  resumed.metres += resumed.drum.scale(1)
  Console.print("{resumed.metres} m")  // 2 m
}
```

| Call | What it does |
|-|-|
| `Scaler.new(numerator, denominator)` | Makes a scaler with nothing carried. The numerator is any Int. It fails with `Invalid` unless the denominator is positive. |
| `scale(count)` | Takes any Int, and returns how many whole units the total has moved by. It fails with `TooLarge` if that's beyond `max_result`, which is 2^63 - 1, in either direction. |
| `numerator`, `denominator`, `remainder` | Can be read. `remainder / denominator` of a unit is being carried. |
| `save()` | Returns those three numbers as a `Snapshot`, for you to store. |
| `Scaler.resume(snapshot)` | Carries on from one. It fails with `Invalid` if no scaler could have saved it. |

You keep the total. It's rounded toward minus infinity, so a total of -3/8 counts as -1.
`TooLarge` is only about one call's result. If your total could outgrow an Int, keep it in an i128,
or the example's `+=` will panic.

To write a scaler or a snapshot as JSON or bytes, put it in a record of your own, as the example
does. `json.encode` and `bytes.encode` don't take either one by itself.

A snapshot is refused if its ratio can't leave its remainder, as 6/16 can't leave an odd one. It has
no checksum, so damage that turns it into some other scaler's snapshot isn't noticed. That includes
passing its JSON through a program that rounds numbers beyond 2^53, as JavaScript does.

## The demo

    stet build demo/main.stet -o tmp/voyage && tmp/voyage

A ship lays 6,444 km of cable, rides out a storm and hauls back to a fault, and its computer restarts
after each leg. That's 58 million readings and 5 billion pulses, in about 0.3 s. The scaler ends with
no drift, while a counter that rounds each reading down to a millimetre has lost 29 km.

## Speed

    stet build bench/main.stet -o tmp/bench && tmp/bench

`scale` estimates its quotient with a fixed-point copy of the ratio, and checks the estimate exactly.
Only if that misses does it divide the 128-bit product. On an AMD EPYC a reading takes about 2 ns, or
5 ns if the counts are a full 64 bits long. Dividing every time takes 4 to 13 ns.

## What's proved

These hold for every ratio, state and count. The ones about several calls are in proved.stet. They
stop at the package's edge: adding up the results, and storing what's saved, are up to you.
- However counts are split among calls, a new scaler's results add up to the accepted counts' sum,
  converted at once and rounded down.
- If a count is accepted then so is its opposite, which takes back the result and restores the state
  exactly. (-2^63 has no opposite.) Any accepted counts that add up to zero do the same.
- A count is refused exactly when its result is beyond 2^63 - 1 in either direction, and then nothing
  changes. A ratio that's at least 0 and below 1, as a drum's is, refuses no count.
- With a ratio that isn't negative, paying out never shortens the cable, and hauling back never
  lengthens it.
- Two scalers are `==` exactly when their three numbers are the same.
- Resuming what `save` returned gives the same scaler, and `resume` accepts a snapshot exactly when
  its remainder is at least 0, below its denominator, and a multiple of the ratio's common factor.
  Those are just the remainders that some total count would leave.
- `new` accepts every ratio whose denominator is positive. An `Invalid` names the first check that
  failed: the denominator, the remainder's range, or whether the ratio can leave it.
- A scaler that's written in a record beside its total, as JSON or as bytes, reads back the same.
  That's proved for a record like the example's. Any other record writes the same three numbers, and
  accepts just those that `resume` does.
- `scale` never divides if the count times each of the ratio's numbers is within 2^62 of zero. On the
  demo's drum, that's any reading of up to 461 million pulses.
- `new`, `scale`, `save` and `resume` never panic, and always end. The compiler checks that they don't
  allocate, but only in this package's own native build. To check yours, put `claim never allocates`
  on the function that calls them.

## What's only tested

- The exact JSON and bytes that a scaler is written as, and that a record which lacks one of its
  numbers is refused.
- The wording of each refusal.
- That the names above are public. tests/caller.tests uses them as a caller would.
- That `scale` seldom divides on longer counts. The answers are proved whether it does or not, and
  are also compared with a model that converts all the pulses at once in big integers.
- That a scaler is five words, and holds no other memory. test/size.stet measures one.
- The example above. test/readme.sh runs it in a new project, and compares what it prints with its
  comments.
- The demo. test/voyage.sh sails the whole voyage, and checks its totals by separate arithmetic.
