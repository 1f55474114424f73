# Reviews

## 2027-01-06: the scaler and the cable counter, at d6d92e3
No bug found.

### What was tried
The calls were made from a separate project that imports the package.
- 1.27 million calls were compared with a model in Python's big integers, and every answer, state
  and kind of refusal agreed. They mixed readings, marks, corrections, pulses to go and saving, with
  small numbers and ones near 2^63. They included stops on and beside a splice, splices below zero,
  and cables with 100 splices.
- Saved JSON was cut short, doubled, and given missing, repeated, null, fractional and oversized
  fields, and a million splices. Each was refused with a reason, in under a second. An unknown field
  is skipped, even one that's 200,000 levels deep.
- Saved bytes were cut at every length and doubled, which was always refused. Flipping each bit in
  turn, and 300,000 random edits, caused no panic or hang.
- A caller can't change a counter's fields or its lent splices. Its own `claim never allocates`
  passes over the calls of both types, and it can be released.
- The README's examples and the demo print what it says. A reading takes the same time with 0, 2 or
  100 splices (22 to 24 ns). All the README's times were about doubled on this machine.
- `stet prove --list-claims` calls the claims of `read` weak, saying that they'd hold if it returned
  0 and changed nothing. They don't: in a scratch copy, that change fails the proof.

### Known gaps, for the owner to decide
README.md names each of these. The owner has already accepted the first two for the scaler.
1. **A damaged save can resume with a wrong total, and no warning.** Take a counter at 3/8 that has
   read 10, marked 4, read 10, marked 6 and read 10, for 16 m. It's saved as the bytes
   `849b024cad6dd745dd0308a2024e4a45dd040a0614181e`. With one bit changed, `dd04` to `dd05`, it
   resumes at 17 m. Of its 184 one-bit changes, 32 are accepted. A counter's total is worked out
   again from the saved numbers, so a damaged numerator changes the cable that's already laid, where
   a scaler's only affects later readings. Should a counter's save have a checksum, or its total?
2. **A scaler's running total can overflow in the caller.** At 1/1, two readings of 2^62 are both
   accepted, and the `+=` of the README's example panics on the second. No real voyage comes close.
3. **A wildly wrong correction ahead is accepted, and readings are refused later.** On the same
   cable, haul back 25 and correct stretch 1 to 2^63 - 1. That returns 0, and reading 15 is then
   refused. The ticket asks for this, and correcting it back mends it, but the caller has to keep
   any pulses that were refused meanwhile.

## 2027-01-06: other builds, older saves and callers' proofs, at 70c5102
No bug found. This review looked where the one above didn't, and that one's three gaps still stand.

### What was tried
The calls were made from separate projects that import the package.
- **Other builds.** 260,000 calls on both types gave the same answers and JSON as a new big-integer
  model, in each of the optimized, development, JavaScript and WebAssembly builds. The numbers
  clustered around 2^32, 2^53 and 2^63.
- **Every short history.** All 1.7 million sequences of up to seven small readings, marks and
  corrections around zero agreed with a model that keeps each pulse's worth in a table. At each
  step, so did the pulses to go and a save and resume.
- **Upgrading.** 500 saves with 0 to 100 splices, written before corrections were added (9092eab),
  read back the same from JSON and bytes. Today's code writes them identically, and the caller's
  recorded saved types needed no change.
- **Saves inside other data.** Scalers and counters' snapshots read back from lists, maps and
  optional fields. An impossible scaler in an optional field is refused, and doesn't become none.
  One type's bytes don't decode as the other's.
- **JSON as another program might write it.** Reordered or escaped names, a byte order mark, `15.0`,
  `-0` and an unknown field that holds a `position` of its own all read rightly. Exponents, quoted
  numbers and `9007199254740993.0` are refused with a reason, and nothing was rounded.
- **Times.** With 100 splices, a short reading takes 14 to 17 ns before, on or beyond them, and
  after corrections, against 14 ns with none. Crossing all 100, the pulses to go and a correction
  each take under 0.4 µs.
- **Shipping.** `stet release` and `stet publish` pass, and so does a caller's `stet prove deps`.

### For the owner to decide
Neither is a wrong answer or a crash, and README.md mentions neither.
1. **A program that says `must not panic` can't be released if it reads a counter.** README.md says
   that no call panics, so its reader might expect this to pass:

   ```stet
   import cable/scaler/cable_counter { CableCounter }

   must not panic

   fn main() {
     var cable = CableCounter.new(3, 8)
     Console.print("{cable.read(5)}")
   }
   ```

   It builds and prints 1, but `stet release` stops with "`read` may panic". It says the same of
   `mark_splice`, `correct_stretch` and `pulses_to_go`, and of `resume` after those. A scaler's
   calls pass. The counter's calls do prove under a caller's `claim never panics`, so this may be a
   limit of the toolchain. Such a caller can release by using that claim in place of the `must`
   line, or by `must only panic explicitly`. Should the counter pass under `must not panic`, or
   README.md name the way round?
2. **Publishing warns about `short_estimate_hits`** (`not-assumed`, fixed_ratio.stet:66 and 68).
   Programs that trust the published package would have to prove again any claim that they rely on.
   It doesn't affect `stet add` from a folder, which README.md describes.
