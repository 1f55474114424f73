# Notes

## Open questions about the spec
- **Is -2^63 "too large to represent"?** It fits in 64 bits, but 2^63 doesn't, so cable that was
  hauled back by that much could never be paid out again. The package refuses it, which makes
  results run from -(2^63 - 1) to 2^63 - 1.
- **Should a remainder that's in range, but that its ratio can't leave, be refused?** An example is
  1 for the ratio 6/16. The spec leaves resuming to the builder. The package refuses it, by rule 4,
  since it shows that a snapshot was damaged. A caller who makes up a snapshot, to start partway
  through a unit, has to choose a multiple of the ratio's common factor.
- **Should a saved scaler have a checksum?** It has none, so most damage to a number's digits gives
  another valid scaler, which then counts wrongly with no warning. Adding one would change the
  format that callers have saved. For now, protecting it is left to the caller's storage.
- **Should a scaler or a snapshot be writable as JSON or bytes by itself?** For now it has to be in
  a caller's record, which is where its total belongs too. `Snapshot is Json, Bytes` would allow it
  and leave saved data the same, but callers who have recorded their saved types would have to run
  `stet accept` again.
- **Does "a result too large to represent" include the running total?** The package takes it to
  mean one call's result, and leaves the total to the caller. So a total that overflows does so in
  the caller's code, after the scaler has moved on. Refusing that reading would take a scaler that
  holds the total too.

## Rules that must always hold
1. However I split my pulses among calls, the metres that I get add up to all the pulses converted
   at once and rounded down. That's toward minus infinity, even when I've hauled back past zero.
2. If I pay out some pulses and haul the same number back, in either order, I get my metres back
   and the scaler is exactly as it was.
3. A reading is refused only if its result is too large to represent, and a refused reading changes
   nothing.
4. A scaler that I save and resume carries on as if it had never stopped, and I can't resume one
   from numbers that no scaler could have had.
5. No reading crashes my program, hangs it or allocates memory.

## Other rules
- A ratio is kept as it was given, and isn't reduced. Scalers for 3/8 and 6/16 give the same
  results, but their remainders differ and they aren't equal.
