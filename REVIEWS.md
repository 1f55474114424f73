# Reviews

## 2027-01-06: the scaler and the cable counter, at d6d92e3
No bug found.

### What was tried
The calls were made from a separate project that imports the package.
- 1.27 million calls were compared with a model in Python's big integers, and every answer, state
  and kind of refusal agreed. They mixed readings, marks, corrections, pulses to go and saving, with
  small numbers and ones near 2^63. They included stops on and beside a splice, splices below zero,
  and cables with 100 splices.
- Saved JSON was cut short, doubled, and given missing, repeated, null, fractional and oversized
  fields, and a million splices. Each was refused with a reason, in under a second. An unknown field
  is skipped, even one that's 200,000 levels deep.
- Saved bytes were cut at every length and doubled, which was always refused. Flipping each bit in
  turn, and 300,000 random edits, caused no panic or hang.
- A caller can't change a counter's fields or its lent splices. Its own `claim never allocates`
  passes over the calls of both types, and it can be released.
- The README's examples and the demo print what it says. A reading takes the same time with 0, 2 or
  100 splices (22 to 24 ns). All the README's times were about doubled on this machine.
- `stet prove --list-claims` calls the claims of `read` weak, saying that they'd hold if it returned
  0 and changed nothing. They don't: in a scratch copy, that change fails the proof.

### Known gaps, for the owner to decide
README.md names each of these. The owner has already accepted the first two for the scaler.
1. **A damaged save can resume with a wrong total, and no warning.** Take a counter at 3/8 that has
   read 10, marked 4, read 10, marked 6 and read 10, for 16 m. It's saved as the bytes
   `849b024cad6dd745dd0308a2024e4a45dd040a0614181e`. With one bit changed, `dd04` to `dd05`, it
   resumes at 17 m. Of its 184 one-bit changes, 32 are accepted. A counter's total is worked out
   again from the saved numbers, so a damaged numerator changes the cable that's already laid, where
   a scaler's only affects later readings. Should a counter's save have a checksum, or its total?
2. **A scaler's running total can overflow in the caller.** At 1/1, two readings of 2^62 are both
   accepted, and the `+=` of the README's example panics on the second. No real voyage comes close.
3. **A wildly wrong correction ahead is accepted, and readings are refused later.** On the same
   cable, haul back 25 and correct stretch 1 to 2^63 - 1. That returns 0, and reading 15 is then
   refused. The ticket asks for this, and correcting it back mends it, but the caller has to keep
   any pulses that were refused meanwhile.
