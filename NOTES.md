# Notes

## Open questions about the spec
None.

## Rules that must always hold
### The scaler
1. However I split my pulses among calls, the metres that I get add up to all the pulses converted
   at once and rounded down. That's toward minus infinity, even when I've hauled back past zero.
2. If I pay out some pulses and haul the same number back, in either order, I get my metres back
   and the scaler is exactly as it was.
3. A reading is refused only if its own result is beyond 2^63 - 1 in either direction, and a refused
   reading changes nothing.
4. A scaler that I save and resume carries on as if it had never stopped, and I can't resume one
   from numbers that no scaler could have had.
5. No reading crashes my program, hangs it or allocates memory.

### The cable counter
6. The total is the exact length at the present position, added up over the stretches and rounded
   down once, however the readings were split and wherever they have been.
7. With no mark or correction in between, accepted readings that add up to zero leave the counter
   exactly as it was, across splices too.
8. An undamaged save, with a check or without, resumes as exactly the counter that I saved, and I
   can't resume one from numbers that no counter could have had.
9. Marking a splice moves neither the total nor the fraction carried. It forgets every splice at or
   beyond the present position, and is refused if it would leave more than 100.
10. A reading is refused only if the position, the total or the move would be beyond 2^63 - 1 in
    either direction. One that crosses no splice takes no longer for there being many.
11. The pulses to go lead to the lowest position whose total is at least the metres that I gave, and
    are refused just when no single accepted reading could get there.
12. Every refusal changes nothing, and says why. Only bytes that aren't a saved counter at all, or
    that list over 100 splices, may be refused with no reason.
13. Nothing that a counter does crashes my program or hangs it, and only writing and reading JSON or
    bytes allocates memory.
14. After I correct a stretch, each of its pulses is worth the new ratio, and every other pulse is
    worth what it was. The position, the denominator and every splice's place stay as they were.
15. Correcting a stretch, and then correcting it back, leaves the counter exactly as it was. Giving
    a stretch the numerator that it already has changes nothing.
16. A correction is refused only if there's no such stretch, the numerator is below 1, or the total
    or its move would be beyond 2^63 - 1 in either direction.
17. Every new save has a check. If any one of its numbers has changed, or the check has, it never
    resumes. It's refused as damaged, unless its numbers would be refused with no check too.
18. If a counter's own numbers are all within 2^53, its JSON survives a program that rounds larger
    ones.

## Other rules
- A ratio is kept as it was given, and isn't reduced. Scalers or counters for 3/8 and 6/16 give the
  same results, but their remainders differ and they aren't equal.
- A splice that repeats the numerator before it is still a splice, and counts toward the 100.
- If the lowest position with enough metres is below -(2^63 - 1), the pulses to go are refused,
  even though higher positions have enough too.
- If several things are too large at once, a counter's refusal names the first of the position, the
  total, the move and the count.
- A correction may put a splice more than 2^63 - 1 metres from zero, where no reading can go. The
  splice is kept, and the counter can still be saved and resumed.
- If a correction names no stretch and its numerator is below 1 too, the refusal names the stretch.
- A save whose check is null, or has lost its name in the JSON, counts as having no check. One whose
  check isn't two 64-bit whole numbers doesn't decode.
- A build from before there were checks reads a new save's JSON and ignores the check, but can't
  read its bytes.
