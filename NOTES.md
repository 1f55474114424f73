# Notes

## Open questions about the spec
None.

## Rules that must always hold
"Too large" means beyond 2^63 - 1 in either direction.

### Of a scaler and a cable counter
1. However the pulses are split among readings, the total is their exact length, rounded down once.
   That's toward minus infinity, even below zero. A counter gives each pulse its stretch's ratio.
2. Accepted readings that add up to zero give back their metres and restore the state exactly, in
   any order. For a counter that holds across splices, if there's no mark or correction in between.
3. A reading is refused only if its own result would be too large, or a counter's position or total
   would be.
4. Every refusal changes nothing, and says why. Only bytes that don't decode may be refused with no
   reason. For a counter, those are bytes that aren't a save at all, or that list over 100 splices.
5. An undamaged save resumes as exactly what was saved, with a check or without. Numbers that no
   scaler or counter could have had never resume.
6. No call crashes a program or hangs it. Only writing or reading JSON or bytes, and printing a
   refusal, allocate memory.

### Of a cable counter
7. Marking a splice moves neither the total nor the fraction carried. It forgets every splice at or
   beyond the present position, and is refused if it would leave more than 100.
8. A reading that crosses no splice takes no longer for there being many.
9. The pulses to go lead to the lowest position whose total is at least the metres asked for, and
   are refused just when no single accepted reading could get there.
10. A correction gives each pulse of its stretch the new ratio. It changes no other pulse's worth,
    nor the position, the denominator or any splice's place.
11. Correcting a stretch, and then correcting it back, restores the counter exactly. Giving a
    stretch the numerator that it already has changes nothing.
12. A correction is refused only if there's no such stretch, the numerator is below 1, or the total
    or its move would be too large.
13. Every new save has a check. If any one of its numbers has changed, or the check has, it never
    resumes. It's refused as damaged, unless its numbers would be refused with no check too.
14. If a counter's own numbers are all within 2^53, its JSON survives a program that rounds larger
    ones.

## Other rules
- A ratio isn't reduced. Scalers or counters for 3/8 and 6/16 give the same results, but their
  remainders differ and they aren't equal.
- A splice that repeats the numerator before it is still a splice, and counts toward the 100.
- If the lowest position with enough metres is below -(2^63 - 1), the pulses to go are refused,
  even though higher positions have enough too.
- If a call on a counter has several faults, its refusal names the first of these:
  - for `new`, the numerator and then the denominator;
  - for a reading or the pulses to go, the position, the total, the move and then the count;
  - for a mark, the numerator and then the number of splices;
  - for a correction, the stretch, the numerator, the total and then the move;
  - for `resume`, the first numerator, the denominator, each splice in turn (its order, its position
    and its numerator), the position, the total and then the check.
- A save whose check is null, or has lost its name in the JSON, counts as having no check. One whose
  check isn't two 64-bit whole numbers doesn't decode.
- A build from before there were checks reads a new save's JSON and ignores the check, but can't
  read its bytes.
