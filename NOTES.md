# Notes

## Open questions about the spec
1. **Do ten thousand spans have to take a few seconds even over half a million periods?** The index stays exact, as decided, so each change in its members makes every later level slower to work out. A span is two such changes. A million records with ten thousand spans take a few seconds at most up to about 100,000 periods, but two members over 500,000 periods can take 4 to 25 seconds, just as they do with that many absences. Rounding each level from close bounds would mend that with the same answers, but the proof that a level is rounded from the exact one would then say less.

## Rules that must always hold
1. The four parts of a change add up exactly to the difference between the two totals.
2. A period's total is the sum of my records for it. No record is dropped or counted twice.
3. A member is comparable on both sides or on neither, and is in exactly one part.
4. A newcomer never counts before its wait is over. A member that's on both sides always counts, unless in one of the two it's set aside, still waiting, returning or leaving.
5. Only comparable members move the index or the growth figure. Opening or closing a shop doesn't.
6. When no members are comparable, the index shows a break, and no level reaches across it. No link jumps a period that has no records, whatever the type of period.
7. Once records are accepted, no sum or change overflows.
8. What a member records in a period that it sits out never moves the index or a growth figure, and still counts in that period's total.
9. Every exclusion has exactly one reason, and the reasons add up exactly to the exclusions, on both sides.
10. A caller who uses no spans, counts or reasons has no code to change, and gets the same answers at the same speed as without them. So they add no case to `Problem` or `Standing`, and no field to `Comparison` or `Part`.

## Other rules
- A part lists its members in the order of their records in `from`, and arrivals in the order of their records in `to`.
- If several records are duplicates or too large, the failure names the first of them. A record that is both is a `:duplicate`.
- `:misnumbered` is given only if there's neither of those faults. It names the first record of a period that is out of step with a later one, or with one that shares its number.
