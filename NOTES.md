# Notes

## Open questions about the spec
None.

## Rules that must always hold
1. The four parts of a change add up exactly to the difference between the two totals.
2. A period's total is the sum of my records for it. No record is dropped or counted twice.
3. A member is comparable on both sides or on neither, and is in exactly one part.
4. A newcomer never counts before its wait is over. A member that's on both sides always counts, unless in one of the two it's set aside, still waiting, returning or leaving.
5. Only comparable members move the index or the growth figure. Opening or closing a shop doesn't.
6. When no members are comparable, the index shows a break, and no level reaches across it, whichever period is chosen as the base. No link jumps a period that has no records, whatever the type of period.
7. Once records are accepted, no sum or change overflows.
8. What a member records in a period that it sits out never moves the index or a growth figure, and still counts in that period's total.
9. Every exclusion has exactly one reason, and the reasons add up exactly to the exclusions, on both sides.
10. A caller who uses no spans, counts or reasons has no code to change, and gets the same answers at the same speed as without them. So they add no case to `Problem` or `Standing`, and no field to `Comparison` or `Part`.
11. The index stays exact, with or without a chosen base, even where that makes a very long one slow. Each level is rounded once.
12. A period that's chosen as the base reads exactly 100.
13. Whichever period is chosen, the growth from one period to the next is the same, before rounding.
14. A caller who chooses no period has no code to change, and gets the same answers at the same speed. So choosing adds no case to `Reading`, no field to `Point` and no failure to `index()`, and no answer affects another.
15. A program that uses the package as README.md describes can be released. So no `pub fn` has a `proved require`, even in a private module, as every caller's release would have to prove it for its own types.
16. A chosen period that's accepted is linked to another period, or has a positive total.

## Other rules
- A part lists its members in the order of their records in `from`, and arrivals in the order of their records in `to`.
- If several records are duplicates or too large, the failure names the first of them. A record that is both is a `:duplicate`.
- If several periods are `:misnumbered`, the failure names the one with the lowest number that's out of step with its `next`, or with the recorded period after it.
