# Notes

## Open questions about the spec
None.

## Rules that must always hold
1. The four parts of a change add up exactly to the difference between the two totals.
2. A period's total is the sum of its records, even those of members that sit it out. No record is dropped or counted twice.
3. A member is comparable on both sides or on neither, and is in exactly one part.
4. A member that's on both sides is comparable unless, in one of the two, it's set aside, still waiting, returning or leaving. Then it never is.
5. Only comparable members move the index or a growth figure. Opening or closing a shop doesn't, and nor does what a member records in a period that it sits out.
6. Every exclusion has exactly one reason, and the reasons add up exactly to the exclusions, on both sides.
7. When no members are comparable, the index shows a break, and no level reaches across it, whichever period is chosen as the base. No link jumps a period that has no records, whatever the type of period.
8. The index stays exact, with or without a chosen base, even where that makes a very long one slow. Each level is rounded once.
9. A period is accepted as the base only if it's linked to another or has a positive total, and it then reads exactly 100.
10. Choosing a base affects no other answer. Whichever period is chosen, the growth from one period to the next is the same, before rounding.
11. Once records are accepted, no sum or change overflows.
12. Callers' code keeps compiling. So `Problem`, `Standing` and `Reading` gain no case, `Comparison`, `Part` and `Point` gain no field, and `index()` gains no failure.
13. A program that uses the package as README.md describes can be released. So no `pub fn` has a `proved require`, even in a private module, as every caller's release would have to prove it for its own types.

## Other rules
- A part lists its members in the order of their records in `from`, and arrivals in the order of their records in `to`.
- A record that's both a duplicate and too large is a `:duplicate`.
- If several periods are `:misnumbered`, the failure names the one with the lowest number that's out of step with its `next`, or with the recorded period after it.
