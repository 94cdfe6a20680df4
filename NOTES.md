# Notes

## Open questions about the spec
1. **What is an exclusion?** The spec gives the caller no way to name one, so it's a member that is in both periods but hasn't finished its wait. Should a caller also be able to set a member aside, such as a shop that's being refitted?
2. **Are the members of the first period newcomers?** The records can't say. They count at once, since otherwise every index would open with a run of breaks. But one stray early record, such as 1026 typed for 2026, then makes a newcomer of every other member. Should the caller name the established members instead?
3. **Does a member wait again after an absence?** It doesn't: a mended gauge is no newcomer, and a shop that opens only in summer might never count. The wait runs from a member's first record, and goes on while it's away.
4. **What if members are comparable, but their totals give no ratio to link?** That's a break too, with a reason of its own.
5. **Does a very long index have to be exact?** It is, so if its members change in every period, its time grows with the square of its length: about 30 seconds for 250,000 periods. A fixed precision would take time in step with the length, but would give up the proof that each level is the exact one, rounded once.
6. **What if a level is beyond an F64?** Above about 10^308, `index()` fails, and gives none of its points. Below about 10^-324, the level reads 0 with no warning, just as a true zero does. Should either be a break instead?

## Rules that must always hold
1. The four parts of a change add up exactly to the difference between the two totals.
2. A period's total is the sum of my records for it. No record is dropped or counted twice.
3. A member is comparable on both sides or on neither, and is in exactly one part.
4. A newcomer never counts before its wait is over, and always counts after that if it's on both sides.
5. Only comparable members move the index or the growth figure. Opening or closing a shop doesn't.
6. When no members are comparable, the index shows a break, and no level reaches across it. No link jumps a period that has no records, whatever the type of period.
7. Once records are accepted, no sum or change overflows.

## Other rules
- A part lists its members in the order of their records in `from`, and arrivals in the order of their records in `to`.
- If several records are duplicates or too large, the failure names the first of them. A record that is both is a `:duplicate`.
- `:misnumbered` is given only if there's neither of those faults. It names the first record of a period that is out of step with a later one, or with one that shares its number.
