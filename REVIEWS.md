# Reviews

## 2027-01-09, at f777d33
**No bug found.**

### What was tried
- 30,000 generated panels, against a separate model in exact fractions. Every part, reason, refusal and break agreed, and so did every plain and rebased level, to the last bit. They had shuffled records, gaps, zeros, refunds, totals at the limit, periods at both ends of an Int, counts of 2^56, overlapping and faulty spans, and levels beyond an F64 in both directions.
- Members that are optional, empty text, tuples or lists. Leap days, and dates from year 0 to 9999. README.md's three examples, from a fresh project.
- A million records in several shapes, ids and periods that are multiples of 2^32, and ten thousand spans given one call at a time. All were within README.md's times.

### Gaps for the owner to decide
README.md or NOTES.md names or implies each of these, so none counts as a bug. The first three give a misleading figure with no warning. The wait and both counts are 0 unless given.

1. **Periods that are numbered wrongly can be accepted.** Should more of these be refused?
   - Months written as Ints, with a wait of 12. A has 100 in each of 202611, 202612, 202701 and 202702. B has 10, 20 and 80 from 202612 on. From 202701 to 202702, growth reads 50%, where it should be 0%, as B is still waiting. The index does break at the new year, but a comparison shows nothing amiss.
   - Quarters numbered `year * 10 + quarter` end a wait early in the same way, if no fourth quarter has a record.
   - Weeks numbered `year * 52 + week`. In weeks 52 and 53 of 2026, A has 100, 100 and B has 100, 120. Setting B aside for weeks 1 to 4 of **2027** takes that growth from 10% to 0%. README.md didn't cover this case, since the slip comes straight after a period that has records.
2. **With a leaving count, one stray late record makes everyone leave.** In 2025 and 2026, A has 100, 110 and B has 100, 50. With `leaving: 1`, growth is −20%. Add a record for A in 2062, and both are excluded as leaving, with no growth figure. README.md warns that a later period can reveal a leaving, but warns of a mistyped year only if it's early. Should it warn of both?
3. **A period with a total of zero or less can read 100.** With A: 100, 50, 0, 0, 30, period 3 is refused as a base, but period 4 is accepted, and reads `:broken(:growth_from_zero, some(100))`. So does period 2 of A: 100, −50, 70, as `:negative_total`. In both, no other period is measured against it. The ticket refuses a period "in which the index stands at zero". Should a second dry month be refused like the first?
4. **A rebased index can hold several bases** (question 1 in NOTES.md). With A: 100, 200, –, 400, 400 and period 5 chosen, periods 1, 2 and 5 read `:level(100)`, `:level(200)` and `:level(100)`. Only `base` tells them apart, so a chart of the levels shows a fall by half where sales doubled. A level beyond a break can also fail the whole call: add a member with 5 and 6 in periods 30 and 31 to the ticket's case 7, and choosing 30 fails with `IndexOverflow`.
5. **A chosen base can be much slower than `index()`** (question 2 in NOTES.md). With 20,000 changes of members at the end of 500,000 periods, choosing the last took 5 to 14 seconds, against 0.2 to 0.6. The ticket asks for "about as long". Where the changes were spread evenly, no base was noticeably slower.
