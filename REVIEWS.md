# Reviews

## 2027-01-09, second review, at cd0f63d
**One bug found.** No wrong figure was found.

### Bug: a program whose periods are dates can't be released
Input: in a fresh project, add the package as README.md says, put this in src/main.stet, and run `stet release`.

```stet
import time
import local/like_for_like { Panel, Record }

fn main() {
  day = time.Date.of(2026, 1, 1) else panic("it's a date")
  records: List<Record<Text, time.Date>> = [Record { member: "A", period: day, amount: 100 }]
  Console.print("{Panel.new(records, wait: 0).index().size}")
}
```

**The right answer** is a released program that prints 1. SPEC.md asks for a package that other programs import. README.md offers `time.Date` as a period, and says that the rules are proved for "any type of member or period".

**What happened:** no release was built, though the caller has no claim of its own.

    deps/local.like_for_like/like_for_like.stet:423: not proved: no proof was found. The search reached its limit where the function ends at line 440.
      It couldn't prove `comparison.volume_of(result) <= max_volume`.
      This is for `Panel.entries<Text, Date>`.
    …
    release: FAILED: the claim at deps/local.like_for_like/like_for_like.stet:423 isn't proved.

- It fails with `--fresh`, with `--thorough` and after `stet prove deps`. The caller's `stet prove` fails too. `stet run` and `stet build` work, so a caller may only find out when it's time to ship.
- It also fails with `compare`, `changes`, `explain` or `rebased_index` in place of `index`, with Int members, and with a caller's own period that holds a Date, as a trading day would.
- Callers whose periods are Ints, months, or their own weeks or quarters made of integers all released. So did the package itself, and a caller with dates that only asks for `total`.

### What else was tried
- Releasing README.md's three examples and the demo, each as a project of its own. The package's tests as JavaScript and as Wasm. All passed.
- 4,000 chains of up to 1,500 links, most built to end on or just beside a rounding tie, among the smallest floats or at the largest. All 1.6 million levels, plain and rebased, and every overflow agreed with exact fractions. `growth_percent()` was never more than two floats from the nearest.
- Members that are big integers, Decimals, variants or records. Trading days, with a record on a Saturday. One panel rebased by several tasks at once.
- A million records with long names, a million periods, or a century of days with gauges missing, and a level that falls below 10^−400,000 and comes back. Each call took under a second.

### More gaps for the owner to decide
README.md names or implies each of these, so none counts as a bug. The first four give a misleading figure with no warning. The wait and both counts are 0 unless given.

1. **The advice to "begin your records `wait` periods before the first that you report on" is easy to follow wrongly.** It only works if that means the earlier side of the first comparison, but the demo labels each change by its later side. Say that A always has 100, and B opens in period 13 with 10 and then has 100. To report on period 25 against a year before, with a wait of 12, begin the records in 13: growth reads 81.8%. Begin them in 1, and it reads 0%. Should README.md say which side it means?
2. **One small record outside a shop's trading life lets its part-month count.** A has 100 in each of four periods. Should README.md warn of these, and point to `set_aside`?
   - With `leaving: 1` and B: 100, 40, the index stays at 100. Add a refund of −5 for B in period 3, and it falls to 70 and stays there.
   - With a wait of 1 and B: –, –, 40, 100, it stays at 100. Add a deposit of 1 in period 2, and it ends at 142.9.
   - With B: 0, 0, 40, 100, as a spreadsheet might fill it in, it ends at 200, even with a wait of 12.
3. **A span that covers none of its member's records is accepted.** In 2025 and 2026, A has 100, 110 and B has 200, 80. Setting B aside for 2026 gives growth of 10%. Typing 2062 does nothing, and growth reads −36.7%. A mistyped name is refused for just this reason. Should a mistyped period be, at the cost of refusing a planned refit?
4. **Months written as dates make the wait count days.** On the first of January to April, A has 100 each time and B has –, 10, 20, 80. With a wait of 12, March to April reads 50%, where `time.YearMonth` gives 0%. The index does break throughout, but a comparison shows nothing amiss. README.md only warns of months written as Ints.
5. **A chosen base is slower in more cases than README.md says** (see gap 5 below). The changes needn't be "just before" it. In 100,000 periods, with 10,000 changes that start at period 70,000, choosing the last took 0.68 seconds, against 0.25 for `index()`.

## 2027-01-09, at f777d33
**No bug found.**

### What was tried
- 30,000 generated panels, against a separate model in exact fractions. Every part, reason, refusal and break agreed, and so did every plain and rebased level, to the last bit. They had shuffled records, gaps, zeros, refunds, totals at the limit, periods at both ends of an Int, counts of 2^56, overlapping and faulty spans, and levels beyond an F64 in both directions.
- Members that are optional, empty text, tuples or lists. Leap days, and dates from year 0 to 9999. README.md's three examples, from a fresh project.
- A million records in several shapes, ids and periods that are multiples of 2^32, and ten thousand spans given one call at a time. All were within README.md's times.

### Gaps for the owner to decide
README.md or NOTES.md names or implies each of these, so none counts as a bug. The first three give a misleading figure with no warning. The wait and both counts are 0 unless given.

1. **Periods that are numbered wrongly can be accepted.** Should more of these be refused?
   - Months written as Ints, with a wait of 12. A has 100 in each of 202611, 202612, 202701 and 202702. B has 10, 20 and 80 from 202612 on. From 202701 to 202702, growth reads 50%, where it should be 0%, as B is still waiting. The index does break at the new year, but a comparison shows nothing amiss.
   - Quarters numbered `year * 10 + quarter` end a wait early in the same way, if no fourth quarter has a record.
   - Weeks numbered `year * 52 + week`. In weeks 52 and 53 of 2026, A has 100, 100 and B has 100, 120. Setting B aside for weeks 1 to 4 of **2027** takes that growth from 10% to 0%. README.md didn't cover this case, since the slip comes straight after a period that has records.
2. **With a leaving count, one stray late record makes everyone leave.** In 2025 and 2026, A has 100, 110 and B has 100, 50. With `leaving: 1`, growth is −20%. Add a record for A in 2062, and both are excluded as leaving, with no growth figure. README.md warns that a later period can reveal a leaving, but warns of a mistyped year only if it's early. Should it warn of both?
3. **A period with a total of zero or less can read 100.** With A: 100, 50, 0, 0, 30, period 3 is refused as a base, but period 4 is accepted, and reads `:broken(:growth_from_zero, some(100))`. So does period 2 of A: 100, −50, 70, as `:negative_total`. In both, no other period is measured against it. The ticket refuses a period "in which the index stands at zero". Should a second dry month be refused like the first?
4. **A rebased index can hold several bases** (question 1 in NOTES.md). With A: 100, 200, –, 400, 400 and period 5 chosen, periods 1, 2 and 5 read `:level(100)`, `:level(200)` and `:level(100)`. Only `base` tells them apart, so a chart of the levels shows a fall by half where sales doubled. A level beyond a break can also fail the whole call: add a member with 5 and 6 in periods 30 and 31 to the ticket's case 7, and choosing 30 fails with `IndexOverflow`.
5. **A chosen base can be much slower than `index()`** (question 2 in NOTES.md). With 20,000 changes of members at the end of 500,000 periods, choosing the last took 5 to 14 seconds, against 0.2 to 0.6. The ticket asks for "about as long". Where the changes were spread evenly, no base was noticeably slower.
