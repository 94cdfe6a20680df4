# like_for_like
A chain's sales rise when it opens shops, and a region's rainfall total falls when a gauge breaks. This Stet package separates real change from changing membership. It compares only the members that are present on both sides, says where the rest of each change came from, and chains the comparisons into an index.

Add it to your project with `stet add PATH_TO_THIS_FOLDER local/like_for_like`, and then:

```stet
import local/like_for_like { Panel, Record }

fn main() {
  records: List<Record<Text, Int>> = [
    Record { member: "High Street", period: 2025, amount: 1000 },
    Record { member: "Harbour", period: 2025, amount: 600 },
    Record { member: "High Street", period: 2026, amount: 1050 },
    Record { member: "Station", period: 2026, amount: 900 },
  ]

  panel = Panel.new(records, wait: 1)
  split = panel.compare(2025, 2026)
  Console.print("total {split.change()}")  // 350
  Console.print("continuing {split.continuing.change()}")  // 50
  Console.print("arrivals {split.arrivals.change()}")  // 900
  Console.print("departures {split.departures.change()}")  // -600
  Console.print("exclusions {split.exclusions.change()}")  // 0

  for point in panel.index() {
    match point.reading {
      :start => Console.print("{point.period}: 100")
      :linked(level) => Console.print("{point.period}: {level.to_fixed(1)}")  // 2026: 105.0
      :broken(reason) => Console.print("{point.period}: break, as {reason}")
    }
  }
}
```

[demo/main.stet](demo/main.stet) is a fuller start, with a CSV file, months and money. `stet run demo/main.stet` prints:

    month        change  continuing    arrivals  departures  exclusions
    2026-02      182.00       32.00      150.00        0.00        0.00
    2026-03      509.20      -40.80        0.00        0.00      550.00
    2026-04     -495.20       85.50        0.00     -580.70        0.00
    2026-05      304.00        0.00     2100.00    -1796.00        0.00
    2026-06      300.00        0.00        0.00        0.00      300.00
    2026-07      120.00      120.00        0.00        0.00        0.00

    month         total  index
    2026-01     1600.00  100
    2026-02     1782.00  102.0
    2026-03     2291.20  99.5
    2026-04     1796.00  104.4
    2026-05     2100.00  break: no members are comparable
    2026-06     2400.00  break: no members are comparable
    2026-07     2520.00  105.0

## Records
Records can come in any order.
- A **member** is anything that can be a Map's key, such as a name or an id.
- A **period** is a `time.YearMonth`, a `time.Date`, or an Int that goes up by one, such as a year. Don't write months as 202612, since 202701 isn't the next number. For weeks, quarters or trading days, give your own type a line for the trait [`Period`](period.stet).
- An **amount** is a whole number of your smallest unit, such as a Decimal's `.units`, and may be negative. An amount of 0 means that the member was present. If a gauge was broken, leave its record out.

`Panel.new` fails with the record's position if a member has two records for one period (`:duplicate`), or if a period's amounts, ignoring their signs, add up to 2^62 or more (`:too_large`).

## Calls
| Call | What it gives |
|-|-|
| `Panel.new(records, wait)` | The panel that the other calls are made on |
| `compare(from, to)` | The comparison of any two periods, such as a month and the same month a year later |
| `changes()` | The comparison of each of `periods()` with the one before |
| `index()` | A point for each of `periods()` |
| `periods()` | The periods from the earliest record to the latest. A run of periods with no records is listed once, as the first of them |
| `total(period)`, `amount(member, period)` | What was recorded. A period with no records has no members, and a total of 0 |
| `standing(member, from, to)` | Which part a member is in, or none if it's in neither period |

A comparison has the totals `before` and `after`, their `change()`, and four parts. Each part has its own `members`, `before`, `after` and `change()`.

| Part | Its members are |
|-|-|
| `continuing` | in both periods, and had finished their wait by the earlier one. Only these are comparable |
| `arrivals` | only in `to` |
| `departures` | only in `from` |
| `exclusions` | in both periods, but still waiting |

A comparison's `growth_percent()` is the continuing members' growth, or none unless they start from a positive total.

## The wait
A newcomer sits out `wait` periods, counting from its first record. A shop that opens in February is first comparable from February to March if the wait is 0, from March to April if it's 1, and from the next February to March if it's 12.

The members of the earliest period don't wait, as the records can't say how old they are. If some may be new, begin your records `wait` periods before the first that you report on. A member that goes away and comes back is a departure and then an arrival, and doesn't wait again. To make it wait, give it a new name.

## The index
The index starts at 100, and each link multiplies it by the continuing members' `after / before`. It's worked out exactly, and each level is then rounded once to an F64. If a level is too large for one, `index()` fails with `IndexOverflow`.

Where there's no link, the point has a reason and no level. That period becomes the new `base`, and later levels take it as 100. **Compare two levels only if their points have the same `base`.**

| Reason, of which the first that applies is given | When |
|-|-|
| `:no_comparable_members` | There are no continuing members, as on both sides of a period with no records |
| `:negative_total` | Their total is negative on either side |
| `:growth_from_zero` | Their total starts from zero, as after a dry month |
| `:index_at_zero` | The last link took the index to zero, from which no ratio could lift it |

A million records take about a second. An index whose members change in every period takes time that grows with the square of its length, which comes to about 3 seconds for 50,000 periods.

## What's proved, and what's tested
These are proved, for calls that return:
- The four parts of a change add up exactly to the difference between the two totals.
- A panel has each of your records and nothing else, and a period's total is the sum of its records. Records are refused only for the two reasons above, and always for those.
- A member of either period is in exactly one part, and that part counts its amounts on both sides. So it's comparable on both sides or on neither.
- A member is comparable just when it's in both periods, and either has a record at least `wait` periods before the earlier one, or was in the earliest period of all.
- The index shows `:no_comparable_members` just when nobody is comparable, and each break makes its period the new base.
- A link multiplies the index's exact fraction by the ratio of the comparable totals, and a break sets it back to 100.

These are only tested, by examples or against a slow model: how days and months are numbered, which periods are listed, the levels that you get once the links are put together and rounded, which of the other reasons a break gives, that no member is listed twice in a part, which record a failure names, and `growth_percent()`.

The limit on a period's amounts is there so that no sum can overflow. That isn't proved: it's tested at the limit, and each sum is checked at run time.
