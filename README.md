# like_for_like
A chain's sales rise when it opens shops, and a region's rainfall total falls when a gauge breaks. This Stet package separates real change from changing membership. It compares only the members that are present on both sides, says where the rest of each change came from, and chains the comparisons into an index.

Add it to your project with `stet add PATH_TO_THIS_FOLDER local/like_for_like`, and then:

```stet
import local/like_for_like { Panel, Record }

fn main() {
  records: List<Record<Text, Int>> = [
    Record { member: "High Street", period: 2025, amount: 1000 },
    Record { member: "Harbour", period: 2025, amount: 600 },
    Record { member: "High Street", period: 2026, amount: 1050 },
    Record { member: "Station", period: 2026, amount: 900 },
  ]

  panel = Panel.new(records, wait: 1)
  split = panel.compare(2025, 2026)
  Console.print("total {split.change()}")  // 350
  Console.print("continuing {split.continuing.change()}")  // 50
  Console.print("arrivals {split.arrivals.change()}")  // 900
  Console.print("departures {split.departures.change()}")  // -600
  Console.print("exclusions {split.exclusions.change()}")  // 0

  for point in panel.index() {
    match point.reading {
      :start => Console.print("{point.period}: 100")
      :linked(level) => Console.print("{point.period}: {level.to_fixed(1)}")  // 2026: 105.0
      :broken(reason) => Console.print("{point.period}: break, as {reason}")
    }
  }
}
```

[demo/main.stet](demo/main.stet) is a fuller start, with a CSV file, months, money and a refit. `stet run demo/main.stet` prints:

    month        change  continuing    arrivals  departures  exclusions
    2026-02      182.00       32.00      150.00        0.00        0.00
    2026-03      509.20      -40.80        0.00        0.00      550.00
    2026-04     -495.20       85.50        0.00     -580.70        0.00
    2026-05      304.00        0.00     2100.00    -1796.00        0.00
    2026-06      300.00        0.00        0.00        0.00      300.00
    2026-07      420.00      120.00      300.00        0.00        0.00
    2026-08      500.00        0.00        0.00        0.00      500.00
    2026-09    -1404.00       16.00        0.00        0.00    -1420.00
    2026-10     1524.00       24.00        0.00        0.00     1500.00

    month         total  index
    2026-01     1600.00  100
    2026-02     1782.00  102.0
    2026-03     2291.20  99.5
    2026-04     1796.00  104.4
    2026-05     2100.00  break: no members are comparable
    2026-06     2400.00  break: no members are comparable
    2026-07     2820.00  105.0
    2026-08     3320.00  105.0
    2026-09     1916.00  107.1
    2026-10     3440.00  110.3

    month      excluded  why
    2026-03      550.00  newcomer: Station
    2026-06      300.00  newcomer: Outlet
    2026-08      500.00  newcomer: Pier
    2026-09    -1420.00  set aside: Outlet
    2026-10     1500.00  set aside: Outlet

## Records
Records can come in any order.
- A **member** is anything that can be a Map's key, such as a name or an id.
- A **period** is a `time.YearMonth`, a `time.Date`, or an Int that goes up by one, such as a year. Don't write months as 202612, since 202701 isn't the next number. For weeks, quarters or trading days, give your own type a line for the trait [`Period`](period.stet).
- An **amount** is a whole number of your smallest unit, such as a Decimal's `.units`, and may be negative. An amount of 0 means that the member was present. If a gauge was broken, leave its record out.

`Panel.new` fails with the record's position if a member has two records for one period (`:duplicate`), or if a period's amounts, ignoring their signs, add up to 2^62 or more (`:too_large`). With a type of period of your own, it also fails if the recorded periods break the trait's rules (`:misnumbered`). Each needs a `next` that's numbered one more, though the latest may have none, and no two of those periods may share a number. For example, `year * 52 + week` goes wrong in a year that has 53 weeks.

## Calls
| Call | What it gives |
|-|-|
| `Panel.new(records, wait)` | The panel that the other calls are made on. It also takes the counts `returning` and `leaving` |
| `set_aside(spans)` | Nothing. It has members sit out those spans of periods |
| `compare(from, to)` | The comparison of any two periods, such as a month and the same month a year later |
| `changes()` | The comparison of each of `periods()` with the one before |
| `index()` | A point for each of `periods()` |
| `rebased_index(base)` | The same, with a period of your choice reading 100 |
| `periods()` | The periods from the earliest record to the latest. A run of periods with no records is listed once, as the first of them |
| `total(period)`, `amount(member, period)` | What was recorded. A period with no records has no members, and a total of 0 |
| `standing(member, from, to)` | Which part a member is in, or none if it's in neither period |
| `reason(member, from, to)` | Why a member is an exclusion, or none if it isn't one |
| `explain(from, to)` | The exclusions, split into a part for each reason |

A comparison has the totals `before` and `after`, their `change()`, and four parts. Each part has its own `members`, `before`, `after` and `change()`.

| Part | Its members are |
|-|-|
| `continuing` | in both periods, and sit out neither. Only these are comparable |
| `arrivals` | only in `to` |
| `departures` | only in `from` |
| `exclusions` | in both periods, but sit out one or both |

A comparison's `growth_percent()` is the continuing members' growth, or none unless they start from a positive total.

## The wait
A newcomer sits out `wait` periods, counting from its first record. A shop that opens in February is first comparable from February to March if the wait is 0, from March to April if it's 1, and from the next February to March if it's 12.

The members of the earliest period don't wait, as the records can't say how old they are. If some may be new, **your records must begin at least a whole wait before the *earlier* of the two periods that you compare.** To report on period 25 against period 13, a year before, with a wait of 12, begin them in period 1 or earlier, and not in 13. Say that A always has 100, and B opens in 13 with 10 and then has 100. Records from period 1 give growth of 0%. Records from period 13 give 81.8%, as B then looks as old as A.

**One stray early record, such as 1026 typed for 2026, makes newcomers of everyone else.**

A member that goes away and comes back is a departure and then an arrival, and doesn't wait again. To have it sit out then, give a returning count.

**One small record can let a part-month count.** The wait and the counts go by a shop's records, which can't say when it really traded. In each of these, A has 100 in all four periods and the index should stay at 100, as it does with the cure:

| The record | B's amounts | With | The index ends at | The cure |
|-|-|-|-|-|
| A deposit before B opens | –, 1, 40, 100 | a wait of 1 | 142.9 | Set B aside from 2 to 3 |
| Zeros that a spreadsheet filled in | 0, 0, 40, 100 | a wait of 12 | 200 | Leave the zeros out |
| A refund after B closes | 100, 40, −5, – | a leaving count of 1 | 70 | Set B aside from 2, with no end |

## Refits, closings and reopenings
A shop that shuts or reopens in the middle of a month records a part-month, which would read as real change. Keep the record, so that the totals stay true, and have the shop sit that period out. Here Harbour is refitted in period 2:

```stet
import local/like_for_like { Panel, Record, Span }

fn main() {
  records: List<Record<Text, Int>> = [
    Record { member: "High Street", period: 1, amount: 100 },
    Record { member: "High Street", period: 2, amount: 110 },
    Record { member: "Harbour", period: 1, amount: 200 },
    Record { member: "Harbour", period: 2, amount: 80 },
  ]

  var panel = Panel.new(records, wait: 1, returning: 1, leaving: 1)
  panel.set_aside([Span { member: "Harbour", first: 2, last: 2 }])

  split = panel.compare(1, 2)
  Console.print("total {split.change()}")  // -110
  Console.print("continuing {split.continuing.change()}")  // 10
  Console.print("set aside {panel.explain(1, 2).set_aside.change()}")  // -120
  if panel.reason("Harbour", 1, 2) is some(reason) { Console.print("{reason}") }  // set aside
}
```

An exclusion has one reason, which is the first of these that applies in either period:

| Reason | A member sits out |
|-|-|
| `:set_aside` | each period of a span, from `first` to `last`, both included. With `last: none`, the span has no end |
| `:newcomer` | its wait |
| `:returning` | `returning` periods, counting from each return. It returns when it has a record, had none in the period before, and had one earlier |
| `:leaving` | `leaving` periods, ending with each record that has none in the next period, whether or not it comes back. Nobody leaves in the latest period of all |

Both counts are 0 unless you give them. Spans and counts apply to the members of the earliest period too, and a period with no records is an absence for everyone. The wait runs on while a member sits out. Sitting out never changes a total, an arrival or a departure, and doesn't matter in a period between the two that are compared.

**With a leaving count, adding a later period can reveal a leaving, and so revise earlier figures.** A shop's last month counts until there's a next month that it's missing from.

**A refund after a shop closes, a deposit before it opens or reopens, or a filled-in zero is a record like any other.** It uses up the count or the wait, so the part-month beside it reads as real change, and stays in the index for good. Set the shop aside over both, or leave the zeros out, as in the table under [The wait](#the-wait).

`explain` gives the parts `set_aside`, `newcomer`, `returning` and `leaving`, which `part(reason)` also finds. Each has `members`, `before`, `after` and `change()`, and its members keep their order among the exclusions.

Spans can come in any order, and may overlap or reach beyond the records. A second call of `set_aside` adds to the first. It fails with the position of the first span that ends before it starts (`:ends_before_start`), or else whose member has no record at all (`:unknown_member`), and then sets none of that call's spans aside.

## The index
The index starts at 100, and each link multiplies it by the continuing members' `after / before`. It's worked out exactly, and each level is then rounded once to an F64. If a level is too large for one, `index()` fails with `IndexOverflow`. One that's too small reads 0, but is kept exactly and can rise again.

Where there's no link, the point has a reason and no level. That period becomes the new `base`, and later levels take it as 100. **Compare two levels only if their points have the same `base`.**

| Reason, of which the first that applies is given | When |
|-|-|
| `:no_comparable_members` | There are no continuing members, as on both sides of a period with no records |
| `:negative_total` | Their total is negative on either side |
| `:growth_from_zero` | Their total starts from zero, as after a dry month |
| `:index_at_zero` | The last link took the index to zero, from which no ratio could lift it |

A million records take about a second, or two to three with ten thousand spans and both counts, however long those are. An index whose members change in every period takes time that grows with the square of its length, which comes to about 3 seconds for 50,000 periods, and 30 for 250,000. Each span changes the members twice, so ten thousand of them in an index of 500,000 periods take about 4 to 25 seconds, and longest with the largest amounts.

## Choosing the period that reads 100
To quote the index against an agreed period, such as "January 2024 = 100", pass that period to `rebased_index`:

```stet
import local/like_for_like { Panel, Record }

fn main() {
  records: List<Record<Text, Int>> = [
    Record { member: "High Street", period: 2023, amount: 200 },
    Record { member: "High Street", period: 2024, amount: 250 },
    Record { member: "High Street", period: 2025, amount: 300 },
  ]

  // This prints 80.0 for 2023, 100.0 for 2024 and 120.0 for 2025, each with "(2024 = 100)".
  for point in Panel.new(records, wait: 0).rebased_index(2024) {
    match point.reading {
      :level(level) => Console.print("{point.period}: {level.to_fixed(1)} ({point.base} = 100)")
      :broken(reason, _) => Console.print("{point.period}: break, as {reason}")
    }
  }
}
```

It gives a `RebasedPoint` for each of `periods()`, and the first has a level like any other. The chosen period reads exactly 100. The others read 100 times their exact level in `index()`, over that of the chosen period, rounded once. The panel doesn't change, so you can ask about one period after another.

**No level reaches across a break.** The index breaks just where `index()` does, and only the chosen period's run, from one break up to the next, takes it as its `base`. The other periods keep the base and the level that `index()` gives them, so compare two levels only if they have the same `base`. If that run begins with a break, that break also has a level, which goes with the levels after it. Other breaks have none. Here one shop gives way to another in period 3, and period 4 is chosen:

| Period | Amounts | `base` | `reading` |
|-|-|-|-|
| 1 | Harbour 10 | 1 | `:level(100)` |
| 2 | Harbour 20 | 1 | `:level(200)` |
| 3 | Outlet 40 | 4 | `:broken(:no_comparable_members, some(80))` |
| 4 | Outlet 50 | 4 | `:level(100)` |

It fails with a `BaseProblem` if the chosen period has no records (`:no_records`), or if nothing can be measured against it (`:index_at_zero`). That's when the index stands at zero in it, or when it's linked to no other period and its total is zero or less, like a second month with no rain. A break never stands at zero, as the index starts again there, so one can be chosen if it has a positive total or the next period is linked to it. Otherwise it fails with `IndexOverflow` if a level is too large against its base in this answer, whether or not `index()` would. One that's too small reads 0.

A call takes about as long as `index()`. The exception is a very long index in which many periods come before many changes of members, and the chosen period comes after them. Its levels stay exact, so each has to carry every change between it and the chosen period. The changes needn't come just before that period. With 20,000 changes at the very end of 500,000 periods, choosing the last takes about 12 seconds, where `index()` takes under one. With 10,000 that start at period 70,000 of 100,000, it takes two to three times as long as `index()`.

## Releasing your program
A program that has nothing else to prove can be released with any type of member or period, as this package gives its release nothing to prove either.

**Once your release has something to prove, even a claim about something else, it also proves some of this package's claims again, for your types.** That takes a minute or two the first time. [slow/release_with_claim.sh](slow/release_with_claim.sh) tests it with Ints, months and dates, with quarters, weeks and trading days of a caller's own, and with members that are text, numbers, tuples or records. It can't be promised for every type, since the proof looks inside your `number` and `next`, and its search has a limit. A claim that your code never panics also needs those two not to, and `year * 52` can overflow if the year is any Int.

If a release fails at a claim in deps/local.like_for_like, give the package Ints in place of your own types: each period's `number()`, and an id for each member. The figures are the same, but nothing then checks your numbering.

## What's proved, and what's tested
These rules are proved, for any records and any type of member or period.

Records:
- A panel has each of your records and nothing else, and a period's total is the sum of its records.
- Records are refused just when they're `:duplicate`, `:too_large` or `:misnumbered`. For a duplicate or a total that's too large, the failure names the first record that has the fault. Only if there's neither is it `:misnumbered`, and then it names the first record of a period that breaks the rules. If an accepted period has a `next`, even the latest, that's numbered one more. Ints, dates and months are never `:misnumbered`.
- `periods()` has each recorded period in order, the first period of each gap between them, and no other.

Comparisons:
- The four parts of a change add up exactly to the difference between the two totals.
- A member of either period is listed once, in exactly one part, and that part counts its amounts on both sides. So it's comparable on both sides or on neither.
- A member is comparable just when it's in both periods, and sits out neither. So what it records in a period that it sits out is no part of a growth figure or the index, and is still in that period's total.
- `growth_percent()` is the continuing members' change over their starting total, times 100, and is none just when that total isn't positive. Rounding never changes its sign, or turns a change into 0.

Sitting out:
- A member's wait is over just when it has a record at least `wait` periods earlier, or was in the earliest period of all.
- A member is set aside, returning or leaving just when the table of reasons says.
- Spans are refused just when one ends before it starts, or names a member that has no record. The failure names the first such span and its fault, and leaves the panel as it was. Spans that are accepted change nothing but who is set aside.
- Every exclusion has a reason, and no other member does. It's the first that applies in either period. `explain` lists each exclusion once, under that reason, and counts its amounts there on both sides. The four reasons add up exactly to the exclusions, on both sides.

The index:
- Only comparable members move the index. Each level is 100, multiplied by their `after / before` for each link since the base. It's worked out exactly, and then rounded.
- The index breaks just when the table of breaks says, and gives the first reason that applies. Each break makes its period the new base, and no link jumps a period that has no records.
- `index()` fails only if a level can't be rounded to an F64.

A chosen base:
- The chosen period reads exactly 100. Any period that's linked to it reads 100 times its own exact level, divided by the chosen period's, and then rounded. So before rounding, the growth over a link is the same whichever period you choose.
- A rebased index has the same periods and breaks as `index()`. Periods on opposite sides of a break never share a base, and those that a break cuts off from the chosen period keep the base that `index()` gives them.
- A chosen period that's accepted is linked to another period, or has a positive total.
- A chosen period is refused as `:no_records` just when it has none. Any other is refused as `:index_at_zero` just when the index stands at zero in it, or it's linked to no other period and its total is zero or less. Apart from those refusals, `rebased_index` fails only if a level can't be rounded to an F64, even one beyond a break.

It's also proved that nothing overflows or panics in `Panel.new`, `set_aside`, `total`, `compare`, `changes`, `reason`, `explain`, `index` or `rebased_index`, or in the `change()` and `growth_percent()` of the comparisons and parts that they give you.

Where the proofs stop:
- **Rounding a level** is left to `divide_to_float` in Stet's `big`. It's proved that this is given the exact level, and that you get its answer. That it picks the nearest F64, and fails just when the level is too large, is only tested.
- **The rules go by your periods' numbers, and not by the calendar.** If the numbers skip or repeat, a wait or a count can be miscounted, or a span can cover the wrong periods, with no warning. Months written as Ints, such as 202612, are never refused. Your own type of period is only checked from each recorded period to the one after it, so a slip anywhere else gets through. Quarters numbered `year * 10 + quarter` are accepted if no fourth quarter has a record, and end a wait early.
- **Your own `number` and `next`** are assumed to return, without panicking or looping forever.
- **A `Comparison` or a `Part` that you build or edit yourself** has no limit on its totals. Its `change()` is checked at run time, and panics if it overflows.
- Running out of memory isn't covered, and nor is running out of stack in `big`'s recursive arithmetic.

These are only tested, by examples or against a slow model: the order of the members of a part or a reason, how close `growth_percent()` comes to the exact figure, and the words of each message.
