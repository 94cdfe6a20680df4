# like_for_like
A chain's sales rise when it opens shops, and a region's rainfall total falls when a gauge breaks. This Stet package separates real change from changing membership. It compares only the members that are present in both periods, says where the rest of each change came from, and chains those comparisons into an index.

## Getting started
In your project, which `stet new DIR tool empty` can start, add the package with `stet add PATH_TO_THIS_FOLDER local/like_for_like`. Put this in src/main.stet, and run it with `stet run src/main.stet`:

```stet
import local/like_for_like { Panel, Record }

fn main() {
  records: List<Record<Text, Int>> = [
    Record { member: "High Street", period: 2025, amount: 1000 },
    Record { member: "Harbour", period: 2025, amount: 600 },
    Record { member: "High Street", period: 2026, amount: 1050 },
    Record { member: "Station", period: 2026, amount: 900 },
  ]

  // A new shop waits for one period before it counts.
  panel = Panel.new(records, wait: 1)
  split = panel.compare(2025, 2026)
  Console.print("total {split.change()}")
  Console.print("continuing {split.continuing.change()}")
  Console.print("arrivals {split.arrivals.change()}")
  Console.print("departures {split.departures.change()}")
  Console.print("exclusions {split.exclusions.change()}")

  for point in panel.index() {
    match point.reading {
      :start => Console.print("{point.period}: 100")
      :linked(level) => Console.print("{point.period}: {level.to_fixed(1)}")
      :broken(reason) => Console.print("{point.period}: break, as {reason}")
    }
  }
}
```

It prints:

```text
total 350
continuing 50
arrivals 900
departures -600
exclusions 0
2025: 100
2026: 105.0
```

Sales rose by 350, but only 50 of that is like for like, so the index rises by 5%. The rest came from Station opening and Harbour closing.

[demo/main.stet](demo/main.stet) is a fuller start, with a CSV file, months, money and a refit. Run it from this folder with `stet run demo/main.stet`.

## What's proved, and what's only tested
These rules are proved, for any records and any type of member or period:
- A panel has each of your records and nothing else, and a period's total is the sum of its records.
- The four parts of a change add up exactly to the difference between the two totals, and the four reasons add up exactly to the exclusions.
- A member of either period is listed once, in exactly one part, which counts its amounts on both sides. The same goes for an exclusion and its reason.
- A member is comparable just when it's in both periods and sits out neither. It sits out just when [the table of reasons](#sitting-out) says, and is given the first reason that applies.
- Only comparable members move the index or a growth figure. That figure follows [its formula](#calls), and rounding never changes its sign, or turns a change into 0.
- Before rounding, the index has the levels that are described [below](#the-index). It has just those breaks and bases, and no link jumps a period that has no records.
- A chosen base reads exactly 100, and no level reaches across a break. Before rounding, the other periods read as [described](#choosing-the-period-that-reads-100), and the growth over a link is the same whichever period you choose.
- Records, spans and a chosen base are refused just when this page says, and the failure names the right fault and position. Ints, dates and months are never `:misnumbered`. Accepted spans change nothing but who is set aside.
- `periods()` lists just the periods that [the table of calls](#calls) says.
- Nothing overflows or panics in `Panel.new`, `set_aside`, `total`, `compare`, `changes`, `reason`, `explain`, `index` or `rebased_index`, or in the `change()` and `growth_percent()` of what they give you.

These are only tested, by examples or against a slow model:
- A level is rounded to the nearest F64, and fails just when it's too large for one. It's proved that `divide_to_float` in Stet's `big` is given the exact level, that you get its answer, and that an `IndexOverflow` has no other cause.
- A growth figure is close to the exact one.
- The members of a part are in order, and each message has the right words.

The proofs go by your periods' numbers, and not by the calendar. They assume that your own `number` and `next` return, and that there's enough memory, and enough stack for `big`. They don't cover a `Comparison` or a `Part` that you build or edit yourself, whose `change()` panics if it overflows.

## What can mislead you
The package accepts all of these, and gives a misleading figure or none. In the examples, amounts are for periods 1, 2, 3 and so on, and a dash means no record.

**Records that begin too late let a newcomer count.** The members of the earliest period don't wait, so begin your records at least a whole wait before the *earlier* of the two periods that you compare. Say that A always has 100, and B opens in period 13 with 10 and then has 100. With a wait of 12, growth from 13 to 25 is 0% if the records begin in period 1, but 81.8% if they begin in 13.

**Chaining drifts with seasonal members, even with both counts.** Say that A always has 100, and B has –, 10, 25, 100, 60, –, 10, 25, 100, 60, –. Growth from 4 to 9 is 0%, but the index ends at 211.6, or at 256 with the wait and both counts at 1. Set a seasonal member aside with no end, which here keeps the index at 100, or use `compare` on the same period of each season.

**One small record can let a part-month count.** A deposit before a shop opens or reopens, a refund after it closes, or a filled-in zero uses up the wait or the count. The part-month beside it then reads as real change, and stays in the index for good. Here A has 100 in all four periods, and each cure keeps the index at 100:

| The record | B's amounts | With | The index ends at | The cure |
|-|-|-|-|-|
| A deposit | –, 1, 40, 100 | a wait of 1 | 142.9 | Set B aside from 2 to 3 |
| Filled-in zeros | 0, 0, 40, 100 | a wait of 12 | 200 | Leave the zeros out |
| A refund | 100, 40, −5, – | a leaving count of 1 | 70 | Set B aside from 2, with no end |

**With a leaving count, a later period can revise earlier figures.** A shop's last month counts until there's a next month that it's missing from, so treat the latest figures as provisional.

**One stray record can exclude everyone.** With a wait, an early one, such as 1026 typed for 2026, makes newcomers of everyone else. With a leaving count, a late one, such as 2062, makes everyone leave in what should be the latest period. Either can leave you with no growth figure. Check that `periods()` begins and ends where you expect, and correct the record.

**A span with a mistyped year does nothing.** Say that A has 100 and 110 in 2025 and 2026, and B has 200 and 80. Growth is 10% with B set aside for 2026, but −36.7% if you type 2062. After `set_aside`, check that `reason` gives `:set_aside` for a comparison that each span should affect.

**Months written as dates make the wait count days.** If you date each month by its first day, a wait of 12 is over by the next month, and the index has no links. Use `time.YearMonth`.

**Periods whose numbers skip or repeat can miscount a wait or a count, or misplace a span.** Months written as Ints end a wait early and break the index at the new year, since 202701 doesn't follow 202612. Use `time.YearMonth` for those too. Your own type of period is only checked from each recorded period to the one after it, so test its numbers over the turn of a year. For example, `year * 10 + quarter` gets through if no fourth quarter has a record, and `year * 52 + week` goes wrong in a year of 53 weeks.

## Records
Records can come in any order.
- A **member** is anything that can be a Map's key, such as a name or an id.
- A **period** is a `time.YearMonth`, a `time.Date`, or an Int that goes up by one, such as a year. For weeks, quarters or trading days, give your own type the trait [`Period`](period.stet).
- An **amount** is a whole number of your smallest unit, such as a Decimal's `.units`, and may be negative. An amount of 0 means that the member was present, so leave out the record of a broken gauge.

`Panel.new` fails with the position of the first record that repeats a member and a period (`:duplicate`), or takes a period's amounts to 2^62 or more, ignoring their signs (`:too_large`). Otherwise it fails with the first record of a period that breaks the trait's rules (`:misnumbered`). Each recorded period needs a `next` that's numbered one more, though the latest may have none, and no two of those periods may share a number.

## Calls
| Call | What it gives |
|-|-|
| `Panel.new(records, wait)` | The panel that the other calls are made on. It also takes the counts `returning` and `leaving` |
| `set_aside(spans)` | Nothing. It has members sit out those spans of periods |
| `total(period)`, `amount(member, period)` | What was recorded. A period with no records has no members, and a total of 0 |
| `periods()` | Each recorded period in order, and the first period of each gap between them |
| `compare(from, to)` | The comparison of any two periods, such as a month and the same month a year later |
| `changes()` | The comparison of each of `periods()` with the one before |
| `standing(member, from, to)` | Which part a member is in, or none if it's in neither period |
| `reason(member, from, to)` | Why a member is an exclusion, or none if it isn't one |
| `explain(from, to)` | The exclusions, split into a part for each reason |
| `index()` | A point for each of `periods()` |
| `rebased_index(base)` | The same, with a period of your choice reading 100 |

A comparison has the totals `before` and `after`, their `change()`, and four parts. Each part has its own `members`, `before`, `after` and `change()`.

| Part | Its members are |
|-|-|
| `continuing` | in both periods, and sit out neither. Only these are comparable |
| `arrivals` | only in `to` |
| `departures` | only in `from` |
| `exclusions` | in both periods, but sit out one or both |

A comparison's `growth_percent()` is the continuing members' change as a percentage of their starting total, or none unless that total is positive.

## Sitting out
A shop that opens, shuts or reopens in the middle of a month records a part-month, which would read as real change. Keep the record, so that the totals stay true, and have the shop sit that period out. Here Harbour is refitted in period 2:

```stet
import local/like_for_like { Panel, Record, Span }

fn main() {
  records: List<Record<Text, Int>> = [
    Record { member: "High Street", period: 1, amount: 100 },
    Record { member: "High Street", period: 2, amount: 110 },
    Record { member: "Harbour", period: 1, amount: 200 },
    Record { member: "Harbour", period: 2, amount: 80 },
  ]

  var panel = Panel.new(records, wait: 1, returning: 1, leaving: 1)
  panel.set_aside([Span { member: "Harbour", first: 2, last: 2 }])

  split = panel.compare(1, 2)
  Console.print("total {split.change()}")
  Console.print("continuing {split.continuing.change()}")
  Console.print("set aside {panel.explain(1, 2).set_aside.change()}")
  if panel.reason("Harbour", 1, 2) is some(reason) { Console.print("Harbour is {reason}") }
}
```

It prints:

```text
total -110
continuing 10
set aside -120
Harbour is set aside
```

An exclusion's reason is the first of these that applies in either period. `explain` has a part of each name, which `part(reason)` also finds, and its members keep their order among the exclusions.

| Reason | A member sits out |
|-|-|
| `:set_aside` | each period of a span, from `first` to `last`, both included. With `last: none`, the span has no end |
| `:newcomer` | `wait` periods, counting from its first record, unless that's in the earliest period of all |
| `:returning` | `returning` periods, counting from each return. It returns when it has a record, had none in the period before, and had one earlier |
| `:leaving` | `leaving` periods, ending with each record that has none in the next period, whether or not it comes back. Nobody leaves in the latest period of all |

A shop that opens in February is first comparable from February to March if the wait is 0, from March to April if it's 1, and from the next February to March if it's 12. The wait runs on while a member sits out or is away. A member that comes back is an arrival, and doesn't wait again.

Both counts are 0 unless you give them. Spans and counts apply to the members of the earliest period too, and a period with no records is an absence for everyone. Sitting out never changes a total, an arrival or a departure, and doesn't matter in a period between the two that are compared.

Spans can come in any order, and may overlap or reach beyond the records. A second call of `set_aside` adds to the first. A span is faulty if it ends before it starts (`:ends_before_start`), or else if its member has no record at all (`:unknown_member`). The call then fails with the position of the first such span, and leaves the panel as it was.

## The index
The index starts at 100, and each link multiplies it by the continuing members' `after / before`. It's worked out exactly, and each level is then rounded once to an F64. If a level is too large for one, `index()` fails with `IndexOverflow`. One that's too small reads 0, but is kept exactly and can rise again.

Where there's no link, the point has no level, but the first of the reasons below that applies. That period becomes the new `base`, and later levels take it as 100. **Compare two levels only if their points have the same `base`.**

| Reason | When |
|-|-|
| `:no_comparable_members` | There are no continuing members, as on both sides of a period with no records |
| `:negative_total` | Their total is negative on either side |
| `:growth_from_zero` | Their total starts from zero, as after a dry month |
| `:index_at_zero` | The last link took the index to zero, from which no ratio could lift it |

### Choosing the period that reads 100
To quote the index against an agreed period, such as "January 2024 = 100", pass that period to `rebased_index`. Here one shop gives way to another in 2023:

```stet
import local/like_for_like { Panel, Record }

fn main() {
  records: List<Record<Text, Int>> = [
    Record { member: "Harbour", period: 2021, amount: 10 },
    Record { member: "Harbour", period: 2022, amount: 20 },
    Record { member: "Outlet", period: 2023, amount: 40 },
    Record { member: "Outlet", period: 2024, amount: 50 },
    Record { member: "Outlet", period: 2025, amount: 60 },
  ]

  for point in Panel.new(records, wait: 0).rebased_index(2024) {
    reading = match point.reading {
      :level(level) => level.to_fixed(1)
      :broken(_, some(level)) => "break, then {level.to_fixed(1)}"
      :broken(reason, none) => "break, as {reason}"
    }

    Console.print("{point.period}: {reading} ({point.base} = 100)")
  }
}
```

It prints:

```text
2021: 100.0 (2021 = 100)
2022: 200.0 (2021 = 100)
2023: break, then 80.0 (2024 = 100)
2024: 100.0 (2024 = 100)
2025: 120.0 (2024 = 100)
```

The index breaks just where `index()` does, and no level reaches across a break. So only the chosen period's run, from one break up to the next, takes it as its `base`. Each period in that run reads 100 times its exact level over the chosen period's, rounded once. That includes a break that begins the run, and no other break has a level. The other periods keep the base and the level that `index()` gives them, with `:level(100.0)` in place of `:start`. The panel doesn't change, so you can ask about one period after another.

It fails with a `BaseProblem` if the chosen period has no records (`:no_records`), or if nothing can be measured against it (`:index_at_zero`). That's when the index stands at zero in it, or when it's linked to no other period and its total is zero or less, like a second month with no rain. The index starts again at a break, so it never stands at zero there. Otherwise the call fails with `IndexOverflow` if any level in this answer is too large, even beyond a break, and whether or not `index()` would.

## Speed
| Input | It takes about |
|-|-|
| A million records | 1 second |
| The same with both counts and ten thousand spans, however long | 2 to 3 seconds |
| An index of 50,000 periods, whose members change in each | 3 seconds |
| The same with 250,000 periods, as the time grows with the square | 30 seconds |
| An index of 500,000 periods with ten thousand spans, each of which changes the members twice | 4 to 25 seconds, and longest with the largest amounts |

`rebased_index` takes about as long as `index()`, unless many periods come before many changes of members, and the chosen period comes anywhere after those changes. Each early level then has to carry them all. With 20,000 changes at the end of 500,000 periods, choosing the last takes about 12 seconds, where `index()` takes under one. With 10,000 that start at period 70,000 of 100,000, it takes two to three times as long as `index()`.

## Releasing your program
A program that has nothing else to prove can be released with any type of member or period.

**Once your release has any claim to prove, it also proves some of this package's claims again, for your types.** That takes a minute or two the first time. A claim about `compare` is tested with Ints, months, dates, and a caller's own quarters, weeks and trading days, and with members that are text, numbers, tuples or records. It can't be promised for every type or claim, since the proof looks inside your `number` and `next`, and its search has a limit. A claim that your code never panics also needs those two not to, and `year * 52` can overflow if the year is any Int.

If a release fails at a claim in deps/local.like_for_like, give the package Ints in place of your own types: each period's `number()`, and an id for each member. The figures are the same, but nothing then checks your numbering.
