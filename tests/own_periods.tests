// Types of period that a caller might write, and the slips that they're likely to have.

import like_for_like { Panel, Period, Record, Span, max_volume }
import time

// One member has a record in each of these periods.
fn panel_over<P: Period>(periods: [P]) -> Panel<Int, P> {
  Panel.new(periods.map(period => Record<Int, P> { member: 1, period, amount: 10 }), wait: 0)
}

// Its numbers forget that some years, such as 2026, have 53 weeks.
data IsoWeek { year: Int, week: Int }

IsoWeek is Period {
  fn number(self) -> Int { @year * 52 + @week }

  fn next(self) -> IsoWeek? {
    (_, last) = (try time.Date.of(@year, 12, 28)).iso_week()
    if @week < last { return IsoWeek { year: @year, week: @week + 1 } }
    IsoWeek { year: @year + 1, week: 1 }
  }
}

fn weeks(pairs: [(Int, Int)]) -> List<IsoWeek> {
  pairs.map(((year, week)) => IsoWeek { year, week })
}

test "two periods that share a number are refused" {
  expect panel_over(weeks([(2027, 2), (2027, 1), (2026, 53), (2026, 52)])) fails :misnumbered(3)
  expect panel_over(weeks([(2026, 53), (2027, 1)])) fails :misnumbered(0)
}

test "periods are accepted, gaps and all, for as long as their numbers are right" {
  expect panel_over(weeks([(2026, 9), (2025, 52), (2026, 1)])).periods()
    == weeks([(2025, 52), (2026, 1), (2026, 2), (2026, 9)])
}

// A has 100 and 100 in this week of 2026 and the next, and B has 100 and 120.
fn two_weeks(first: Int) -> List<Record<Text, IsoWeek>> {
  [("A", first, 100), ("A", first + 1, 100), ("B", first, 100), ("B", first + 1, 120)].map(
    ((member, week, amount)) => Record<Text, IsoWeek> {
      member,
      period: IsoWeek { year: 2026, week },
      amount,
    }
  )
}

test "the latest period is refused if its next isn't numbered one more" {
  expect Panel.new(two_weeks(52), wait: 0) fails :misnumbered(1)
  expect panel_over(weeks([(2026, 53)])) fails :misnumbered(0)
}

test "a span in the next year doesn't move this year's growth" {
  var panel = Panel.new(two_weeks(51), wait: 0)
  ends = weeks([(2027, 1), (2027, 4)])
  panel.set_aside([Span { member: "B", first: ends[0], last: ends[1] }])
  expect panel.changes().map(split => split.growth_percent()) == [10.0]
}

test "any other fault is named before that of the latest period" {
  records = two_weeks(52)
  expect Panel.new(records + [records[0]], wait: 0) fails :duplicate(4)
  expect Panel.new(
    records + [Record { ..records[0], member: "C", amount: max_volume }],
    wait: 0,
  ) fails :too_large(4)
  expect panel_over(weeks([(2026, 53), (2020, 53)])) fails :misnumbered(1)
}

test "the latest period may have no next" {
  expect panel_over([Int.max_value()]).periods() == [Int.max_value()]
  expect panel_over([time.Date { year: 9999, month: 12, day: 31 }]).periods().size == 1
  expect panel_over([time.YearMonth { year: 9999, month: 12 }]).periods().size == 1
}

// Its numbers jump from 20264 to 20271, which would end a newcomer's wait six quarters early.
data Quarter { year: Int, quarter: Int }

Quarter is Period {
  fn number(self) -> Int { @year * 10 + @quarter }

  fn next(self) -> Quarter? {
    if @quarter < 4 { return Quarter { year: @year, quarter: @quarter + 1 } }
    Quarter { year: @year + 1, quarter: 1 }
  }
}

test "a period whose next isn't numbered one more is refused" {
  quarters = [(2026, 3), (2026, 4), (2027, 1)].map(((year, quarter)) => Quarter { year, quarter })
  expect panel_over(quarters) fails :misnumbered(1)
}

test "a slip that doesn't come straight after a recorded period gets through" {
  quarters = [(2026, 3), (2027, 1)].map(((year, quarter)) => Quarter { year, quarter })
  expect panel_over(quarters).periods().map(period => period.quarter) == [3, 4, 1]
}

// It comes from a calendar that was only filled in as far as the third term.
data Term { count: Int }

Term is Period {
  fn number(self) -> Int { @count }

  fn next(self) -> Term? {
    if @count < 3 { Term { count: @count + 1 } } else { none }
  }
}

test "a period that has no next is refused if there's a later one" {
  expect panel_over([2, 3, 9].map(count => Term { count })) fails :misnumbered(1)
  expect panel_over([2, 3].map(count => Term { count })).changes().size == 1
}

test "a duplicate is named before a misnumbered period, wherever it is" {
  expect panel_over([3, 9, 9].map(count => Term { count })) fails :duplicate(2)
}

// It skips weekends.
data TradingDay { week: u16, day: Weekday }
type Weekday = Int where 0 <= it < 5

TradingDay is Period {
  fn number(self) -> Int { Int(@week) * 5 + @day }

  fn next(self) -> TradingDay? {
    if @day < 4 { return TradingDay { week: @week, day: @day + 1 } }
    TradingDay { week: try @week.checked_add(1), day: 0 }
  }
}

test "a caller's own period decides what a gap is" {
  (friday, monday) = (TradingDay { week: 1, day: 4 }, TradingDay { week: 2, day: 0 })
  panel = Panel.new(
    [
      Record { member: 1, period: monday, amount: 8 },
      Record { member: 1, period: friday, amount: 5 },
    ],
    wait: 0,
  )

  expect panel.changes().map(split => split.continuing.change()) == [3]
}
