// The misleading figures that README.md warns of, and the cure for each.

import like_for_like { Panel, Reading, Reason, Record, Span }
import time
import ./helpers { Grid, nobody, panel_of, readings, records_over }

// B trades for four periods in every five, and has the same season each time.
const seasonal: Grid = [
  List.filled<Int?>(11, 100),
  [none, 10, 25, 100, 60, none, 10, 25, 100, 60, none],
]

test "a seasonal member makes the index drift, even with both counts, unless it's set aside" {
  panel = panel_of(seasonal)
  expect panel.compare(4, 9).growth_percent() == 0.0
  expect readings(panel)[10] is :linked(level) and level.to_fixed(1) == "211.6"
  expect readings(panel_of(seasonal, wait: 1, returning: 1, leaving: 1))[10] == :linked(256.0)
  expect readings(panel_of(seasonal, [("B", 1, none)]))
    == [Reading.start] + List.filled(10, Reading.linked(100.0))
}

fn from_2025(rows: Grid) -> List<Record<Text, Int>> { records_over(rows, column => 2025 + column) }

test "with a leaving count, one stray late record makes everyone leave" {
  records = from_2025([[100, 110], [100, 50]])
  expect Panel.new(records, wait: 0, leaving: 1).compare(2025, 2026).growth_percent() == -20.0

  stray = Record<Text, Int> { member: "A", period: 2062, amount: 5 }
  panel = Panel.new(records + [stray], wait: 0, leaving: 1)
  expect panel.explain(2025, 2026).leaving.members == ["A", "B"]
  expect panel.compare(2025, 2026).growth_percent() is none
  expect panel.periods().last() == 2062
}

test "with a wait, one stray early record makes newcomers of everyone else" {
  records = from_2025([[100, 110]])
  expect Panel.new(records, wait: 1).compare(2025, 2026).growth_percent() == 10.0

  stray = Record<Text, Int> { member: "C", period: 1026, amount: 5 }
  panel = Panel.new(records + [stray], wait: 1)
  expect panel.reason("A", 2025, 2026) == :newcomer
  expect panel.compare(2025, 2026).growth_percent() is none
  expect panel.periods().first() == 1026
}

test "a span with a mistyped year is accepted, and does nothing" {
  (year, growth, reason) = each((2026, "10.0", some(Reason.set_aside)), (2062, "-36.7", none))
  var panel = Panel.new(from_2025([[100, 110], [200, 80]]), wait: 0)
  panel.set_aside([Span { member: "B", first: year, last: year }])
  expect panel.compare(2025, 2026).growth_percent()?.to_fixed(1) == growth
  expect panel.reason("B", 2025, 2026) == reason
}

// B opens in the second of four months, so with a wait of 12 it shouldn't count in any of them.
const opening: Grid = [[100, 100, 100, 100], [none, 10, 20, 80]]

test "months written as dates make the wait count days, and leave the index with no link" {
  days = [1, 2, 3, 4].map(month => time.Date { year: 2026, month, day: 1 })
  by_day = Panel.new(records_over(opening, column => days[column]), wait: 12)
  expect by_day.compare(days[2], days[3]).growth_percent() == 50.0
  expect readings(by_day) == [Reading.start] + List.filled(6, nobody)

  months = [1, 2, 3, 4].map(month => time.YearMonth { year: 2026, month })
  by_month = Panel.new(records_over(opening, column => months[column]), wait: 12)
  expect by_month.compare(months[2], months[3]).growth_percent() == 0.0
}

test "months written as Ints are accepted, but end the wait early and break at the new year" {
  months = [202611, 202612, 202701, 202702]
  panel = Panel.new(records_over(opening, column => months[column]), wait: 12)
  expect panel.compare(202701, 202702).growth_percent() == 50.0
  expect panel.periods() == [202611, 202612, 202613, 202701, 202702]
  expect readings(panel) == [:start, :linked(100.0), nobody, nobody, :linked(150.0)]
}
