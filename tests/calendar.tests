// Periods that are dates or months, and the wrong ways to write a month that README.md warns of.

import like_for_like { Panel, Reading, Record, Span }
import time
import ./helpers { Grid, nobody, readings, records_over }

test "a month is compared with the same month a year later" {
  may_2025 = time.YearMonth { year: 2025, month: 5 }
  may_2026 = time.YearMonth { year: 2026, month: 5 }
  panel = Panel.new(
    [
      Record { member: 7, period: may_2025, amount: 200 },
      Record { member: 7, period: may_2026, amount: 210 },
      Record { member: 8, period: may_2026, amount: 90 },
    ],
    wait: 12,
  )

  split = panel.compare(may_2025, may_2026)
  expect split.continuing.change() == 10 and split.arrivals.members == [8]
}

test "a missing month breaks the index, but the turn of the year doesn't" {
  months = [(2026, 12), (2027, 1), (2027, 3)].map(((year, month)) => time.YearMonth { year, month })
  points = Panel.new(months.map(period => Record { member: 1, period, amount: 5 }), wait: 0).index()
  expect points.map(point => "{point.period}") == ["2026-12", "2027-01", "2027-02", "2027-03"]
  expect points.map(point => point.reading) == [:start, :linked(100.0), nobody, nobody]
}

test "a span of months runs over the turn of the year" {
  months = [(2026, 11), (2026, 12), (2027, 1), (2027, 2)].map(((year, month)) => time.YearMonth {
    year,
    month,
  })

  var panel = Panel.new(months.map(period => Record { member: 1, period, amount: 5 }), wait: 0)
  panel.set_aside([Span { member: 1, first: months[1], last: months[2] }])
  expect months.map(month => panel.standing(1, months[0], month) == :continuing)
    == [true, false, false, true]
}

test "a month can be chosen" {
  months = [(2023, 12), (2024, 1)].map(((year, month)) => time.YearMonth { year, month })
  records = months.map(period => Record { member: 1, period, amount: Int(period.month) })
  points = Panel.new(records, wait: 0).rebased_index(months[1])
  expect points.map(point => "{point.period} {point.base}")
    == ["2023-12 2024-01", "2024-01 2024-01"]
  expect points.map(point => point.reading) == [:level(1200.0), :level(100.0)]
}

test "a leap day counts in the wait, and in an index whose base is a date" {
  days = [(2, 27), (2, 28), (2, 29), (3, 1), (3, 2)].map(((month, day)) => time.Date {
    year: 2028,
    month,
    day,
  })

  rows: Grid = [[100, 100, 100, 100, 100], [none, 10, 20, 50, 80]]
  panel = Panel.new(records_over(rows, column => days[column]), wait: 2)
  expect panel.reason("B", days[2], days[3]) == :newcomer
  expect panel.compare(days[3], days[4]).growth_percent() == 20.0

  points = panel.rebased_index(days[4])
  expect points.map(point => (point.period, point.base)) == days.map(day => (day, days[4]))
  expect points[..4].all(point => point.reading is :level(level) and level.to_fixed(1) == "83.3")
  expect points[4].reading == :level(100.0)
}

// B opens in the second of four months, so with a wait of 12 it shouldn't count in any of them.
const opening: Grid = [[100, 100, 100, 100], [none, 10, 20, 80]]

test "months written as dates make the wait count days, and leave the index with no link" {
  days = [1, 2, 3, 4].map(month => time.Date { year: 2026, month, day: 1 })
  by_day = Panel.new(records_over(opening, column => days[column]), wait: 12)
  expect by_day.compare(days[2], days[3]).growth_percent() == 50.0
  expect readings(by_day) == [Reading.start] + List.filled(6, nobody)

  months = [1, 2, 3, 4].map(month => time.YearMonth { year: 2026, month })
  by_month = Panel.new(records_over(opening, column => months[column]), wait: 12)
  expect by_month.compare(months[2], months[3]).growth_percent() == 0.0
}

test "months written as Ints are accepted, but end the wait early and break at the new year" {
  months = [202611, 202612, 202701, 202702]
  panel = Panel.new(records_over(opening, column => months[column]), wait: 12)
  expect panel.compare(202701, 202702).growth_percent() == 50.0
  expect panel.periods() == [202611, 202612, 202613, 202701, 202702]
  expect readings(panel) == [:start, :linked(100.0), nobody, nobody, :linked(150.0)]
}
