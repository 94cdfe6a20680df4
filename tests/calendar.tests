// Periods that are dates or months.

import like_for_like { Panel }
import time
import ./helpers { Grid, records_over }

test "a leap day counts in the wait, and in an index whose base is a date" {
  days = [(2, 27), (2, 28), (2, 29), (3, 1), (3, 2)].map(((month, day)) => time.Date {
    year: 2028,
    month,
    day,
  })

  rows: Grid = [[100, 100, 100, 100, 100], [none, 10, 20, 50, 80]]
  panel = Panel.new(records_over(rows, column => days[column]), wait: 2)
  expect panel.reason("B", days[2], days[3]) == :newcomer
  expect panel.compare(days[3], days[4]).growth_percent() == 20.0

  points = panel.rebased_index(days[4])
  expect points.map(point => (point.period, point.base)) == days.map(day => (day, days[4]))
  expect points[..4].all(point => point.reading is :level(level) and level.to_fixed(1) == "83.3")
  expect points[4].reading == :level(100.0)
}
