// How long a newcomer waits, and the records that README.md warns can mislead the wait.

import like_for_like { Panel, Record }
import ./helpers { Grid, flat, from_2025, panel_of, readings, records_of, records_over, steady }

test "a newcomer sits out exactly its wait" {
  panel = panel_of([[1], [none, 1, 1, 1, 1]], wait: 2)
  expect panel.standing("B", 0, 1) is none
  expect panel.standing("B", 1, 2) == :arrival
  expect panel.standing("B", 2, 3) == :excluded
  expect panel.standing("B", 3, 4) == :excluded
  expect panel.standing("B", 4, 5) == :continuing
}

test "with no wait, a newcomer counts as soon as it's on both sides" {
  expect panel_of([[1], [none, 1, 1]]).standing("B", 2, 3) == :continuing
}

test "the members of the earliest period don't wait" {
  latest_first = records_over([[1, 1]], column => 8 - column)
  expect Panel.new(latest_first, wait: 12).standing("A", 7, 8) == :continuing
}

test "a member that comes back is an arrival, but doesn't wait again" {
  panel = panel_of([[1], [none, 1, none, 1, 1]], wait: 2)
  expect panel.standing("B", 2, 3) == :departure
  expect panel.standing("B", 3, 4) == :arrival
  expect panel.standing("B", 4, 5) == :continuing
}

test "the wait has to be over by the earlier period, whichever side that is" {
  panel = panel_of([[1], [none, 1, none, none, none, none, none, none, 1]], wait: 3)
  expect panel.standing("B", 2, 9) == :excluded and panel.standing("B", 9, 2) == :excluded
}

test "a newcomer that's still waiting is no part of the growth" {
  rows: Grid = [[1, 200, 210], [none, 50, 290]]
  expect panel_of(rows, wait: 1).compare(2, 3).growth_percent() == 5.0
  expect panel_of(rows, wait: 0).compare(2, 3).growth_percent() == 100.0
}

test "a newcomer only waits if the records begin a whole wait before the earlier period" {
  records = records_of([
    List.filled<Int?>(25, 100),
    List.filled<Int?>(12, none) + [some(10)] + List.filled<Int?>(12, 100),
  ])
  expect Panel.new(records, wait: 12).compare(13, 25).growth_percent() == 0.0

  too_late = Panel.new(records.filter(record => record.period >= 13), wait: 12)
  expect too_late.compare(13, 25).growth_percent()?.to_fixed(1) == "81.8"
}

test "with a wait, one stray early record makes newcomers of everyone else" {
  records = from_2025([[100, 110]])
  expect Panel.new(records, wait: 1).compare(2025, 2026).growth_percent() == 10.0

  stray = Record<Text, Int> { member: "C", period: 1026, amount: 5 }
  panel = Panel.new(records + [stray], wait: 1)
  expect panel.reason("A", 2025, 2026) == :newcomer
  expect panel.compare(2025, 2026).growth_percent() is none
  expect panel.periods().first() == 1026
}

test "a deposit before a shop opens lets its first part-month count, unless it's set aside" {
  rows: Grid = [steady, [none, 1, 40, 100]]
  expect readings(panel_of(rows, wait: 1))[3] is :linked(level) and level.to_fixed(1) == "142.9"
  expect readings(panel_of(rows, [("B", 2, 3)], wait: 1)) == flat
}

test "zeros before a shop opens spare it its wait, unless they're left out" {
  expect readings(panel_of([steady, [0, 0, 40, 100]], wait: 12))[3] == :linked(200.0)
  expect readings(panel_of([steady, [none, none, 40, 100]], wait: 12)) == flat
}
