// The index against a period that the caller chooses.

import like_for_like { BaseProblem, IndexOverflow, Panel, RebasedReading }
import ./helpers { Grid, panel_of, relay }

// The levels of an index that has no break. Each has to give the chosen period as its base.
fn levels(panel: Panel<Text, Int>, base: Int) -> List<F64> {
  points = panel.rebased_index(base)
  expect points.map(point => point.period) == panel.periods()
  expect points.all(point => point.base == base)
  points.map(point => if point.reading is :level(level) { level } else { panic("it has a break") })
}

fn bases_and_readings(panel: Panel<Text, Int>, base: Int) -> List<(Int, RebasedReading)> {
  panel.rebased_index(base).map(point => (point.base, point.reading))
}

const huge = 1_000_000_000_000_000_000

test "earlier and later periods are measured against the chosen one" {
  panel = panel_of([[200, 250, 300, 225]])
  expect levels(panel, 2) == [80.0, 100.0, 120.0, 90.0]
  expect levels(panel, 1) == [100.0, 125.0, 150.0, 112.5]
}

test "no answer affects another" {
  panel = panel_of([[100, 125, 150, 150], [none, 75, 100, 50], [900]])
  expect levels(panel, 3) == [64.0, 80.0, 100.0, 80.0]
  expect levels(panel, 4) == [80.0, 100.0, 125.0, 100.0]
  expect panel.index().map(point => (point.base, point.reading))
    == [(1, :start), (1, :linked(125.0)), (1, :linked(156.25)), (1, :linked(125.0))]
}

test "a member can be set aside in the chosen period" {
  panel = panel_of([[100, 125, 200, 200], [200, 80, 200, 300]], [("B", 2, 2)])
  expect levels(panel, 2) == [80.0, 100.0, 160.0, 200.0]
}

test "a level is rounded only once" {
  expect levels(panel_of([[7, 3, 9]]), 2) == [700.0 / 3.0, 100.0, 300.0]
}

test "a period that has no records is refused, even if it's listed as a gap" {
  expect panel_of([[100, 110]]).rebased_index(each(0, 3)) fails :no_records
  expect panel_of([]).rebased_index(1) fails :no_records
  expect panel_of([[100, none, none, 110]]).rebased_index(each(2, 3)) fails :no_records
  expect levels(panel_of([[7]]), 1) == [100.0]
}

test "a period in which the index stands at zero is refused" {
  panel = panel_of([[100, 50, 0]])
  expect levels(panel, 2) == [200.0, 100.0, 0.0]
  expect panel.rebased_index(3) fails :index_at_zero
}

test "a period that's linked to no other is refused if its total is zero or less" {
  expect bases_and_readings(panel_of([[100, 50, 0, 0, 30]]), each(3, 4)) fails :index_at_zero
  expect bases_and_readings(panel_of([[100, -50, 70]]), 2) fails :index_at_zero
  expect bases_and_readings(panel_of([[0, 5]]), 1) fails :index_at_zero
  expect bases_and_readings(panel_of([[each(0, -1)]]), 1) fails :index_at_zero
}

test "the index with no period chosen still starts in a period whose total is zero" {
  expect panel_of([[0, 5]]).index().map(point => (point.base, point.reading))
    == [(1, :start), (2, :broken(:growth_from_zero))]
}

test "a period that's linked to no other reads 100 if its total is positive" {
  expect bases_and_readings(panel_of([[100, 50, 0, 0, 30]]), 5)[4]
    == (5, :broken(:growth_from_zero, 100.0))

  // It's the total of all its members that counts, and not just of the comparable ones.
  expect bases_and_readings(panel_of([[100, -50, 70], [none, 51]]), 2)[1]
    == (2, :broken(:negative_total, 100.0))
}

test "a period that's linked on either side can be chosen, whatever its total" {
  expect levels(panel_of([[100, 125], [none, -500]]), 2) == [80.0, 100.0]
  expect bases_and_readings(panel_of([[100], [none, 40, 50], [none, -90]]), 2)
    == [(1, :level(100.0)), (2, :broken(:no_comparable_members, 100.0)), (2, :level(125.0))]
}

expect BaseProblem.all.map(problem => "{problem}") == [
  "the chosen period has no records",
  "nothing can be measured against a chosen period at or below zero",
]

test "a level is too large or not by what it reads against the chosen period" {
  panel = panel_of(relay(List.filled(18, (1, huge))))
  found = levels(panel, 10)
  expect found[0] == 1e-160 and found[9] == 100.0 and found[18] == 1e164
  expect panel.rebased_index(1) fails IndexOverflow {}
  expect panel.index() fails IndexOverflow {}
}

test "an earlier level can be too large, or so small that it reads 0" {
  expect panel_of(relay(List.filled(18, (huge, 1)))).rebased_index(19) fails IndexOverflow {}
  expect levels(panel_of(relay(List.filled(19, (1, huge)))), 20)[0] == 0.0
}

test "a period whose level only rounds to 0 isn't at zero" {
  panel = panel_of(relay(List.filled(19, (huge, 1))))
  expect panel.index()[19].reading == :linked(0.0)

  // Against so small a level, the first period is too large.
  expect panel.rebased_index(20) fails IndexOverflow {}
}

test "a fault of the chosen period comes before an overflow" {
  panel = panel_of(relay(List.filled(18, (1, huge)) + [(1, 0)]))
  expect panel.rebased_index(20) fails :index_at_zero
  expect panel.rebased_index(21) fails :no_records
  expect bases_and_readings(
    panel_of(relay(List.filled(18, (1, huge)) + [(1, -1)])),
    20,
  ) fails :index_at_zero
}

test "no level reaches across a break, on either side of the chosen period" {
  rows: Grid = [[10, 20], [none, none, 40, 50, 75], [none, none, none, none, none, 8, 6]]
  expect bases_and_readings(panel_of(rows), 4) == [
    (1, :level(100.0)),
    (1, :level(200.0)),
    (4, :broken(:no_comparable_members, 80.0)),
    (4, :level(100.0)),
    (4, :level(150.0)),
    (6, :broken(:no_comparable_members, none)),
    (6, :level(75.0)),
  ]
}

test "a break that's chosen reads 100, and is still a break" {
  expect bases_and_readings(panel_of([[10, none, 20, 30]]), 3) == [
    (1, :level(100.0)),
    (2, :broken(:no_comparable_members, none)),
    (3, :broken(:no_comparable_members, 100.0)),
    (3, :level(150.0)),
  ]
}

test "the other kinds of break stop a level too" {
  expect bases_and_readings(panel_of([[4, 5, -5]]), 2)
    == [(2, :level(80.0)), (2, :level(100.0)), (3, :broken(:negative_total, none))]
  expect bases_and_readings(panel_of([[8, 0, 4, 5]]), 4) == [
    (1, :level(100.0)),
    (1, :level(0.0)),
    (4, :broken(:growth_from_zero, 80.0)),
    (4, :level(100.0)),
  ]
}

test "a fall to zero that's a break doesn't leave the index at zero" {
  rows = relay([(8, 0), (5, 0), (4, 5)])
  expect bases_and_readings(panel_of(rows), 2) fails :index_at_zero
  expect bases_and_readings(panel_of(rows), 3)[2..]
    == [(3, :broken(:index_at_zero, 100.0)), (3, :level(125.0))]
  expect bases_and_readings(panel_of(rows), 4)[2..]
    == [(4, :broken(:index_at_zero, 80.0)), (4, :level(100.0))]
}

test "a level beyond a break is too large or not against its own base" {
  rows = relay(List.filled(18, (1, huge)) + [(-1, 1)])
  expect bases_and_readings(panel_of(rows), 20) fails IndexOverflow {}
  expect bases_and_readings(panel_of(rows), 10)[19] == (20, :broken(:negative_total, none))
}
