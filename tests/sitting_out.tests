// Members that are set aside, returning or leaving.

import like_for_like { Panel, Part, Reason, Record, Span, SpanProblem }
import ./helpers { Grid, flat, from_2025, nobody, panel_of, readings, records_of, steady }

fn part(members: List<Text>, before: Int, after: Int) -> Part<Text> {
  Part { members, before, after }
}

test "a refit stays in the totals, and out of the growth and the index" {
  panel = panel_of([[100, 110, 121, 121], [200, 80, 200, 200]], [("B", 2, 2)])
  into = panel.compare(1, 2)
  expect into.before == 300 and into.after == 190 and into.growth_percent() == 10.0
  expect into.continuing == part(["A"], 100, 110) and into.exclusions == part(["B"], 200, 80)
  expect panel.explain(1, 2).set_aside == into.exclusions
  expect panel.compare(2, 3).exclusions == part(["B"], 80, 200)
  expect panel.explain(2, 3).set_aside == part(["B"], 80, 200)
  expect panel.reason("B", 1, 3) is none

  across = panel.compare(1, 3)
  expect across.continuing == part(["A", "B"], 300, 321) and across.growth_percent() == 7.0
  expect readings(panel) == [:start, :linked(110.0), :linked(121.0), :linked(121.0)]
}

test "the index breaks on both sides of a period that everyone sits out" {
  panel = panel_of([[100, 50, 100, 120]], [("A", 2, 2)])
  expect panel.compare(1, 2).growth_percent() is none
  expect readings(panel) == [:start, nobody, nobody, :linked(120.0)]
  expect panel.index()[3].base == 3
}

test "spans overlap and reach beyond the records, and the wait runs on through them" {
  panel = panel_of(
    [[100, 100, 100, 100, 100], [none, 50, 60, 80, 100]],
    [("B", 2, 3), ("B", -1_000_000_000_000, 2)],
    wait: 2,
  )

  expect panel.compare(1, 2).arrivals == part(["B"], 0, 50)
  expect panel.compare(3, 4).exclusions == part(["B"], 60, 80)
  expect panel.reason("B", 3, 4) == :set_aside
  expect panel.compare(4, 5).continuing == part(["A", "B"], 180, 200)
}

test "the first faulty span is named, after any fault in the records" {
  expect panel_of([[100, 100]], [("A", 1, 1), ("A", 2, 1), ("Z", 1, 1)]) fails :ends_before_start(1)
  expect panel_of([[100, 100]], [("A", 1, 1), ("Z", 1, 1)]) fails :unknown_member(1)
  expect panel_of([[100, 100]], [("Z", 1, none), ("A", 2, 1)]) fails :unknown_member(0)
  expect panel_of([[100, 100]], [("Z", 2, 1)]) fails :ends_before_start(0)
  expect panel_of([], [("A", 1, 1)]) fails :unknown_member(0)

  // Spans are given to a panel, so these records never get as far as having any.
  twice = records_of([[100, 100]]) + records_of([[none, 100]])
  expect Panel.new(twice, wait: 0) fails :duplicate(2)
}

expect "{SpanProblem.ends_before_start(1)}" == "spans[1] ends before it starts"
expect "{SpanProblem.unknown_member(0)}" == "spans[0] names a member that has no record"

test "later spans add to earlier ones, and a list that's refused changes nothing" {
  var panel = panel_of([[1, 1, 1, 1]], [("A", 1, 1)])
  panel.set_aside([Span { member: "A", first: 4, last: none }])
  refused: List<Span<Text, Int>> = [
    Span { member: "A", first: 2, last: 2 },
    Span { member: "Z", first: 2, last: 2 },
  ]

  expect panel.set_aside(refused) fails :unknown_member(1)
  expect readings(panel) == [:start, nobody, :linked(100.0), nobody]
}

test "an open span reaches the last period that there can be" {
  last = Int.max_value()
  records = [last - 2, last - 1, last].map(period => Record { member: 1, period, amount: 5 })
  var panel = Panel.new(records, wait: 0)
  panel.set_aside([Span { member: 1, first: last, last: none }])
  expect panel.index().map(point => point.reading) == [:start, :linked(100.0), nobody]
}

test "a shop's closing month is left out" {
  rows: Grid = [[100, 100, 100, 100], [100, 100, 50, none]]
  panel = panel_of(rows, leaving: 1)
  expect panel.compare(2, 3).exclusions == part(["B"], 100, 50)
  expect panel.reason("B", 2, 3) == :leaving and panel.reason("B", 3, 4) is none
  expect panel.compare(3, 4).departures == part(["B"], 50, 0)
  expect panel.compare(3, 4).continuing == part(["A"], 100, 100)
  expect readings(panel) == [:start, :linked(100.0), :linked(100.0), :linked(100.0)]
  expect readings(panel_of(rows)) == [:start, :linked(100.0), :linked(75.0), :linked(75.0)]
}

test "a member sits out the periods after its return, but not those after its first record" {
  panel = panel_of([[100, 100, 100, 100, 100, 100], [100, none, 40, 70, 100, 110]], returning: 2)
  expect panel.compare(2, 3).arrivals == part(["B"], 0, 40)
  expect panel.compare(3, 4).exclusions == part(["B"], 40, 70)
  expect panel.compare(4, 5).exclusions == part(["B"], 70, 100)
  expect panel.compare(4, 1).exclusions == part(["B"], 70, 100)
  expect [(3, 4), (4, 5), (4, 1)].all(((from, to)) => panel.reason("B", from, to) == :returning)
  expect panel.standing("B", 1, 5) == :continuing and panel.standing("B", 5, 6) == :continuing
  expect readings(panel)
    == [:start, :linked(100.0), :linked(100.0), :linked(100.0), :linked(100.0), :linked(105.0)]
}

test "a period with no records is an absence for everyone" {
  panel = panel_of([[100, 110, 55, none, 60, 100, 105]], returning: 1, leaving: 1)
  expect readings(panel) == [:start, :linked(110.0), nobody, nobody, nobody, nobody, :linked(105.0)]
  expect panel.index()[6].base == 6
  expect panel.compare(2, 6).continuing == part(["A"], 110, 100)
}

test "a later period can reveal a leaving, and so revise the index" {
  expect readings(panel_of([[100, 100], [100, 50]], leaving: 1))[1] == :linked(75.0)
  expect readings(panel_of([[100, 100, 100], [100, 50]], leaving: 1))[1] == :linked(100.0)
}

test "the largest counts don't overflow at either end of time" {
  (first, last) = (Int.min_value(), Int.max_value())
  records =
    [first, first + 1, last - 1, last].map(period => Record { member: 1, period, amount: 5 })
  returning = Panel.new(records, wait: 0, returning: 1 << 56)
  expect returning.standing(1, first, first + 1) == :continuing
  expect returning.standing(1, first, last) == :excluded

  leaving = Panel.new(records, wait: 0, leaving: 1 << 56)
  expect leaving.standing(1, last - 1, last) == :continuing
  expect leaving.standing(1, first, last) == :excluded
}

// Each of twenty shops takes 100 a month for five years, apart from three months of its own.
fn refitted(months: [Int?; 3]) -> List<Record<Int, Int>> {
  var records = List<Record<Int, Int>>()
  for member in 0..20 {
    for period in 0..60 {
      sales = months.get(period - 5 - 2 * member) else some(100)
      if sales is some(amount) { records.push(Record { member, period, amount }) }
    }
  }

  records
}

test "flat sales end at 100, whether shops shut or reopen in the middle of a month" {
  (shut, reopened) = (refitted([50, none, 100]), refitted([100, none, 50]))
  expect Panel.new(shut, wait: 0).index()[59].reading is :linked(low) and low < 60.0
  expect Panel.new(reopened, wait: 0).index()[59].reading is :linked(high) and high > 160.0
  expect Panel.new(shut, wait: 0, leaving: 1).index()[59].reading == :linked(100.0)
  expect Panel.new(reopened, wait: 0, returning: 1).index()[59].reading == :linked(100.0)
}

test "each exclusion has the first reason that applies, in either direction" {
  panel = panel_of(
    [
      [100, 100, 100, 110, 110],
      [10, 10, 10, 20, none],
      [none, none, 30, 50, none],
      [5, none, 7, 11, none],
      [40, 40, 40, 15, none],
    ],
    [("B", 4, none)],
    wait: 1,
    returning: 1,
    leaving: 1,
  )

  split = panel.compare(3, 4)
  expect split.before == 187 and split.after == 206 and split.growth_percent() == 10.0
  expect split.continuing.members == ["A"]
  expect split.exclusions == part(["B", "C", "D", "E"], 87, 96)

  why = panel.explain(3, 4)
  parts = [why.set_aside, why.newcomer, why.returning, why.leaving]
  expect parts
    == [part(["B"], 10, 20), part(["C"], 30, 50), part(["D"], 7, 11), part(["E"], 40, 15)]
  expect parts.map(excluded => excluded.change()) == [10, 20, 4, -25]

  (from, to) = each((3, 4), (4, 3))
  expect ["A", "B", "C", "D", "E", "Z"].map(member => panel.reason(member, from, to))
    == [none, :set_aside, :newcomer, :returning, :leaving, none]
}

expect Reason.all.map(reason => "{reason}") == ["set aside", "newcomer", "returning", "leaving"]

test "a refund after a shop has closed lets its last part-month count, unless it's set aside" {
  rows: Grid = [steady, [100, 40, -5]]
  expect readings(panel_of(rows, leaving: 1))
    == [:start, :linked(70.0), :linked(70.0), :linked(70.0)]
  expect readings(panel_of(rows, [("B", 2, none)], leaving: 1)) == flat
}

test "with a leaving count, one stray late record makes everyone leave" {
  records = from_2025([[100, 110], [100, 50]])
  expect Panel.new(records, wait: 0, leaving: 1).compare(2025, 2026).growth_percent() == -20.0

  stray = Record<Text, Int> { member: "A", period: 2062, amount: 5 }
  panel = Panel.new(records + [stray], wait: 0, leaving: 1)
  expect panel.explain(2025, 2026).leaving.members == ["A", "B"]
  expect panel.compare(2025, 2026).growth_percent() is none
  expect panel.periods().last() == 2062
}

test "a span with a mistyped year is accepted, and does nothing" {
  (year, growth, reason) = each((2026, "10.0", some(Reason.set_aside)), (2062, "-36.7", none))
  var panel = Panel.new(from_2025([[100, 110], [200, 80]]), wait: 0)
  panel.set_aside([Span { member: "B", first: year, last: year }])
  expect panel.compare(2025, 2026).growth_percent()?.to_fixed(1) == growth
  expect panel.reason("B", 2025, 2026) == reason
}
