// The index's links, breaks and levels.

import like_for_like { Break, IndexOverflow, Point, Reading, max_volume }
import ./helpers { Grid, nobody, panel_of, readings, relay }

expect panel_of([]).index() == []
expect panel_of([[5]]).index() == [Point { period: 1, base: 1, reading: :start }]

test "opening and closing shops doesn't move the index" {
  expect readings(panel_of([[10, 10, 10, 10], [none, 70, 70, 70], [30, 30, none, none]]))
    == [:start, :linked(100.0), :linked(100.0), :linked(100.0)]
}

test "links multiply, and a newcomer joins them after its wait" {
  expect readings(panel_of([[100, 110, 121, 100], [none, 1, 79, 200]], wait: 1))
    == [:start, :linked(110.0), :linked(121.0), :linked(181.5)]
}

test "the index goes on after all of its first members have left" {
  expect readings(panel_of([[10, 20, none], [none, 4, 6]]))
    == [:start, :linked(200.0), :linked(300.0)]
}

test "with nobody comparable the index breaks, and starts again from a new base" {
  expect panel_of([[10, 20, none, none], [none, none, 40, 50]]).index() == [
    Point { period: 1, base: 1, reading: :start },
    Point { period: 2, base: 1, reading: :linked(200.0) },
    Point { period: 3, base: 3, reading: :broken(:no_comparable_members) },
    Point { period: 4, base: 3, reading: :linked(125.0) },
  ]
}

test "members that are still waiting make no link" {
  expect readings(panel_of([[10, 20, none], [none, 4, 6]], wait: 1))[2]
    == :broken(:no_comparable_members)
}

test "a period with no records breaks the index on both sides" {
  expect readings(panel_of([[10, none, 20, 30]])) == [:start, nobody, nobody, :linked(150.0)]
}

test "a dry month takes the index to zero, and it starts again with the rain" {
  expect readings(panel_of([[8, 0, 0, 4, 6]])) == [
    :start,
    :linked(0.0),
    :broken(:growth_from_zero),
    :broken(:growth_from_zero),
    :linked(150.0),
  ]
}

test "an index at zero doesn't swallow the growth of other members" {
  expect readings(panel_of([[8, 0, 0, 0], [none, 5, 10, 20]]))
    == [:start, :linked(0.0), :broken(:index_at_zero), :linked(200.0)]
}

test "a negative total makes no link, but one member's refunds can be part of one" {
  negative = Reading.broken(:negative_total)
  expect readings(panel_of([[5, -5, -10, 5]])) == [:start, negative, negative, negative]
  expect readings(panel_of([[12, 20], [-2, -5]])) == [:start, :linked(150.0)]
}

test "a break and an overflow each say what happened" {
  expect Break.all.map(reason => "{reason.name}: {reason}") == [
    "no_comparable_members: no members are comparable",
    "negative_total: a comparable total is negative",
    "growth_from_zero: the comparable members start from zero",
    "index_at_zero: the index had fallen to zero",
  ]
  overflow = IndexOverflow {}
  expect "{overflow}" == "the index has grown too large for a floating-point number"
}

test "rounding doesn't build up over a long chain" {
  // A visitor joins each link, so that no link starts from the total that the last one ended with.
  resident = List.filled_by(301, column => some(7 + column % 3))
  visitors = relay(List.filled_by(300, at => (3 * (7 + at % 3), 3 * (7 + (at + 1) % 3))))
  expect readings(panel_of([resident] + visitors))[300] == :linked(100.0)
}

// The reading that these links end with.
fn level_after(links: [(Int, Int)]) -> Reading { readings(panel_of(relay(links)))[links.size] }

// These multiply and divide the index by about 10^18.7.
const rise = (1, max_volume - 1)
const fall = (max_volume - 1, 1)

test "an index too large for a float is a failure" {
  expect level_after(List.filled(16, rise)) is :linked(level) and 4.1e300 < level < 4.2e300
  expect level_after(List.filled(17, rise)) fails IndexOverflow {}
}

test "an index too small for a float reads 0, but isn't at zero and can recover" {
  levels = readings(panel_of(relay(List.filled(18, fall) + [(1, 1)] + List.filled(18, rise))))
  expect levels[18] == :linked(0.0) and levels[37] == :linked(100.0)
}

// The slow model rounds with the same call as the package, so the answers below are worked out by
// hand.
test "a level is the nearest float, and a tie goes to the even one" {
  // From here on, floats are two apart.
  edge = 1 << 53
  expect level_after([(100, edge + 1)]) == :linked(F64(edge))
  expect level_after([(100, edge + 3)]) == :linked(F64(edge + 4))
  expect level_after([(10_000, 100 * (edge + 1) + 1)]) == :linked(F64(edge + 2))
  expect level_after([(10_000, 100 * (edge + 3) - 1)]) == :linked(F64(edge + 2))
}

test "a level fails or reads 0 only once it's past the last float" {
  // These take the index to 2^970 and to 2^-1020.
  high = List.filled(16, (1, 1 << 60)) + [(100, 1 << 10)]
  low = List.filled(17, (1 << 60, 1)) + [(100, 1)]
  expect level_after(high + [(2, (1 << 55) - 3)]) == :linked(F64.max_value())
  expect level_after(high + [(2, (1 << 55) - 2)]) fails IndexOverflow {}
  expect level_after(low + [((1 << 55) - 1, 1)]) == :linked(F64.from_bits(1))
  expect level_after(low + [(1 << 55, 1)]) == :linked(0.0)
}

// B trades for four periods in every five, and has the same season each time.
const seasonal: Grid = [
  List.filled<Int?>(11, 100),
  [none, 10, 25, 100, 60, none, 10, 25, 100, 60, none],
]

test "a seasonal member makes the index drift, even with both counts, unless it's set aside" {
  panel = panel_of(seasonal)
  expect panel.compare(4, 9).growth_percent() == 0.0
  expect readings(panel)[10] is :linked(level) and level.to_fixed(1) == "211.6"
  expect readings(panel_of(seasonal, wait: 1, returning: 1, leaving: 1))[10] == :linked(256.0)
  expect readings(panel_of(seasonal, [("B", 1, none)]))
    == [Reading.start] + List.filled(10, Reading.linked(100.0))
}
