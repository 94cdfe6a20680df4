import like_for_like { Break, IndexOverflow, Panel, Point, Reading, Record, max_volume }
import time

// Each row is a member, and has its amount for each period from 0 on.
fn index_of(rows: [List<Int?>], wait: Size = 0) -> List<Point<Int>> {
  var records = List<Record<Int, Int>>()
  for member, row in rows {
    for period, cell in row {
      if cell is some(amount) { records.push(Record { member, period, amount }) }
    }
  }

  Panel.new(records, wait).index()
}

fn readings(rows: [List<Int?>], wait: Size = 0) -> List<Reading> {
  index_of(rows, wait).map(point => point.reading)
}

expect index_of([]) == []
expect index_of([[5]]) == [Point { period: 0, base: 0, reading: :start }]

test "opening and closing shops doesn't move the index" {
  expect readings([[10, 10, 10, 10], [none, 70, 70, 70], [30, 30, none, none]])
    == [:start, :linked(100.0), :linked(100.0), :linked(100.0)]
}

test "links multiply, and a newcomer joins them after its wait" {
  expect readings([[100, 110, 121, 100], [none, 1, 79, 200]], wait: 1)
    == [:start, :linked(110.0), :linked(121.0), :linked(181.5)]
}

test "the index goes on after all of its first members have left" {
  expect readings([[10, 20, none], [none, 4, 6]]) == [:start, :linked(200.0), :linked(300.0)]
}

test "with nobody comparable the index breaks, and starts again from a new base" {
  expect index_of([[10, 20, none, none], [none, none, 40, 50]]) == [
    Point { period: 0, base: 0, reading: :start },
    Point { period: 1, base: 0, reading: :linked(200.0) },
    Point { period: 2, base: 2, reading: :broken(:no_comparable_members) },
    Point { period: 3, base: 2, reading: :linked(125.0) },
  ]
}

test "members that are still waiting make no link" {
  expect readings([[10, 20, none], [none, 4, 6]], wait: 1)[2] == :broken(:no_comparable_members)
}

test "a period with no records breaks the index on both sides" {
  nobody = Reading.broken(:no_comparable_members)
  expect readings([[10, none, 20, 30]]) == [:start, nobody, nobody, :linked(150.0)]
}

test "a missing month breaks the index, but the turn of the year doesn't" {
  months = [(2026, 12), (2027, 1), (2027, 3)].map(((year, month)) => time.YearMonth { year, month })
  points = Panel.new(months.map(period => Record { member: 1, period, amount: 5 }), wait: 0).index()
  nobody = Reading.broken(:no_comparable_members)
  expect points.map(point => "{point.period}") == ["2026-12", "2027-01", "2027-02", "2027-03"]
  expect points.map(point => point.reading) == [:start, :linked(100.0), nobody, nobody]
}

test "a dry month takes the index to zero, and it starts again with the rain" {
  expect readings([[8, 0, 0, 4, 6]]) == [
    :start,
    :linked(0.0),
    :broken(:growth_from_zero),
    :broken(:growth_from_zero),
    :linked(150.0),
  ]
}

test "an index at zero doesn't swallow the growth of other members" {
  expect readings([[8, 0, 0, 0], [none, 5, 10, 20]])
    == [:start, :linked(0.0), :broken(:index_at_zero), :linked(200.0)]
}

test "a negative total makes no link, but one member's refunds can be part of one" {
  negative = Reading.broken(:negative_total)
  expect readings([[5, -5, -10, 5]]) == [:start, negative, negative, negative]
  expect readings([[12, 20], [-2, -5]]) == [:start, :linked(150.0)]
}

test "a break and an overflow each say what happened" {
  expect Break.all.map(reason => "{reason.name}: {reason}") == [
    "no_comparable_members: no members are comparable",
    "negative_total: a comparable total is negative",
    "growth_from_zero: the comparable members start from zero",
    "index_at_zero: the index had fallen to zero",
  ]
  overflow = IndexOverflow {}
  expect "{overflow}" == "the index has grown too large for a floating-point number"
}

test "rounding doesn't build up over a long chain" {
  // A visitor joins each link, so that no link starts from the total that the last one ended with.
  var rows: List<List<Int?>> = [List.filled_by(301, period => some(7 + period % 3))]
  for first in 0..300 {
    var row = List.filled<Int?>(first, none)
    row.append([some(3 * (7 + first % 3)), some(3 * (7 + (first + 1) % 3))])
    rows.push(row)
  }

  expect readings(rows)[300] == :linked(100.0)
}

// Each member takes over from the last, and grows from 1 to about 10^18.7.
fn relay(members: Size) -> List<List<Int?>> {
  List.filled_by(members, first => List.filled<Int?>(first, none) + [some(1), some(max_volume - 1)])
}

test "an index too large for a float is a failure" {
  expect readings(relay(16))[16] is :linked(level) and 4.1e300 < level < 4.2e300
  expect readings(relay(17)) fails IndexOverflow {}
}

test "an index too small for a float reads 0, but isn't at zero and can recover" {
  falls =
    List.filled_by(18, first => List.filled<Int?>(first, none) + [some(max_volume - 1), some(1)])
  rises = relay(18).map(row => List.filled<Int?>(19, none) + row)

  // This member carries the index from the last fall to the first rise.
  bridge = List.filled<Int?>(18, none) + [some(1), some(1)]
  levels = readings(falls + [bridge] + rises)
  expect levels[18] == :linked(0.0) and levels[37] == :linked(100.0)
}

// The slow model rounds with the same call as the package, so these answers are worked out by hand.
// Each link is a member of its own, which goes from the first amount to the second.
fn level_after(links: [(Int, Int)]) -> Reading {
  rows = List.filled_by(
    links.size,
    at => List.filled<Int?>(at, none) + [some(links[at].0), some(links[at].1)],
  )
  readings(rows)[links.size]
}

test "a level is the nearest float, and a tie goes to the even one" {
  // From here on, floats are two apart.
  edge = 1 << 53
  expect level_after([(100, edge + 1)]) == :linked(F64(edge))
  expect level_after([(100, edge + 3)]) == :linked(F64(edge + 4))
  expect level_after([(10_000, 100 * (edge + 1) + 1)]) == :linked(F64(edge + 2))
  expect level_after([(10_000, 100 * (edge + 3) - 1)]) == :linked(F64(edge + 2))
}

test "a level fails or reads 0 only once it's past the last float" {
  // These take the index to 2^970 and to 2^-1020.
  high = List.filled(16, (1, 1 << 60)) + [(100, 1 << 10)]
  low = List.filled(17, (1 << 60, 1)) + [(100, 1)]
  expect level_after(high + [(2, (1 << 55) - 3)]) == :linked(F64.max_value())
  expect level_after(high + [(2, (1 << 55) - 2)]) fails IndexOverflow {}
  expect level_after(low + [((1 << 55) - 1, 1)]) == :linked(F64.from_bits(1))
  expect level_after(low + [(1 << 55, 1)]) == :linked(0.0)
}
