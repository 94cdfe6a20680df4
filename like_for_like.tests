// Records, totals and comparisons. Each other subject has a file in tests/.

// Each row is a record's member, period and amount, since some tests here depend on their order.
fn panel_from(rows: [(Str, Int, Int)], wait: Size = 0) -> Panel<Text, Int> {
  Panel.new(
    rows.map(((member, period, amount)) => Record<Text, Int> { member, period, amount }),
    wait,
  )
}

test "a period's total is the sum of its records, in any order" {
  panel = panel_from([("a", 2, 7), ("b", 1, 5), ("b", 2, -3), ("a", 1, 10)])
  expect panel.total(1) == 15 and panel.total(2) == 4 and panel.total(3) == 0
}

test "an amount of zero isn't an absence" {
  panel = panel_from([("a", 1, 0), ("b", 2, 4)])
  expect panel.amount("a", 1) == 0
  expect panel.amount("a", 2) is none and panel.amount("a", 3) is none
}

test "a second record for a member and a period is refused" {
  rows = [("a", 1, 5), ("a", 2, 5), ("b", 1, 5), ("a", 1, each(5, 6))]
  expect panel_from(rows) fails :duplicate(3)
}

test "a period is refused once its amounts pass the limit, whatever their signs" {
  expect panel_from([("a", 1, max_volume), ("a", 2, -max_volume)]).total(1) == max_volume
  expect panel_from([("a", 1, max_volume), ("b", 1, each(1, -1))]) fails :too_large(1)
  expect panel_from([("a", 1, each(Int.min_value(), Int.max_value()))]) fails :too_large(0)
}

test "of several faults the first is named, and a record that has both is a duplicate" {
  expect panel_from([("a", 1, max_volume), ("b", 1, 1), ("a", 1, 0)]) fails :too_large(1)
  expect panel_from([("a", 1, max_volume), ("a", 1, 1), ("b", 1, 1)]) fails :duplicate(1)
}

expect "{Problem.duplicate(3)}" == "records[3] has the same member and period as an earlier record"

expect "{Problem.too_large(0)}"
  == "records[0] takes its period's amounts past 4611686018427387903, ignoring signs"

expect "{Problem.misnumbered(2)}"
  == "records[2] has a period whose `number` or `next` is out of step"

test "a change is split four ways" {
  panel = panel_from(
    [
      ("old", 1, 90),
      ("old", 2, 100),
      ("old", 3, 104),
      ("closed", 1, 35),
      ("closed", 2, 30),
      ("young", 2, 5),
      ("young", 3, 25),
      ("opened", 3, 50),
    ],
    wait: 1,
  )

  split = panel.compare(2, 3)
  expect split.before == 135 and split.after == 179 and split.change() == 44
  expect split.continuing == Part<Text> { members: ["old"], before: 100, after: 104 }
  expect split.arrivals == Part<Text> { members: ["opened"], after: 50 }
  expect split.departures == Part<Text> { members: ["closed"], before: 30 }
  expect split.exclusions == Part<Text> { members: ["young"], before: 5, after: 25 }
  expect Standing.all.map(standing => split.part(standing).change()) == [4, 50, -30, 20]
}

test "the largest swing, between the most distant periods, doesn't overflow" {
  (first, last) = (Int.min_value(), Int.max_value())
  rows = [
    ("old", first, 1),
    ("a", first + 1, 0),
    ("a", last - 1, max_volume),
    ("a", last, -max_volume),
  ]
  split = panel_from(rows, wait: 1 << 56).compare(last - 1, last)
  expect split.change() == -2 * max_volume and split.continuing.change() == split.change()
}

test "parts that swing in opposite directions at the limit don't overflow" {
  half = max_volume / 2
  rows = [("a", 1, half), ("gone", 1, -half), ("a", 2, -half), ("new", 2, half)]
  split = panel_from(rows).compare(1, 2)
  expect split.change() == 0 and split.growth_percent() == -200.0
  expect Standing.all.map(standing => split.part(standing).change()) == [-2 * half, half, half, 0]
}

test "growth is that of the continuing members alone" {
  panel = panel_from([("a", 1, 200), ("gone", 1, 70), ("a", 2, 195), ("new", 2, 900)])
  expect panel.compare(1, 2).growth_percent() == -2.5
}

test "a fall to zero or below has a growth figure" {
  expect panel_from([("a", 1, 8), ("a", 2, 0)]).compare(1, 2).growth_percent() == -100.0
  expect panel_from([("a", 1, 8), ("a", 2, -4)]).compare(1, 2).growth_percent() == -150.0
}

test "a change of one unit in the largest total still shows as growth" {
  split = panel_from([("a", 1, max_volume - 1), ("a", 2, max_volume)]).compare(1, 2)
  expect split.growth_percent() is some(percent) and 2.16e-17 < percent < 2.17e-17
}

test "there's no growth figure without a positive total to start from" {
  expect panel_from([("a", 1, 5), ("b", 2, 5)]).compare(1, 2).growth_percent() is none
  expect panel_from([("a", 1, each(0, -5)), ("a", 2, 5)]).compare(1, 2).growth_percent() is none
}

test "fewer than two periods have no changes" {
  expect panel_from([]).periods() == [] and panel_from([]).changes() == []
  expect panel_from([("a", 4, 1)]).periods() == [4] and panel_from([("a", 4, 1)]).changes() == []
}

test "everyone departs into a gap in the records, and arrives after it" {
  changes = panel_from([("a", 6, 30), ("a", 1, 10), ("a", 2, 20)]).changes()
  expect changes.map(split => (split.from, split.to)) == [(1, 2), (2, 3), (3, 6)]
  expect changes.map(split => split.continuing.change()) == [10, 0, 0]
  expect changes[1].departures.change() == -20 and changes[2].arrivals.change() == 30
}

// This has to compile, since it's how a caller who has no spans handles every failure.
fn position_of_fault(records: [Record<Int, Int>]) -> Int? {
  _ = Panel.new(records, wait: 0) catch problem {
    return match problem {
      :duplicate(at) | :too_large(at) | :misnumbered(at) => at
    }
  }

  none
}

expect position_of_fault([Record { member: 1, period: 1, amount: Int.max_value() }]) == 0
