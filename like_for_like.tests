fn records(rows: [(Str, Int, Int)]) -> List<Record<Text, Int>> {
  rows.map(((member, period, amount)) => Record<Text, Int> { member, period, amount })
}

test "a period's total is the sum of its records, in any order" {
  panel = Panel.new(records([("a", 2, 7), ("b", 1, 5), ("b", 2, -3), ("a", 1, 10)]))
  expect panel.total(1) == 15 and panel.total(2) == 4 and panel.total(3) == 0
}

test "an amount of zero isn't an absence" {
  panel = Panel.new(records([("a", 1, 0), ("b", 2, 4)]))
  expect panel.amount("a", 1) == 0
  expect panel.amount("a", 2) is none and panel.amount("a", 3) is none
}

test "a second record for a member and a period is refused" {
  rows = [("a", 1, 5), ("a", 2, 5), ("b", 1, 5), ("a", 1, each(5, 6))]
  expect Panel.new(records(rows)) fails :duplicate(3)
}

test "a period is refused once its amounts pass the limit, whatever their signs" {
  expect Panel.new(records([("a", 1, max_volume), ("a", 2, -max_volume)])).total(1) == max_volume
  expect Panel.new(records([("a", 1, max_volume), ("b", 1, each(1, -1))])) fails :too_large(1)
  expect Panel.new(records([("a", 1, each(Int.min_value(), Int.max_value()))])) fails :too_large(0)
}

expect "{Problem.duplicate(3)}" == "records[3] has the same member and period as an earlier record"

expect "{Problem.too_large(0)}"
  == "records[0] takes its period's amounts past 4611686018427387903, ignoring signs"
