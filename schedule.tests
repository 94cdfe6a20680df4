type Member = Int where 0 <= it < 3
type Number = Int where 0 <= it < 12

fn stretches_of(rows: [(Member, Number, Number)]) -> List<(Int, Stretch)> {
  rows.map(((member, first, last)) => (Int(member), Stretch { first, last }))
}

test "a short stretch inside a long one doesn't hide the rest of it" {
  schedule = Schedule.new(stretches_of([(0, 3, 4), (0, 1, 6), (1, 0, 11), (0, 9, 9)]))
  expect List.filled_by(12, number => number).filter(number => schedule.has_either(0, number, 0))
    == [1, 2, 3, 4, 5, 6, 9]
}

test "a schedule has just what its stretches cover" (
  rows: List<(Member, Number, Number)>,
  added: List<(Member, Number, Number)>,
) {
  var schedule = Schedule.new(stretches_of(rows))
  schedule.add(stretches_of(added))
  for member in 0..=3 {
    for number in -1..=12 {
      expected = (rows + added).any(row => row.0 == member and row.1 <= number <= row.2)
      expect schedule.has_either(member, number, -1) == expected
      expect schedule.has_either(member, -1, number) == expected
    }
  }
}
