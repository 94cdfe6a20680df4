// Finds where members return and leave, and so the periods that they sit out around each absence.

import ./intake { Record }
import ./period { Period }
import ./schedule { Schedule, Stretch }

// A member sits out `count` periods, starting with each of its returns.
pub fn after_returns<M: Key + Copy + Owned, P: Period>(
  records: [Record<M, P>],
  first_seen: Map<M, Int>,
  count: Size,
) -> Schedule<M> {
  if count == 0 { return Schedule.new([]) }
  present = presences(records)
  returns = records.filter(record => {
    number = record.period.number()
    not present.has((record.member, i128(number) - 1)) and first_seen.get(record.member) != number
  })

  Schedule.new(returns.map(record => {
    first = i128(record.period.number())
    (record.member, Stretch { first, last: first + count - 1 })
  }))
}

// A member sits out `count` periods, ending with each record after which it leaves.
pub fn before_leavings<M: Key + Copy + Owned, P: Period>(
  records: [Record<M, P>],
  count: Size,
) -> Schedule<M> {
  if count == 0 { return Schedule.new([]) }
  present = presences(records)
  latest = records.map(record => record.period.number()).max()
  leavings = records.filter(record => {
    number = record.period.number()
    not present.has((record.member, i128(number) + 1)) and latest != number
  })

  Schedule.new(leavings.map(record => {
    last = i128(record.period.number())
    (record.member, Stretch { first: last - count + 1, last })
  }))
}

// Each record's member and period number. Any Int's neighbors can be looked up in it.
fn presences<M: Key + Copy + Owned, P: Period>(records: [Record<M, P>]) -> Set<(M, i128)> {
  Set.of(records.map(record => (record.member, i128(record.period.number()))))
}
