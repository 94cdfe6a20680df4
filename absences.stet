// Finds where members return and leave, and so the periods that they sit out around each absence.

import ./intake { Record }
import ./period { Period }
import ./schedule { Schedule, Stretch }

// A member sits out `count` periods, starting with each of its returns.
//
// Keep this `internal`. If it were `pub`, every caller's release would have to prove its `proved
// require` for their own types, which is slow and can fail.
internal fn after_returns<M: Key + Copy + Owned, P: Period>(
  records: [Record<M, P>],
  first_seen: Map<M, Int>,
  count: Size,
) -> Schedule<M> {
  proved require every record in records {
    first_seen.get(record.member) is some(first) and first <= record.period.number()
  }

  proved require every member, first in first_seen { has_record(records, member, first) }
  claim every member: M, number: Int {
    result.has(member, number) == is_returning(records, count, member, number)
  }

  if count == 0 { return Schedule.new([]) }
  present = presences(records)
  returns = records.filter(record => {
    number = record.period.number()
    not present.has((record.member, i128(number) - 1)) and first_seen.get(record.member) != number
  })

  Schedule.new(returns.map(record => {
    first = i128(record.period.number())
    (record.member, Stretch { first, last: first + count - 1 })
  }))
}

// A member sits out `count` periods, ending with each record after which it leaves.
internal fn before_leavings<M: Key + Copy + Owned, P: Period>(
  records: [Record<M, P>],
  count: Size,
) -> Schedule<M> {
  claim every member: M, number: Int {
    result.has(member, number) == is_leaving(records, count, member, number)
  }

  if count == 0 { return Schedule.new([]) }
  present = presences(records)
  latest = records.map(record => record.period.number()).max()
  leavings = records.filter(record => {
    number = record.period.number()
    not present.has((record.member, i128(number) + 1)) and latest != number
  })

  Schedule.new(leavings.map(record => {
    last = i128(record.period.number())
    (record.member, Stretch { first: last - count + 1, last })
  }))
}

// Each record's member and period number. Any Int's neighbors can be looked up in it.
fn presences<M: Key + Copy + Owned, P: Period>(records: [Record<M, P>]) -> Set<(M, i128)> {
  claim every member: M, number: i128 {
    result.has((member, number)) == has_record(records, member, number)
  }

  Set.of(records.map(record => (record.member, i128(record.period.number()))))
}

// This period is among the first `count` from a record whose member had none in the period before,
// and had one earlier.
internal spec fn is_returning<M: Key + Copy + Owned, P: Period>(
  records: [Record<M, P>],
  count: Int,
  member: M,
  number: Int,
) -> Bool {
  any record in records {
    record.member == member
      and record.period.number() <= number < record.period.number() + count
      and not has_record(records, member, record.period.number() - 1)
      and any other in records {
        other.member == member and other.period.number() < record.period.number()
      }
  }
}

// This period is among the last `count` up to a record whose member has none in the next period,
// and which isn't in the latest period of all.
internal spec fn is_leaving<M: Key + Copy + Owned, P: Period>(
  records: [Record<M, P>],
  count: Int,
  member: M,
  number: Int,
) -> Bool {
  any record in records {
    record.member == member
      and record.period.number() - count < number <= record.period.number()
      and not has_record(records, member, record.period.number() + 1)
      and any other in records { other.period.number() > record.period.number() }
  }
}

internal spec fn has_record<M: Key + Copy + Owned, P: Period>(
  records: [Record<M, P>],
  member: M,
  number: Int,
) -> Bool {
  any record in records { record.member == member and record.period.number() == number }
}
