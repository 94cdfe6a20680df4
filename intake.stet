// Checks a caller's records, and arranges them by period and by member.

import ./numbering { is_in_step }
import ./period { Period }

// What one member, such as a shop or a rain gauge, recorded in one period. The amount is a count of
// your smallest unit, such as cents. A member with an amount of 0 is present, and a member with no
// record is absent.
pub data Record<M: Key + Copy + Owned, P: Period> { member: M, period: P, amount: Int }

// The most that one period's amounts may add up to, ignoring their signs. It's half of what an Int
// holds, so that the difference between any two sums fits in one too.
pub const max_volume = (1 << 62) - 1

// Why some records were refused. Each case holds a record's position in the list, counting from 0.
pub type Problem =
  // Adding the two up would turn a file that was loaded twice into growth.
  | duplicate(Int)
  // The record takes its period past max_volume.
  | too_large(Int)
  // The record's period breaks the rules of `Period`, which only a caller's own type can. Going on
  // could put periods out of order, link across a gap, or end a wait early.
  | misnumbered(Int)

pub Problem is Shown {
  fn text(self) -> Text {
    match self {
      :duplicate(at) => "records[{at}] has the same member and period as an earlier record"
      :too_large(at) => "records[{at}] takes its period's amounts past {max_volume}, ignoring signs"
      :misnumbered(at) => "records[{at}] has a period whose `number` or `next` is out of step"
    }
  }
}

// Fails at the first record that can't be accepted.
internal fn amounts_by_period<M: Key + Copy + Owned, P: Period>(
  records: [Record<M, P>],
) -> Map<P, Map<M, Int>> {
  claim fails
    == (has_duplicate(records)
      or any record in records { volume(records, record.period) > max_volume })
  claim if fails Problem(problem) {
    problem is not :misnumbered(_) and names_first_fault(problem, records)
  }

  claim if succeeds { holds_exactly(result, records) }
  claim if succeeds {
    every _, members in result { volume_of(members) <= max_volume }
  }

  var amounts = Map<P, Map<M, Int>>(), volumes = Map<P, i128>()
  for at, record in records {
    invariant holds_exactly(amounts, records[..at])
    invariant every period: P {
      (volumes.get(period) else 0)
        == if amounts.get(period) is some(members) { volume_of(members) } else { 0 }
    }

    invariant not has_duplicate(records[..at])
    invariant every period: P {
      (volumes.get(period) else 0) == volume(records[..at], period)
        and volume(records[..at], period) <= max_volume
    }

    edit members = amounts.get_or_insert(record.period, Map())
    if members.put(record.member, record.amount) is not none { fail Problem.duplicate(at) }

    edit so_far = volumes.get_or_insert(record.period, 0)
    so_far += max(i128(record.amount), -i128(record.amount))
    if so_far > max_volume { fail Problem.too_large(at) }
  }

  amounts
}

// The number of each member's earliest period.
internal fn first_periods<M: Key + Copy + Owned, P: Period>(
  records: [Record<M, P>],
) -> Map<M, Int> {
  claim every record in records {
    result.get(record.member) is some(first) and first <= record.period.number()
  }

  claim every member, first in result {
    any record in records { record.member == member and record.period.number() == first }
  }

  var first_seen = Map<M, Int>()
  for at, record in records {
    invariant every done in records[..at] {
      first_seen.get(done.member) is some(first) and first <= done.period.number()
    }

    invariant every member, first in first_seen {
      any done in records[..at] { done.member == member and done.period.number() == first }
    }

    number = record.period.number()
    edit first = first_seen.get_or_insert(record.member, number)
    first = min(first, number)
  }

  first_seen
}

internal spec fn sum_in<M: Key + Copy + Owned, P: Period>(
  records: [Record<M, P>],
  period: P,
) -> Int {
  records.sum(record => if record.period == period { record.amount } else { 0 })
}

internal spec fn volume<M: Key + Copy + Owned, P: Period>(
  records: [Record<M, P>],
  period: P,
) -> Int {
  claim result >= 0

  records.sum(record => if record.period == period {
    max(record.amount, -record.amount)
  } else {
    0
  })
}

// One period's amounts, added up without their signs.
internal spec fn volume_of<M: Key + Copy + Owned>(members: Map<M, Int>) -> Int {
  members.values().sum(amount => max(amount, -amount))
}

// A sum stays within its volume at every step, however its signs fall, and whichever amounts it
// leaves out.
internal proof fn sum_stays_within_volume<T: Exact>(
  items: [T],
  term: fn(T) -> Int,
  size: fn(T) -> Int,
) {
  require every item in items { -size(item) <= term(item) <= size(item) }

  claim every count in 0..=items.size {
    -items.sum(size) <= items[..count].sum(term) <= items.sum(size)
  }

  claim -items.sum(size) <= items.sum(term) <= items.sum(size)
}

internal spec fn has_duplicate<M: Key + Copy + Owned, P: Period>(records: [Record<M, P>]) -> Bool {
  any i in 0..records.size {
    any j in 0..i {
      records[i].member == records[j].member and records[i].period == records[j].period
    }
  }
}

// This period is out of step with that of one of the records, which may be itself.
internal spec fn is_misnumbered<M: Key + Copy + Owned, P: Period>(
  records: [Record<M, P>],
  period: P,
) -> Bool {
  any other in records { not is_in_step(period, other.period) }
}

// The record that's named has the fault that it's said to have. If that's a duplicate or too large,
// no record before it is either.
internal spec fn names_first_fault<M: Key + Copy + Owned, P: Period>(
  problem: Problem,
  records: [Record<M, P>],
) -> Bool {
  match problem {
    :duplicate(at) => is_sound_before(records, at) and has_duplicate(records[..at + 1])
    :too_large(at) => is_sound_before(records, at)
      and not has_duplicate(records[..at + 1])
      and volume(records[..at + 1], records[at].period) > max_volume
    :misnumbered(at) => 0 <= at < records.size and is_misnumbered(records, records[at].period)
  }
}

spec fn is_sound_before<M: Key + Copy + Owned, P: Period>(
  records: [Record<M, P>],
  at: Int,
) -> Bool {
  0 <= at < records.size
    and not has_duplicate(records[..at])
    and every period: P { volume(records[..at], period) <= max_volume }
}

// The amounts have each record and nothing else, and each period has the sum of its records.
internal spec fn holds_exactly<M: Key + Copy + Owned, P: Period>(
  amounts: Map<P, Map<M, Int>>,
  records: [Record<M, P>],
) -> Bool {
  (every record in records {
    amounts.get(record.period) is some(members) and members.get(record.member) == record.amount
  })
    and (every period: P, member: M {
      if amounts.get(period) is some(members) and members.has(member) {
        any record in records { record.member == member and record.period == period }
      }
    })
    and (every period: P {
      if amounts.has(period) {
        any record in records { record.period == period }
      }
    })
    and every period: P {
      sum_in(records, period)
        == if amounts.get(period) is some(members) { members.values().sum() } else { 0 }
    }
}
