// Separates real change from changing membership in period-by-period records. It compares only the
// members that are present on both sides, and chains those comparisons into an index.

pub module

import ./period

pub trait Period = period.Period

// What one member, such as a shop or a rain gauge, recorded in one period. The amount is a count of
// your smallest unit, such as cents. A member with an amount of 0 is present, and a member with no
// record is absent.
pub data Record<M: Key + Copy + Owned, P: Period> { member: M, period: P, amount: Int }

// The most that one period's amounts may add up to, ignoring their signs. It's half of what an Int
// holds, so that the difference between any two sums fits in one too.
pub const max_volume = (1 << 62) - 1

// Why some records were refused. Each case holds a record's position in the list, counting from 0.
pub type Problem =
  // Adding the two up would turn a file that was loaded twice into growth.
  | duplicate(Int)
  // The record takes its period past max_volume.
  | too_large(Int)

pub Problem is Shown {
  fn text(self) -> Text {
    match self {
      :duplicate(at) => "records[{at}] has the same member and period as an earlier record"
      :too_large(at) => "records[{at}] takes its period's amounts past {max_volume}, ignoring signs"
    }
  }
}

// A set of records, arranged so that their periods can be compared.
pub type Panel<M: Key + Copy + Owned, P: Period> { amounts: Map<P, Map<M, Int>> }

// The records can be in any order.
pub fn Panel.new(records: [Record<M, P>]) -> Panel<M, P> fails Problem {
  var amounts = Map<P, Map<M, Int>>(), volumes = Map<P, i128>()
  for at, record in records {
    edit members = amounts.get_or_insert(record.period, Map())
    if members.put(record.member, record.amount) is not none { fail :duplicate(at) }

    edit volume = volumes.get_or_insert(record.period, 0)
    volume += max(i128(record.amount), -i128(record.amount))
    if volume > max_volume { fail :too_large(at) }
  }

  Panel { amounts }
}

// What a member recorded in a period, or none if it was absent.
pub fn Panel.amount(self, member: M, period: P) -> Int? {
  members = try @amounts.get(period)
  members.get(member)
}

// The sum of all of a period's records, which is 0 if it has none.
pub fn Panel.total(self, period: P) -> Int {
  members = @amounts.get(period) else return 0
  members.values().sum()
}
