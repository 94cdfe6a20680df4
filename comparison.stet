// The change between two periods, split by where each member stands.

import ./intake { max_volume, sum_stays_within_volume }
import ./period { Period }

// Where a member stands between two periods. Only a continuing member is comparable.
pub type Standing =
  // It's in both periods, and sits out neither.
  | continuing
  // It's only in the period that's compared to.
  | arrival
  // It's only in the period that's compared from.
  | departure
  // It's in both periods, but sits out one or both.
  | excluded

// Why a member is an exclusion. It's the first of these that applies in either period.
pub table Reason | message: Str {
  set_aside      | "set aside"
  newcomer       | "newcomer"
  returning      | "returning"
  leaving        | "leaving"
}

pub Reason is Shown {
  fn text(self) -> Text { @message }
}

// The members that have one standing or one reason, and what they recorded on each side.
pub data Part<M: Owned> { members: List<M> = [], before: Int = 0, after: Int = 0 }

pub fn Part.change(self) -> Int { @after - @before }

// `before` and `after` are the two periods' totals, and the four parts make up each of them.
pub data Comparison<M: Owned, P: Period> {
  from: P,
  to: P,
  before: Int = 0,
  after: Int = 0,
  continuing: Part<M> = Part {},
  arrivals: Part<M> = Part {},
  departures: Part<M> = Part {},
  exclusions: Part<M> = Part {},
}

// The change in the total, whatever its cause.
pub fn Comparison.change(self) -> Int { @after - @before }

// The like-for-like growth, as a percentage. It's none unless the continuing members start from a
// positive total, so it's none if nobody is comparable.
pub fn Comparison.growth_percent(self) -> F64? {
  spec before = @continuing.before
  spec after = @continuing.after

  claim (result is not none) == (before > 0)
  claim if result is some(percent) {
    identical(percent, 100.0 * F64(after - before) / F64(before))
  }

  // Rounding never hides a change, or shows a rise as a fall.
  claim if result is some(percent) {
    if after > before {
      percent > 0.0
    } else if after < before {
      percent < 0.0
    } else {
      percent == 0.0
    }
  }

  if @continuing.before <= 0 { return none }
  change = @continuing.change()
  proof float_keeps_sign(before)
  proof float_keeps_sign(change)
  100.0 * F64(change) / F64(@continuing.before)
}

proof fn float_keeps_sign(number: Int) {
  require Int.min_value() <= number <= Int.max_value()

  claim if number > 0 { 1.0 <= F64(number) <= 1e19 }
  claim if number < 0 { -1e19 <= F64(number) <= -1.0 }
}

pub fn Comparison.part(self, standing: Standing) -> edit Part<M> {
  match standing {
    :continuing => @continuing
    :arrival => @arrivals
    :departure => @departures
    :excluded => @exclusions
  }
}

// The parts make up both totals, and so their changes make up the difference between the two.
pub spec fn Comparison.adds_up(self) -> Bool {
  @before == @continuing.before + @departures.before + @exclusions.before
    and @after == @continuing.after + @arrivals.after + @exclusions.after
    and @arrivals.before == 0
    and @departures.after == 0
}

// No total is past max_volume, so every change fits in an Int.
pub spec fn Comparison.is_within_limit(self) -> Bool {
  -max_volume <= @before <= max_volume
    and -max_volume <= @after <= max_volume
    and @continuing.is_within_limit()
    and @arrivals.is_within_limit()
    and @departures.is_within_limit()
    and @exclusions.is_within_limit()
}

pub spec fn Part.is_within_limit(self) -> Bool {
  -max_volume <= @before <= max_volume and -max_volume <= @after <= max_volume
}

pub spec fn Part.lists_each_once<M: Key + Owned>(self) -> Bool {
  every i in 0..@members.size {
    every j in 0..i { @members[i] != @members[j] }
  }
}

// A comparison's exclusions, split by their reasons.
pub data Explanation<M: Owned> {
  set_aside: Part<M>,
  newcomer: Part<M>,
  returning: Part<M>,
  leaving: Part<M>,
}

pub fn Explanation.part(self, reason: Reason) -> edit Part<M> {
  match reason {
    :set_aside => @set_aside
    :newcomer => @newcomer
    :returning => @returning
    :leaving => @leaving
  }
}

// One member's amount on one side of a comparison.
internal data Entry<M: Owned> { member: M, amount: Int, standing: Standing }

internal fn gather<M: Key + Copy + Owned>(
  before: [Entry<M>],
  after: [Entry<M>],
  standing: Standing,
) -> Part<M> {
  proved require volume_of(before) <= max_volume and volume_of(after) <= max_volume
  claim never panics
  claim result.is_within_limit()
  claim result.before == sum_of(before, standing) and result.after == sum_of(after, standing)
  claim if has_each_member_once(before) and has_each_member_once(after) { result.lists_each_once() }
  claim every member: M {
    result.members.has(member) == any entry in (if standing == :arrival { after } else { before }) {
      entry.member == member and entry.standing == standing
    }
  }

  proof sum_stays_within_volume(
    before,
    entry => if entry.standing == standing { entry.amount } else { 0 },
    entry => max(entry.amount, -entry.amount),
  )
  proof sum_stays_within_volume(
    after,
    entry => if entry.standing == standing { entry.amount } else { 0 },
    entry => max(entry.amount, -entry.amount),
  )
  listed = if standing == :arrival { after } else { before }
  Part {
    members: listed.filter_map(entry => if entry.standing == standing {
      entry.member
    } else {
      none
    }),
    before: before.sum(entry => if entry.standing == standing { entry.amount } else { 0 }),
    after: after.sum(entry => if entry.standing == standing { entry.amount } else { 0 }),
  }
}

internal spec fn sum_of<M: Owned>(entries: [Entry<M>], standing: Standing) -> Int {
  entries.sum(entry => if entry.standing == standing { entry.amount } else { 0 })
}

internal spec fn has_each_member_once<M: Key + Owned>(entries: [Entry<M>]) -> Bool {
  every i in 0..entries.size {
    every j in 0..i { entries[i].member != entries[j].member }
  }
}

internal spec fn volume_of<M: Owned>(entries: [Entry<M>]) -> Int {
  entries.sum(entry => max(entry.amount, -entry.amount))
}

internal proof fn standings_share_the_sum<M: Owned>(entries: [Entry<M>]) {
  claim entries.sum(entry => entry.amount)
    == sum_of(entries, :continuing)
      + sum_of(entries, :arrival)
      + sum_of(entries, :departure)
      + sum_of(entries, :excluded)
  claim every standing: Standing {
    if (every entry in entries { entry.standing != standing }) { sum_of(entries, standing) == 0 }
  }
}

internal proof fn entries_keep_the_sums<M: Key + Copy + Owned>(
  entries: [Entry<M>],
  members: Map<M, Int>,
) {
  require entries.map(entry => entry.amount) == members.values()
  claim entries.sum(entry => entry.amount) == members.values().sum()
  claim volume_of(entries) == intake.volume_of(members)
}
