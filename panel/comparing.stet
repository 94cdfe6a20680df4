// How a comparison sorts the members of two periods into parts, by standing and by reason.

part of like_for_like

// One side of a comparison. `before` is its period `from`, and `after` is `to`.
type Side = before | after

fn Side.period<P: Period>(self, from: P, to: P) -> P {
  match self {
    :before => from
    :after => to
  }
}

// The members on one side of a comparison, and where each stands between the two periods.
fn Panel.entries(self, side: Side, from: P, to: P) -> List<Entry<M>> {
  spec recorded_in = side.period(from, to)

  claim result.sum(entry => entry.amount) == @total(recorded_in)
  claim comparison.has_each_member_once(result)
  claim comparison.volume_of(result) <= max_volume
  claim every entry in result {
    @amount(entry.member, recorded_in) == entry.amount
      and @standing(entry.member, from, to) == entry.standing
  }

  claim every member: M {
    if @amount(member, recorded_in) is not none {
      any entry in result { entry.member == member }
    }
  }

  claim every standing: Standing {
    comparison.sum_of(result, standing) == @subtotal(recorded_in, from, to, standing)
  }

  members = @amounts.get(side.period(from, to)) else return []
  entries = members.entry_list().map(entry => Entry {
    member: entry.key,
    amount: entry.value,
    standing: @standing(entry.key, from, to) else panic("it's in one of the two"),
  })

  // These keep the periods out of the sums. Without them, a caller's release that proves this again
  // for dates gets lost in the calendar's arithmetic.
  proof {
    prove volume_of(members) <= max_volume
    comparison.entries_keep_the_sums(entries, members)
  }

  entries
}

// What the members that have one standing between `from` and `to` recorded in the period `side`.
pub spec fn Panel.subtotal(self, side: P, from: P, to: P, standing: Standing) -> Int {
  members = @amounts.get(side) else return 0
  members.entry_list()
    .sum(entry => if @standing(entry.key, from, to) == standing { entry.value } else { 0 })
}

// One reason's part, from the entries of the two periods.
fn Panel.gather_excluded(
  self,
  before: [Entry<M>],
  after: [Entry<M>],
  from: P,
  to: P,
  reason: Reason,
) -> Part<M> {
  proved require identical(before, @entries(:before, from, to))
    and identical(after, @entries(:after, from, to))
  claim never panics
  claim result.is_within_limit() and result.lists_each_once()
  claim every member: M {
    result.members.has(member) == (@reason(member, from, to) == reason)
  }

  claim result.before == @excluded_for(side: from, from, to, reason)
    and result.after == @excluded_for(side: to, from, to, reason)

  comparison.gather(
    @with_reason(before, :before, from, to, reason),
    @with_reason(after, :after, from, to, reason),
    :excluded,
  )
}

// Those of one side's entries that are excluded for this reason.
fn Panel.with_reason(
  self,
  entries: [Entry<M>],
  side: Side,
  from: P,
  to: P,
  reason: Reason,
) -> List<Entry<M>> {
  proved require identical(entries, @entries(side, from, to))
  claim comparison.has_each_member_once(result)
  claim comparison.volume_of(result) <= max_volume
  claim comparison.sum_of(result, :excluded)
    == @excluded_for(side.period(from, to), from, to, reason)
  claim every member: M {
    (@reason(member, from, to) == reason)
      == any entry in result { entry.member == member and entry.standing == :excluded }
  }

  entries.filter(
    entry => entry.standing == :excluded
      and @reason_to_sit_out(entry.member, from.number(), to.number()) == reason
  )
}

// What the members that are excluded for one reason between `from` and `to` recorded in `side`.
pub spec fn Panel.excluded_for(self, side: P, from: P, to: P, reason: Reason) -> Int {
  members = @amounts.get(side) else return 0
  members.entry_list()
    .sum(entry => if @reason(entry.key, from, to) == reason { entry.value } else { 0 })
}

proof fn Panel.reasons_share_the_exclusions(self, side: Side, from: P, to: P) {
  spec recorded_in = side.period(from, to)

  claim @subtotal(recorded_in, from, to, :excluded)
    == @excluded_for(recorded_in, from, to, :set_aside)
      + @excluded_for(recorded_in, from, to, :newcomer)
      + @excluded_for(recorded_in, from, to, :returning)
      + @excluded_for(recorded_in, from, to, :leaving)
}
