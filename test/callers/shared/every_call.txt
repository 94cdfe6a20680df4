import local/like_for_like { Panel, Period, Record, Span }
import ./change

// A member has 100 in this period and 110 in the next. This makes every call that README.md lists,
// and panics if an answer is wrong.
pub fn check<M: Key + Copy + Owned, P: Period>(member: M, from: P) {
  to = from.next() else panic("it has no next period")
  records = [
    Record<M, P> { member, period: from, amount: 100 },
    Record<M, P> { member, period: to, amount: 110 },
  ]

  var panel = Panel.new(records, wait: 1, returning: 1, leaving: 1)
  split = panel.compare(from, to)
  insist(split.growth_percent() == 10.0 and split.continuing.change() == 10)
  insist(panel.changes().map(each => each.change()) == [10])
  insist(panel.index().map(point => point.reading) == [:start, :linked(110.0)])
  insist(panel.rebased_index(from).map(point => point.reading) == [:level(100.0), :level(110.0)])
  insist(panel.periods() == [from, to])
  insist(panel.total(to) == 110 and panel.amount(member, from) == 100)
  insist(panel.standing(member, from, to) == :continuing)

  panel.set_aside([Span<M, P> { member, first: to, last: none }])
  insist(panel.reason(member, from, to) == :set_aside)
  insist(panel.explain(from, to).part(:set_aside).change() == 10)
  insist(change.between(panel, from, to) == 10)
}

pub fn insist(holds: Bool) {
  if not holds { panic("an answer is wrong") }
}
