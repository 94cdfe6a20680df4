import local/like_for_like { Panel, Period, Record, Span }

// A member has 100 in this period and 110 in the next. This makes every call that README.md lists,
// and gives the change.
pub fn change<M: Key + Copy + Owned, P: Period>(member: M, from: P) -> Int {
  to = from.next() else panic("it has no next period")
  records = [
    Record<M, P> { member, period: from, amount: 100 },
    Record<M, P> { member, period: to, amount: 110 },
  ]

  var panel = Panel.new(records, wait: 1, returning: 1, leaving: 1)
  split = panel.compare(from, to)
  check(split.growth_percent() == 10.0 and split.continuing.change() == 10)
  check(panel.changes().map(each => each.change()) == [10])
  check(panel.index().map(point => point.reading) == [:start, :linked(110.0)])
  check(panel.rebased_index(from).map(point => point.reading) == [:level(100.0), :level(110.0)])
  check(panel.periods() == [from, to])
  check(panel.total(to) == 110 and panel.amount(member, from) == 100)
  check(panel.standing(member, from, to) == :continuing)

  panel.set_aside([Span<M, P> { member, first: to, last: none }])
  check(panel.reason(member, from, to) == :set_aside)
  check(panel.explain(from, to).part(:set_aside).change() == 10)
  change_in(panel, from, to)
}

// release.sh takes out the claim, unless it's given --with-claim.
fn change_in<M: Key + Copy + Owned, P: Period>(panel: Panel<M, P>, from: P, to: P) -> Int {
  claim result == panel.total(to) - panel.total(from)

  panel.compare(from, to).change()
}

fn check(is_right: Bool) {
  if not is_right { panic("an answer is wrong") }
}
