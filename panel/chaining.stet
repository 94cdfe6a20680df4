// How the records give the index's steps, and what the claims say that the index has to read.

part of like_for_like

// The step for `periods[at]`, given the one before it.
fn Panel.step_after(self, earlier: Step<P>, periods: [P], at: Int) -> Step<P> {
  proved require 1 <= at < periods.size and @is_step(periods, at - 1, earlier)
  claim never panics
  claim @is_step(periods, at, result)
  claim (result.link is :broken(:no_comparable_members))
    == @compare(periods[at - 1], periods[at]).continuing.members.is_empty()

  // This is `@compare(from, to).continuing`, without the work of the other three parts.
  (from, to) = (periods[at - 1], periods[at])
  (before, after) = (@entries(:before, from, to), @entries(:after, from, to))
  comparable = comparison.gather(before, after, :continuing)
  prove if not comparable.members.is_empty() {
    @standing(comparable.members[0], from, to) == :continuing
  }

  // The part is empty just when nobody is comparable, so the claims and the step agree on where the
  // index breaks.
  prove @break_between(from, to, earlier.level)
    == earlier.level.break_for(comparable.members.is_empty(), comparable.before, comparable.after)
  earlier.next(to, at, comparable)
}

// All of the steps, which a chosen base needs before it can give any level. `index()` takes them
// one at a time instead, so that it can stop at the first level that's too large.
fn Panel.steps(self, periods: [P]) -> List<Step<P>> {
  claim never panics
  claim result.size == periods.size and rebase.are_chained(result)
  claim every at, step in result { @is_step(periods, at, step) }

  first = periods.first() else return []
  var steps: List<Step<P>> = [Step.begin_run(first, 0, :start)]
  for at in 1..periods.size {
    invariant steps.size == at and rebase.are_chained(steps)
    invariant every done, step in steps { @is_step(periods, done, step) }

    steps.push(@step_after(steps[at - 1], periods, at))
  }

  steps
}

// The step says of `periods[at]` what the records do.
spec fn Panel.is_step(self, periods: [P], at: Int, step: Step<P>) -> Bool {
  0 <= at < periods.size
    and step.period == periods[at]
    and step.start == @run_start(periods, at)
    and step.level == @exact_level(periods, at)
    and step.is_at_zero() == (step.level.top == 0)
    and match step.link {
      :start => at == 0
      :broken(reason) => @break_at(periods, at) == reason
      :linked(before, after) => at >= 1
        and @break_at(periods, at) is none
        and before == @subtotal(side: periods[at - 1], periods[at - 1], periods[at], :continuing)
        and after == @subtotal(side: periods[at], periods[at - 1], periods[at], :continuing)
    }
}

// The index at `periods[at]`, before it's rounded. It's the base level times the comparable
// members' ratio in each link since the last break.
spec fn Panel.exact_level(self, periods: [P], at: Int) -> Fraction {
  claim result.top >= 0 and result.bottom > 0

  if not (1 <= at < periods.size) { return Fraction { top: 100, bottom: 1 } }
  (from, to) = (periods[at - 1], periods[at])
  earlier = @exact_level(periods, at - 1)
  if @break_between(from, to, earlier) is not none { return Fraction { top: 100, bottom: 1 } }
  earlier.times(
    @subtotal(side: to, from, to, :continuing),
    @subtotal(side: from, from, to, :continuing),
  )
}

// Why an index that stands at `level` in the period `from` can't be linked to `to`.
spec fn Panel.break_between(self, from: P, to: P, level: Fraction) -> Break? {
  level.break_for(
    is_empty: every member: M { @standing(member, from, to) != :continuing },
    before: @subtotal(side: from, from, to, :continuing),
    after: @subtotal(side: to, from, to, :continuing),
  )
}

// Why `index()` breaks at `periods[at]`, if it does.
spec fn Panel.break_at(self, periods: [P], at: Int) -> Break? {
  if not (1 <= at < periods.size) { return none }
  @break_between(periods[at - 1], periods[at], @exact_level(periods, at - 1))
}

// The position of the base that `index()` gives `periods[at]`, which is the latest break, or
// else 0.
spec fn Panel.run_start(self, periods: [P], at: Int) -> Int {
  claim 0 <= result <= max(at, 0)

  if at <= 0 { return 0 }
  if @break_at(periods, at) is none { @run_start(periods, at - 1) } else { at }
}

// A point shows that nobody is comparable just when that's so, and it keeps the base of the point
// before only if it's linked to it.
pub spec fn Panel.breaks_rightly(self, earlier: Point<P>, point: Point<P>) -> Bool {
  (point.reading is :broken(:no_comparable_members))
      == @compare(earlier.period, point.period).continuing.members.is_empty()
    and point.base == if point.reading is :linked(_) { earlier.base } else { point.period }
}

// The reading at `periods[at]` is the reason to break if there's one, or else the level, rounded.
spec fn Panel.reads_rightly(self, periods: [P], at: Int, reading: Reading) -> Bool {
  if not (1 <= at < periods.size) { return false }
  match @break_between(periods[at - 1], periods[at], @exact_level(periods, at - 1)) {
    some(reason) => reading is :broken(given) and given == reason
    none => reading is :linked(level) and @exact_level(periods, at).rounds_to(level)
  }
}
