// Separates real change from changing membership in period-by-period records. It compares only the
// members that are present on both sides, and chains those comparisons into an index.
//
// This file has what a caller can do, and each call's claims say what a caller can rely on. The
// workings, and the terms that the claims use, are in the parts in panel/.
//
// Throughout the package, a helper that modules share is `internal`, and `pub` is for what callers
// can reach. Their releases depend on that: each has to prove any `proved require` on a `pub fn`,
// even in a private module, for its own types. test/release.sh fails if there's one.

pub module

part panel/sitting_out, panel/comparing, panel/chaining, panel/rebasing

import ./absences
import ./comparison { Entry }
import ./index { Chain, Fraction, Step }
import ./intake { has_duplicate, is_misnumbered, names_first_fault, sum_in, volume, volume_of }
import ./numbering { are_in_step, is_well_numbered }
import ./period
import ./rebase
import ./schedule { Schedule }
import ./span
import ./timeline { is_timeline }

pub trait Period = period.Period
pub type Record<M: Key + Copy + Owned, P: Period> = intake.Record<M, P>
pub type Problem = intake.Problem
pub type Span<M: Key + Copy + Owned, P: Period> = span.Span<M, P>
pub type SpanProblem = span.SpanProblem
pub type Standing = comparison.Standing
pub type Reason = comparison.Reason
pub type Part<M: Owned> = comparison.Part<M>
pub type Comparison<M: Owned, P: Period> = comparison.Comparison<M, P>
pub type Explanation<M: Owned> = comparison.Explanation<M>
pub type Point<P: Period> = index.Point<P>
pub type Reading = index.Reading
pub type Break = index.Break
pub type IndexOverflow = index.IndexOverflow
pub type RebasedPoint<P: Period> = rebase.RebasedPoint<P>
pub type RebasedReading = rebase.RebasedReading
pub type BaseProblem = rebase.BaseProblem

// The most that one period's amounts may add up to, ignoring their signs.
pub const max_volume = intake.max_volume

// The other claims take the limit from the code, so this holds it to the one that users are told.
claim max_volume == (1 << 62) - 1 and intake.max_volume == max_volume

// The index's level in its first period, and in each one where it breaks.
pub const base_level = index.base_level

// A set of records, arranged so that their periods can be compared.
pub type Panel<M: Key + Copy + Owned, P: Period> {
  wait: Size,
  amounts: Map<P, Map<M, Int>>,

  // The number of the earliest period in the records, and of each member's own earliest period.
  start: Int?,
  first_seen: Map<M, Int>,

  // The periods that members sit out, besides their wait.
  spans: Schedule<M>,
  returning: Schedule<M>,
  leaving: Schedule<M>,
}
  // This is what keeps every sum, and the difference between any two, inside an Int.
  claim every _, members in @amounts { volume_of(members) <= max_volume }

  // And this keeps the periods in order, whatever their type.
  claim are_in_step(@amounts.keys())

// The records can be in any order. A newcomer sits out `wait` periods, counting from its first
// record, so with a wait of 1 its opening period is never compared with a later one. The members of
// the earliest period aren't newcomers.
//
// Any member sits out `returning` periods each time that it comes back from an absence, counting
// from its return. It also sits out the last `leaving` periods before each absence, whether or not
// it comes back. Nobody leaves in the latest period.
pub fn Panel.new(
  records: [Record<M, P>],
  wait: Size,
  returning: Size = 0,
  leaving: Size = 0,
) -> Panel<M, P> fails Problem {
  spec has_bad_amount = has_duplicate(records)
    or any record in records { volume(records, record.period) > max_volume }

  claim never panics
  claim fails
    == (has_bad_amount or any record in records { is_misnumbered(records, record.period) })
  claim if fails Problem(problem) {
    names_first_fault(problem, records) and (problem is :misnumbered(_)) == not has_bad_amount
  }

  claim if fails Problem.misnumbered(at) {
    every earlier in records[..at] { earlier.period != records[at].period }
  }

  // What follows a record, even the latest, is never taken for that period or an earlier one, and
  // never skips a number. So a span that starts there can't reach back over the record.
  claim if succeeds {
    every record in records {
      if record.period.next() is some(next) { next.number() == record.period.number() + 1 }
    }
  }

  // A type of period that keeps the trait's rules is never the reason.
  claim if is_well_numbered<P>() { fails == has_bad_amount }

  // The panel has each record, once, and nothing else.
  claim if succeeds {
    every record in records { result.amount(record.member, record.period) == record.amount }
  }

  claim if succeeds {
    every member: M, period: P {
      if result.amount(member, period) is not none {
        any record in records { record.member == member and record.period == period }
      }
    }
  }

  claim if succeeds {
    every period: P { result.total(period) == sum_in(records, period) }
  }

  claim if succeeds {
    every period: P {
      result.recorded_periods().has(period) == any record in records { record.period == period }
    }
  }

  // A member's wait is over just when one of its records is old enough, or is among the earliest.
  claim if succeeds {
    every member: M, number: Int {
      result.has_waited(member, number) == any record in records {
        record.member == member
          and (record.period.number() + wait <= number
            or every other in records { record.period.number() <= other.period.number() })
      }
    }
  }

  // Nobody is set aside yet, and the counts apply around each absence in the records.
  claim if succeeds {
    every member: M, number: Int { not result.spans.has(member, number) }
  }

  claim if succeeds {
    every member: M, number: Int {
      result.returning.has(member, number)
        == absences.is_returning(records, returning, member, number)
    }
  }

  claim if succeeds {
    every member: M, number: Int {
      result.leaving.has(member, number) == absences.is_leaving(records, leaving, member, number)
    }
  }

  claim if succeeds {
    every member: M {
      result.knows(member) == any record in records { record.member == member }
    }
  }

  amounts = intake.amounts_by_period(records)
  prove every record in records { amounts.keys().has(record.period) }
  if numbering.find_misnumbered(amounts.keys()) is some(faulty) {
    at = records.find_where(record => record.period == faulty) else panic("it's a recorded period")
    fail Problem.misnumbered(at)
  }

  start = records.map(record => record.period.number()).min()
  first_seen = intake.first_periods(records)
  prove every member, first in first_seen {
    any record in records {
      record.member == member
        and record.period.number() == first
        and (first == start) == every other in records { first <= other.period.number() }
    }
  }

  Panel {
    wait,
    amounts,
    start,
    spans: Schedule.new([]),
    returning: absences.after_returns(records, first_seen, returning),
    leaving: absences.before_leavings(records, leaving),
    first_seen,
  }
}

// Has members sit out these spans, as well as any that were set aside before. They can be in any
// order, and may overlap or reach beyond the records. If one is refused, none is set aside.
pub fn Panel.set_aside(edit self, spans: [Span<M, P>]) fails SpanProblem {
  claim never panics
  claim fails == any given in spans { given.is_backward() or not @knows(given.member) }
  claim if fails SpanProblem(problem) {
    match problem {
      :ends_before_start(at) => @accepts_before(spans, at) and spans[at].is_backward()
      :unknown_member(at) =>
        @accepts_before(spans, at) and not spans[at].is_backward() and not @knows(spans[at].member)
    }
  }

  claim if fails { identical(self, old self) }
  claim identical(self, Panel { ..old self, spans: @spans })
  claim if succeeds {
    every member: M, number: Int {
      @spans.has(member, number)
        == ((old @spans).has(member, number)
          or any given in spans { given.member == member and given.covers(number) })
    }
  }

  for at, given in spans {
    stretch = given.stretch()
    if stretch.last < stretch.first { fail SpanProblem.ends_before_start(at) }
    if not @first_seen.has(given.member) { fail SpanProblem.unknown_member(at) }
  }

  @spans.add(spans.map(given => (given.member, given.stretch())))
}

// What a member recorded in a period, or none if it was absent.
pub fn Panel.amount(self, member: M, period: P) -> Int? {
  members = try @amounts.get(period)
  members.get(member)
}

// The sum of all of a period's records, which is 0 if it has none.
pub fn Panel.total(self, period: P) -> Int {
  claim never panics
  claim -max_volume <= result <= max_volume

  members = @amounts.get(period) else return 0
  proof intake.sum_stays_within_volume(
    members.values(),
    amount => amount,
    amount => max(amount, -amount),
  )
  members.values().sum()
}

// The periods from the earliest record to the latest, in order. A run of periods that have no
// records is listed once, as the first of them.
pub fn Panel.periods(self) -> List<P> {
  claim is_timeline(result, @recorded_periods())

  timeline.timeline(@amounts.keys())
}

// The periods that have at least one record.
pub spec fn Panel.recorded_periods(self) -> [P] { @amounts.keys() }

// Splits the change between any two periods, such as a month and the same month a year later. A
// period with no records has no members. A member is comparable only if it sits out neither period.
pub fn Panel.compare(self, from: P, to: P) -> Comparison<M, P> {
  claim never panics
  claim result.from == from and result.to == to
  claim result.before == @total(from) and result.after == @total(to)
  claim result.adds_up()
  claim result.is_within_limit()
  claim result.change() == @total(to) - @total(from)
  claim result.change()
    == result.continuing.change()
      + result.arrivals.change()
      + result.departures.change()
      + result.exclusions.change()

  // One standing decides both where a member is listed and where each of its amounts goes.
  claim every standing: Standing, member: M {
    result.part(standing).members.has(member) == (@standing(member, from, to) == standing)
  }

  claim every standing: Standing { result.part(standing).lists_each_once() }

  // What a member records while it sits out never passes for real change, on either side.
  claim every member in result.continuing.members {
    not @sits_out(member, from) and not @sits_out(member, to)
  }

  claim every standing: Standing {
    result.part(standing).before == @subtotal(side: from, from, to, standing)
      and result.part(standing).after == @subtotal(side: to, from, to, standing)
  }

  before = @entries(:before, from, to)
  after = @entries(:after, from, to)
  proof comparison.standings_share_the_sum(before)
  proof comparison.standings_share_the_sum(after)
  Comparison {
    from,
    to,
    before: @total(from),
    after: @total(to),
    continuing: comparison.gather(before, after, :continuing),
    arrivals: comparison.gather(before, after, :arrival),
    departures: comparison.gather(before, after, :departure),
    exclusions: comparison.gather(before, after, :excluded),
  }
}

// Compares each of `periods()` with the one before it.
pub fn Panel.changes(self) -> List<Comparison<M, P>> {
  claim never panics
  claim every split in result { split.is_within_limit() }
  claim result.size == max(@periods().size - 1, 0)
  claim every at, split in result {
    identical(split, @compare(@periods()[at], @periods()[at + 1]))
  }

  periods = @periods()
  var changes = List<Comparison<M, P>>()
  for at in 1..periods.size { changes.push(@compare(periods[at - 1], periods[at])) }
  changes
}

// Where a member stands between two periods, or none if it's in neither.
pub fn Panel.standing(self, member: M, from: P, to: P) -> Standing? {
  spec was_present = @amount(member, from) is not none
  spec is_present = @amount(member, to) is not none

  claim (result == :arrival) == (is_present and not was_present)
  claim (result == :departure) == (was_present and not is_present)
  claim (result == :continuing or result == :excluded) == (was_present and is_present)
  claim (result == :continuing)
    == (was_present and is_present and not @sits_out(member, from) and not @sits_out(member, to))

  match (@amount(member, from) is not none, @amount(member, to) is not none) {
    (false, false) => none
    (false, true) => :arrival
    (true, false) => :departure
    (true, true) => if @reason_to_sit_out(member, from.number(), to.number()) is none {
      :continuing
    } else {
      :excluded
    }
  }
}

// Why a member is an exclusion between two periods, or none if it isn't one.
pub fn Panel.reason(self, member: M, from: P, to: P) -> Reason? {
  claim never panics
  claim (result is not none) == (@standing(member, from, to) == :excluded)
  claim if result is some(given) {
    (@applies(given, member, from) or @applies(given, member, to)) and every earlier: Reason {
      if Int(earlier) < Int(given) {
        not @applies(earlier, member, from) and not @applies(earlier, member, to)
      }
    }
  }

  if @amount(member, from) is none or @amount(member, to) is none { return none }
  @reason_to_sit_out(member, from.number(), to.number())
}

// Splits `compare(from, to).exclusions` by reason. The members keep their order.
pub fn Panel.explain(self, from: P, to: P) -> Explanation<M> {
  spec exclusions = @compare(from, to).exclusions

  claim never panics
  claim every reason: Reason { result.part(reason).is_within_limit() }
  claim exclusions.before
    == result.set_aside.before
      + result.newcomer.before
      + result.returning.before
      + result.leaving.before
  claim exclusions.after
    == result.set_aside.after
      + result.newcomer.after
      + result.returning.after
      + result.leaving.after

  // One reason decides both where a member is listed and where each of its amounts goes.
  claim every reason: Reason, member: M {
    result.part(reason).members.has(member) == (@reason(member, from, to) == reason)
  }

  claim every reason: Reason { result.part(reason).lists_each_once() }
  claim every reason: Reason {
    result.part(reason).before == @excluded_for(side: from, from, to, reason)
      and result.part(reason).after == @excluded_for(side: to, from, to, reason)
  }

  before = @entries(:before, from, to)
  after = @entries(:after, from, to)
  proof @reasons_share_the_exclusions(:before, from, to)
  proof @reasons_share_the_exclusions(:after, from, to)
  Explanation {
    set_aside: @gather_excluded(before, after, from, to, :set_aside),
    newcomer: @gather_excluded(before, after, from, to, :newcomer),
    returning: @gather_excluded(before, after, from, to, :returning),
    leaving: @gather_excluded(before, after, from, to, :leaving),
  }
}

// Chains the continuing members' changes into an index, with a point for each of `periods()`.
pub fn Panel.index(self) -> List<Point<P>> fails IndexOverflow {
  // The long division in `big` is recursive.
  claim never panics except ["deep recursion"]
  claim if succeeds {
    result.size == @periods().size and every at, point in result { point.period == @periods()[at] }
  }

  claim if succeeds {
    every at in 1..result.size { @breaks_rightly(result[at - 1], result[at]) }
  }

  claim if succeeds and result.first() is some(point) {
    point.reading is :start and point.base == point.period
  }

  // Every reading follows from what the comparable members recorded, and from nothing else.
  claim if succeeds {
    every at in 1..result.size { @reads_rightly(@periods(), at, result[at].reading) }
  }

  claim if fails {
    any at in 1..@periods().size { @exact_level(@periods(), at).rounds_to(none) }
  }

  // No link jumps a gap in the records.
  claim if succeeds {
    every at in 1..result.size {
      if result[at].reading is :linked(_) {
        result[at].period.number() == result[at - 1].period.number() + 1
      }
    }
  }

  periods = @periods()
  first = periods.first() else return []
  var step = Step.begin_run(first, 0, :start), chain = Chain.new()
  var points: List<Point<P>> = [Point { period: first, base: first, reading: :start }]
  for at in 1..periods.size {
    invariant @is_step(periods, at - 1, step) and chain.level == step.level
    invariant points.size == at and points[at - 1].base == periods[step.start]
    invariant every done, point in points { point.period == periods[done] }
    invariant every done in 1..at { @breaks_rightly(points[done - 1], points[done]) }
    invariant every done in 1..at { @reads_rightly(periods, done, points[done].reading) }

    step = @step_after(step, periods, at)
    point = step.point(base: periods[step.start], level: chain.advance(step.link))
    prove @reads_rightly(periods, at, point.reading)
    points.push(point)
  }

  points
}

// The index with `base` reading 100, with a point for each of `periods()`. No level reaches across
// a break, so the periods beyond one keep the base and the level that `index()` gives them.
pub fn Panel.rebased_index(self, base: P) -> List<RebasedPoint<P>>
    fails BaseProblem | IndexOverflow {
  spec listed = @periods()

  claim never panics except ["deep recursion"]
  claim (fails BaseProblem.no_records) == not @recorded_periods().has(base)
  claim every chosen in 0..listed.size {
    if listed[chosen] == base and @recorded_periods().has(base) {
      (fails BaseProblem.index_at_zero)
        == (@exact_level(listed, chosen).top == 0
          or (not @is_linked(listed, chosen) and @total(base) <= 0))
    }
  }

  claim every chosen in 0..listed.size {
    if listed[chosen] == base and fails IndexOverflow(_) {
      any at in 0..listed.size { @rebased_level(listed, chosen, at).rounds_to(none) }
    }
  }

  claim if succeeds {
    result.size == listed.size and every at, point in result { point.period == listed[at] }
  }

  // Every base and reading follows from the exact levels of `index()`, and from nothing else.
  claim if succeeds {
    every chosen in 0..listed.size {
      if listed[chosen] == base {
        every at, point in result { @is_rebased_rightly(listed, chosen, at, point) }
      }
    }
  }

  // The chosen period is there, and reads exactly 100.
  claim if succeeds {
    any point in result {
      point.period == base and point.base == base and match point.reading {
        :level(level) => level == 100.0
        :broken(_, level) => level == 100.0
      }
    }
  }

  // It never does so unless it has a positive total, or another period is measured against it.
  claim if succeeds {
    @total(base) > 0 or any point in result { point.period != base and point.base == base }
  }

  // Where nobody is comparable a break shows, and no base is shared across any break.
  claim if succeeds {
    every at in 1..result.size {
      (result[at].reading is :broken(:no_comparable_members, _))
        == every member: M { @standing(member, listed[at - 1], listed[at]) != :continuing }
    }
  }

  claim if succeeds {
    every at in 1..result.size {
      if result[at].reading is :broken(_, _) {
        every earlier in 0..at {
          every later in at..result.size { result[earlier].base != result[later].base }
        }
      }
    }
  }

  if not @amounts.has(base) { fail BaseProblem.no_records }
  periods = @periods()
  chosen = periods.find(base) else panic("it's a recorded period")

  // The period is listed only once, so `chosen` is the position that the claims speak of.
  proof numbering.rising_periods_are_distinct(periods)
  prove every at in 0..periods.size { (periods[at] == base) == (at == chosen) }

  steps = @steps(periods)
  if steps[chosen].is_at_zero() or (rebase.stands_alone(steps, chosen) and @total(base) <= 0) {
    fail BaseProblem.index_at_zero
  }

  // What `rebase` claims of the steps is what's claimed here of the records.
  prove every at in 0..steps.size {
    rebase.base_for(steps, chosen, at) == @base_for(periods, chosen, at)
      and rebase.rebased_level(steps, chosen, at) == @rebased_level(periods, chosen, at)
  }

  points = rebase.points(steps, chosen)
  prove every at, point in points { @is_rebased_rightly(periods, chosen, at, point) }
  prove every at in 1..points.size {
    (points[at].reading is :broken(:no_comparable_members, _))
      == (@break_at(periods, at) == :no_comparable_members)
  }

  points
}
