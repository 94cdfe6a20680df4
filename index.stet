// Links comparable changes into an index. `Step.next` decides whether a period is linked or broken,
// and `Chain.advance` works out the level that follows. Both kinds of index are made of those two.

import big
import ./comparison { Part }
import ./period { Period }

// The index's level in a base period, which is its first period and each one where it breaks.
pub const base_level = 100

// Why a period isn't linked to the one before. The first of these that applies is given.
pub table Break         | message: Str {
  no_comparable_members | "no members are comparable"
  negative_total        | "a comparable total is negative"
  growth_from_zero      | "the comparable members start from zero"
  // No ratio could lift it again, so linking would hide all later change.
  index_at_zero         | "the index had fallen to zero"
}

pub Break is Shown {
  fn text(self) -> Text { @message }
}

// A break has no level, so that one can't be plotted or compared with the last by mistake.
pub type Reading = start | linked(F64) | broken(Break)

// One period of an index. Two levels can be compared only if their points have the same base.
pub data Point<P: Period> { period: P, base: P, reading: Reading }

// The level has passed the largest F64, which is about 10^308.
pub data IndexOverflow {}

pub IndexOverflow is Shown {
  fn text(self) -> Text { "the index has grown too large for a floating-point number" }
}

// How a period follows the one before. A link has the comparable totals, before and after.
internal type Link = start | linked(Int, Int) | broken(Break)

// One period of an index, before its level is worked out. A run is the periods from the first, or
// from a break, up to the next break. `start` is the position where this period's run begins.
internal data Step<P: Period> {
  period: P,
  start: Int,
  link: Link,

  // The exact level against the start of the run, which only proofs see.
  level: ProofOnly<Fraction>,
}

internal fn Step.begin_run(period: P, at: Int, link: Link) -> Step<P> {
  Step { period, start: at, link, level: proof_only(Fraction { top: 100, bottom: 1 }) }
}

internal fn Step.is_at_zero(self) -> Bool { @link is :linked(_, 0) }

// Links the following period, whose position is `at`, or else begins a new run there.
internal fn Step.next<P: Period, M: Owned>(
  self,
  period: P,
  at: Int,
  comparable: Part<M>,
) -> Step<P> {
  spec before = comparable.before
  spec after = comparable.after

  proved require @is_at_zero() == (@level.top == 0)

  // When no members are comparable the index shows that, and invents no link.
  claim (result.link is :broken(:no_comparable_members)) == comparable.members.is_empty()

  // Only the comparable totals move the level, and nothing of it is kept past a break.
  claim result.period == period
    and match @level.break_for(comparable.members.is_empty(), before, after) {
      some(reason) => result.link == :broken(reason)
        and result.start == at
        and result.level == Fraction { top: 100, bottom: 1 }
      none => result.link == :linked(before, after)
        and result.start == @start
        and result.level == @level.times(after, before)
    }

  if @reason_to_break(comparable) is some(reason) {
    return Step.begin_run(period, at, :broken(reason))
  }

  Step {
    period,
    start: @start,
    link: :linked(comparable.before, comparable.after),
    level: proof_only(@level.times(after, before)),
  }
}

fn Step.reason_to_break<P: Period, M: Owned>(self, comparable: Part<M>) -> Break? {
  if comparable.members.is_empty() { return :no_comparable_members }
  if comparable.before < 0 or comparable.after < 0 { return :negative_total }
  if comparable.before == 0 { return :growth_from_zero }
  if @is_at_zero() { :index_at_zero } else { none }
}

// `level` is the step's level against `base`, which only a linked period shows.
internal fn Step.point(self, base: P, level: F64) -> Point<P> {
  Point {
    period: @period,
    base,
    reading: match @link {
      :start => :start
      :linked(_, _) => :linked(level)
      :broken(reason) => :broken(reason)
    },
  }
}

// A level, which is exactly `total * numerator / denominator`, so rounding errors never add up.
// `total` is kept out of the fraction, which then only has to grow when the comparable members
// change.
internal type Chain {
  total: Int,
  numerator: big.Integer,
  denominator: big.Integer,

  // The same level as a plain product of the links, which only proofs see.
  internal readonly level: ProofOnly<Fraction>,
}
  claim @denominator.value() > 0 and @numerator.value() > 0 and @total >= 0
  claim @level.bottom > 0 and @level.equals(@total * @numerator.value(), @denominator.value())
  claim (@level.top == 0) == (@total == 0)

internal fn Chain.new() -> Chain {
  claim result.level == Fraction { top: 100, bottom: 1 }

  Chain {
    total: base_level,
    numerator: big.Integer.from_int(1),
    denominator: big.Integer.from_int(1),
    level: proof_only(Fraction { top: base_level, bottom: 1 }),
  }
}

// Multiplies the level by a link's `after / before`, or starts again from the base level where
// there's no link. It gives the nearest F64 to the new level.
internal fn Chain.advance(edit self, link: Link) -> F64 fails IndexOverflow {
  proved require if link is :linked(before, after) { before > 0 and after >= 0 and @level.top != 0 }

  // The level stays exact, and is rounded once. A base reads exactly 100.
  claim if link is :linked(before, after) {
    @level == (old @level).times(after, before)
      and if succeeds { @level.rounds_to(result) } else { @level.rounds_to(none) }
  } else {
    @level == Fraction { top: 100, bottom: 1 } and succeeds and result == 100.0
  }

  :linked(before, after) = link else {
    self = Chain.new()
    return F64(base_level)
  }

  @scale(before, after)
  @rounded()
}

fn Chain.scale(edit self, before: Int, after: Int) {
  proved require before > 0 and after >= 0 and @total > 0
  claim @level == (old @level).times(after, before)

  if before != @total {
    @numerator = @numerator.mul_int(@total)
    @denominator = @denominator.mul_int(before)
  }

  @total = after
  @level = proof_only(@level.times(after, before))
}

fn Chain.rounded(self) -> F64 fails IndexOverflow {
  claim if succeeds { @level.rounds_to(result) } else { @level.rounds_to(none) }

  @numerator.mul_int(@total).divide_to_float(@denominator) else fail IndexOverflow {}
}

// An exact level, for claims.
internal spec data Fraction { top: Int, bottom: Int }

internal spec fn Fraction.equals(self, top: Int, bottom: Int) -> Bool {
  @top * bottom == top * @bottom
}

internal spec fn Fraction.is_same_as(self, other: Fraction) -> Bool {
  @bottom > 0 and other.bottom > 0 and @equals(other.top, other.bottom)
}

internal spec fn Fraction.times(self, top: Int, bottom: Int) -> Fraction {
  Fraction { top: @top * top, bottom: @bottom * bottom }
}

// What this level reads if the level `base` is taken as 100.
internal spec fn Fraction.against(self, base: Fraction) -> Fraction {
  Fraction { top: 100 * @top * base.bottom, bottom: @bottom * base.top }
}

// Why an index at this level can't be linked by comparable members that have these totals.
internal spec fn Fraction.break_for(self, is_empty: Bool, before: Int, after: Int) -> Break? {
  if is_empty { return :no_comparable_members }
  if min(before, after) < 0 { return :negative_total }
  if before == 0 { return :growth_from_zero }
  if @top == 0 { :index_at_zero } else { none }
}

// `divide_to_float` gives this for two numbers in this ratio. That's the nearest F64, or none if
// it's too large for one.
internal spec fn Fraction.rounds_to(self, rounded: F64?) -> Bool {
  any top: big.Integer, bottom: big.Integer {
    bottom.value() > 0
      and @equals(top.value(), bottom.value())
      and identical(top.divide_to_float(bottom), rounded)
  }
}
