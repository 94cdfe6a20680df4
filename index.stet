// Links comparable changes into an index, and decides where it has to break.

import big
import ./comparison { Comparison, Part }
import ./period { Period }

// The index's level in a base period, which is its first period and each one where it breaks.
pub const base_level = 100

// Why a period isn't linked to the one before. The first of these that applies is given.
pub table Break         | message: Str {
  no_comparable_members | "no members are comparable"
  negative_total        | "a comparable total is negative"
  growth_from_zero      | "the comparable members start from zero"
  // No ratio could lift it again, so linking would hide all later change.
  index_at_zero         | "the index had fallen to zero"
}

pub Break is Shown {
  fn text(self) -> Text { @message }
}

// A break has no level, so that one can't be plotted or compared with the last by mistake.
pub type Reading = start | linked(F64) | broken(Break)

// One period of an index. Two levels can be compared only if their points have the same base.
pub data Point<P: Period> { period: P, base: P, reading: Reading }

// The level has passed the largest F64, which is about 10^308.
pub data IndexOverflow {}

pub IndexOverflow is Shown {
  fn text(self) -> Text { "the index has grown too large for a floating-point number" }
}

// The index since its latest base. Its level is exactly `total * numerator / denominator`, so
// rounding errors never add up. `total` is kept out of the fraction, which then only has to grow
// when the comparable members change.
pub type Chain<P: Period> {
  pub readonly base: P,
  total: Int,
  numerator: big.Integer,
  denominator: big.Integer,

  // The same level as a plain product of the links, which only proofs see.
  pub readonly level: ProofOnly<Fraction>,
}
  claim @denominator.value() > 0 and @numerator.value() > 0 and @total >= 0
  claim @level.bottom > 0 and @level.equals(@total * @numerator.value(), @denominator.value())
  claim (@level.top == 0) == (@total == 0)

pub fn Chain.new(base: P) -> Chain<P> {
  claim result.base == base and result.is_at_base_level()
  claim result.level == Fraction { top: 100, bottom: 1 }

  Chain {
    base,
    total: base_level,
    numerator: big.Integer.from_int(1),
    denominator: big.Integer.from_int(1),
    level: proof_only(Fraction { top: base_level, bottom: 1 }),
  }
}

// Links the next change, or else starts again from its later period.
pub fn Chain.advance<P: Period, M: Owned>(edit self, split: Comparison<M, P>) -> Point<P>
    fails IndexOverflow {
  spec comparable = split.continuing

  claim if succeeds { result.period == split.to and result.base == @base }
  claim if comparable.members.is_empty() { succeeds }
  claim if succeeds {
    (result.reading is :broken(:no_comparable_members)) == comparable.members.is_empty()
  }

  claim if succeeds {
    (result.reading is :linked(_))
      == (not comparable.members.is_empty()
        and comparable.before > 0
        and comparable.after >= 0
        and old @total > 0)
  }

  // Only the comparable totals move the level, and nothing of it is kept past a break.
  claim if succeeds {
    if result.reading is :linked(_) {
      @base == old @base and @is_scaled(old self, comparable.before, comparable.after)
    } else {
      @base == split.to and @is_at_base_level()
    }
  }

  // The reading is the reason to break if there's one, or else the exact level, rounded once.
  spec scaled = (old @level).times(comparable.after, comparable.before)
  claim match (old @level).break_for(
    comparable.members.is_empty(),
    comparable.before,
    comparable.after,
  ) {
    some(reason) => succeeds
      and result.reading == :broken(reason)
      and @level == Fraction { top: 100, bottom: 1 }
    none => if succeeds {
      result.reading is :linked(level) and scaled.rounds_to(level) and @level == scaled
    } else {
      scaled.rounds_to(none)
    }
  }

  if reason_to_break(split.continuing, is_at_zero: @total == 0) is some(reason) {
    self = Chain.new(split.to)
    return Point { period: split.to, base: @base, reading: :broken(reason) }
  }

  @link(split.continuing.before, split.continuing.after)
  Point { period: split.to, base: @base, reading: :linked(@rounded()) }
}

// The nearest F64 to the level.
internal fn Chain.rounded(self) -> F64 fails IndexOverflow {
  claim if succeeds { @level.rounds_to(result) } else { @level.rounds_to(none) }

  @numerator.mul_int(@total).divide_to_float(@denominator) else fail IndexOverflow {}
}

internal fn reason_to_break<M: Owned>(comparable: Part<M>, is_at_zero: Bool) -> Break? {
  if comparable.members.is_empty() { return :no_comparable_members }
  if comparable.before < 0 or comparable.after < 0 { return :negative_total }
  if comparable.before == 0 { return :growth_from_zero }
  if is_at_zero { :index_at_zero } else { none }
}

// Multiplies the level by `after / before`.
internal fn Chain.link(edit self, before: Int, after: Int) {
  proved require before > 0 and after >= 0 and @total > 0
  claim @base == old @base and @is_scaled(old self, before, after)
  claim @level == (old @level).times(after, before)

  if before != @total {
    @numerator = @numerator.mul_int(@total)
    @denominator = @denominator.mul_int(before)
  }

  @total = after
  @level = proof_only(@level.times(after, before))
}

pub spec fn Chain.is_at_base_level(self) -> Bool {
  @total * @numerator.value() == 100 * @denominator.value()
}

// This level is the earlier one times `after / before`, with the fractions multiplied out.
pub spec fn Chain.is_scaled(self, earlier: Chain<P>, before: Int, after: Int) -> Bool {
  @total * @numerator.value() * earlier.denominator.value() * before
    == earlier.total * earlier.numerator.value() * @denominator.value() * after
}

// An exact level, for claims.
pub spec data Fraction { top: Int, bottom: Int }

pub spec fn Fraction.equals(self, top: Int, bottom: Int) -> Bool { @top * bottom == top * @bottom }

pub spec fn Fraction.is_same_as(self, other: Fraction) -> Bool {
  @bottom > 0 and other.bottom > 0 and @equals(other.top, other.bottom)
}

pub spec fn Fraction.times(self, top: Int, bottom: Int) -> Fraction {
  Fraction { top: @top * top, bottom: @bottom * bottom }
}

// What this level reads if the level `base` is taken as 100.
pub spec fn Fraction.against(self, base: Fraction) -> Fraction {
  Fraction { top: 100 * @top * base.bottom, bottom: @bottom * base.top }
}

// Why an index at this level can't be linked by comparable members that have these totals.
pub spec fn Fraction.break_for(self, is_empty: Bool, before: Int, after: Int) -> Break? {
  if is_empty { return :no_comparable_members }
  if min(before, after) < 0 { return :negative_total }
  if before == 0 { return :growth_from_zero }
  if @top == 0 { :index_at_zero } else { none }
}

// `divide_to_float` gives this for two numbers in this ratio. That's the nearest F64, or none if
// it's too large for one.
pub spec fn Fraction.rounds_to(self, rounded: F64?) -> Bool {
  any top: big.Integer, bottom: big.Integer {
    bottom.value() > 0
      and @equals(top.value(), bottom.value())
      and identical(top.divide_to_float(bottom), rounded)
  }
}
