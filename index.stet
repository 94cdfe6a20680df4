// Links comparable changes into an index, and decides where it has to break.

import big
import ./comparison { Comparison, Part }
import ./period { Period }

// The index's level in a base period, which is its first period and each one where it breaks.
pub const base_level = 100

// Why a period isn't linked to the one before. The first of these that applies is given.
pub table Break         | message: Str {
  no_comparable_members | "no members are comparable"
  negative_total        | "a comparable total is negative"
  growth_from_zero      | "the comparable members start from zero"
  // No ratio could lift it again, so linking would hide all later change.
  index_at_zero         | "the index had fallen to zero"
}

pub Break is Shown {
  fn text(self) -> Text { @message }
}

// A break has no level, so that one can't be plotted or compared with the last by mistake.
pub type Reading = start | linked(F64) | broken(Break)

// One period of an index. Two levels can be compared only if their points have the same base.
pub data Point<P: Period> { period: P, base: P, reading: Reading }

// The level has passed the largest F64, which is about 10^308.
pub data IndexOverflow {}

pub IndexOverflow is Shown {
  fn text(self) -> Text { "the index has grown too large for a floating-point number" }
}

// The index since its latest base. Its level is exactly `total * numerator / denominator`, so
// rounding errors never add up. `total` is kept out of the fraction, which then only has to grow
// when the comparable members change.
pub type Chain<P: Period> { base: P, total: Int, numerator: big.Integer, denominator: big.Integer }

pub fn Chain.new(base: P) -> Chain<P> {
  Chain {
    base,
    total: base_level,
    numerator: big.Integer.from_int(1),
    denominator: big.Integer.from_int(1),
  }
}

// Links the next change, or else starts again from its later period.
pub fn Chain.advance<P: Period, M: Owned>(edit self, split: Comparison<M, P>) -> Point<P>
    fails IndexOverflow {
  if reason_to_break(split.continuing, is_at_zero: @total == 0) is some(reason) {
    self = Chain.new(split.to)
    return Point { period: split.to, base: @base, reading: :broken(reason) }
  }

  @link(split.continuing.before, split.continuing.after)
  level = @numerator.mul_int(@total).divide_to_float(@denominator) else fail IndexOverflow {}
  Point { period: split.to, base: @base, reading: :linked(level) }
}

fn reason_to_break<M: Owned>(comparable: Part<M>, is_at_zero: Bool) -> Break? {
  if comparable.members.is_empty() { return :no_comparable_members }
  if comparable.before < 0 or comparable.after < 0 { return :negative_total }
  if comparable.before == 0 { return :growth_from_zero }
  if is_at_zero { :index_at_zero } else { none }
}

// Multiplies the level by `after / before`.
fn Chain.link(edit self, before: Int, after: Int) {
  if before != @total {
    @numerator = @numerator.mul_int(@total)
    @denominator = @denominator.mul_int(before)
  }

  @total = after
}
