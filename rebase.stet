// Measures an index against a period that the caller chooses. Only the chosen period's run, from
// one break up to the next, can be measured against it.

import ./index { Break, Chain, Fraction, IndexOverflow, Link, Step }
import ./period { Period }

// Why a period can't be the base.
pub table BaseProblem | message: Str {
  no_records          | "the chosen period has no records"
  // The index stands at zero in it, or it's linked to no other and its total is zero or less.
  index_at_zero       | "nothing can be measured against a chosen period at or below zero"
}

pub BaseProblem is Shown {
  fn text(self) -> Text { @message }
}

// A break has a level only if it begins the chosen period's run. That can be compared with the
// levels after it, and never with one before. Reading has no room for it, and another case there
// would stop its callers' matches from compiling.
pub type RebasedReading = level(F64) | broken(Break, F64?)

// One period of a rebased index. Two levels can be compared only if they have the same base.
pub data RebasedPoint<P: Period> { period: P, base: P, reading: RebasedReading }

// Whether the step at this position is the only one in its run.
internal fn stands_alone<P: Period>(steps: [Step<P>], at: Int) -> Bool {
  steps[at].start == at and steps.get(at + 1)?.start != at
}

// The levels are chained outward from the chosen period. Dividing each by the chosen one would give
// the same answers, but multiplies two long numbers for every period, which is far slower.
internal fn points<P: Period>(steps: [Step<P>], chosen: Int) -> List<RebasedPoint<P>>
    fails IndexOverflow {
  proved require are_chained(steps) and 0 <= chosen < steps.size and steps[chosen].level.top > 0
  claim never panics except ["deep recursion"]
  claim if succeeds {
    result.size == steps.size
      and every at, point in result { is_point_at(steps, chosen, at, point) }
  }

  claim if fails {
    any at in 0..steps.size { rebased_level(steps, chosen, at).rounds_to(none) }
  }

  first = steps[chosen].start
  levels = levels_onward(steps, 0, first)
    + levels_before(steps, chosen)
    + levels_onward(steps, chosen, steps.size)

  List.filled_by(steps.size, at => {
    step = steps[at]
    is_in_run = step.start == first
    RebasedPoint {
      period: step.period,
      base: steps[if is_in_run { chosen } else { step.start }].period,
      reading: match step.link {
        :start | :linked(_, _) => :level(levels[at])
        :broken(reason) => :broken(reason, if is_in_run { levels[at] } else { none })
      },
    }
  })
}

// The levels at `from..to`. They start from the base level, and do so again at each break.
fn levels_onward<P: Period>(steps: [Step<P>], from: Int, to: Int) -> List<F64> fails IndexOverflow {
  proved require are_chained(steps) and 0 <= from < steps.size and from <= to <= steps.size
  proved require steps[from].level.top > 0
  claim never panics except ["deep recursion"]
  claim if succeeds {
    result.size == to - from and every at in from..to {
      reads_against(steps, max(from, steps[at].start), at, result[at - from])
    }
  }

  claim if fails {
    any at in from..to {
      exact_against(steps, max(from, steps[at].start), at).rounds_to(none)
    }
  }

  var levels = List<F64>(), chain = Chain.new()
  for at in from..to {
    invariant levels.size == at - from
    invariant every done in from..at {
      reads_against(steps, max(from, steps[done].start), done, levels[done - from])
    }

    invariant if at > from {
      chain.level.is_same_as(exact_against(steps, max(from, steps[at - 1].start), at - 1))
    }

    link: Link = if at == from { :start } else { steps[at].link }
    proof if link is :linked(before, after) {
      spec base = max(from, steps[at].start)
      link_forward(chain.level, steps[at - 1].level, steps[base].level, before, after)
      rounds_alike(chain.level.times(after, before), exact_against(steps, base, at))
    }

    levels.push(chain.advance(link))
  }

  levels
}

// The levels of the periods that come before the chosen one in its run, found by undoing each link.
fn levels_before<P: Period>(steps: [Step<P>], chosen: Int) -> List<F64> fails IndexOverflow {
  spec first = steps[chosen].start

  proved require are_chained(steps) and 0 <= chosen < steps.size and steps[chosen].level.top > 0
  claim never panics except ["deep recursion"]
  claim if succeeds {
    result.size == chosen - first
      and every at in first..chosen { reads_against(steps, chosen, at, result[at - first]) }
  }

  claim if fails {
    any at in first..chosen { exact_against(steps, chosen, at).rounds_to(none) }
  }

  var levels = List<F64>(), chain = Chain.new()
  for at in reverse steps[chosen].start..chosen {
    invariant levels.size == chosen - at
    invariant every done in at..chosen {
      reads_against(steps, chosen, done, levels[chosen - 1 - done])
    }

    invariant steps[at].start == first and steps[at].level.top > 0
    invariant chain.level.is_same_as(exact_against(steps, chosen, at))

    :linked(before, after) = steps[at + 1].link else panic("a run has no break inside it")
    proof link_backward(chain.level, steps[at].level, steps[chosen].level, before, after)
    proof rounds_alike(chain.level.times(before, after), exact_against(steps, chosen, at))
    levels.push(chain.advance(:linked(after, before)))
  }

  levels.reversed()
}

// Each step follows from the one before, and the runs are in order.
internal spec fn are_chained<P: Period>(steps: [Step<P>]) -> Bool {
  (every at in 0..steps.size { follows(steps, at) }) and every at in 0..steps.size {
    every other in 0..at {
      if other < steps[at].start {
        steps[other].start < steps[at].start
      } else {
        steps[other].start == steps[at].start
      }
    }
  }
}

internal spec fn follows<P: Period>(steps: [Step<P>], at: Int) -> Bool {
  if not (0 <= at < steps.size) { return false }
  step = steps[at]
  0 <= step.start <= at
    and step.level.top >= 0
    and step.level.bottom > 0
    and if step.link is :linked(before, after) {
      step.start < at
        and step.start == steps[at - 1].start
        and before > 0
        and after >= 0
        and steps[at - 1].level.top > 0
        and step.level == steps[at - 1].level.times(after, before)
    } else {
      step.start == at and step.level == Fraction { top: 100, bottom: 1 }
    }
}

// The exact level at `at`, if that at `base` is taken as 100.
internal spec fn exact_against<P: Period>(steps: [Step<P>], base: Int, at: Int) -> Fraction {
  if not (0 <= base < steps.size and 0 <= at < steps.size) {
    return Fraction { top: 100, bottom: 1 }
  }

  steps[at].level.against(steps[base].level)
}

// The base reads exactly 100, and any other level is rounded once from the exact one.
internal spec fn reads_against<P: Period>(
  steps: [Step<P>],
  base: Int,
  at: Int,
  level: F64,
) -> Bool {
  if at == base { level == 100.0 } else { exact_against(steps, base, at).rounds_to(level) }
}

// The position that the one at `at` is measured against.
internal spec fn base_for<P: Period>(steps: [Step<P>], chosen: Int, at: Int) -> Int {
  if not (0 <= chosen < steps.size and 0 <= at < steps.size) { return at }
  if steps[at].start == steps[chosen].start { chosen } else { steps[at].start }
}

// The exact level at `at`, when the period at `chosen` is chosen.
internal spec fn rebased_level<P: Period>(steps: [Step<P>], chosen: Int, at: Int) -> Fraction {
  exact_against(steps, base_for(steps, chosen, at), at)
}

// The point has the period, base, break and level that the step at `at` calls for.
internal spec fn is_point_at<P: Period>(
  steps: [Step<P>],
  chosen: Int,
  at: Int,
  point: RebasedPoint<P>,
) -> Bool {
  base = base_for(steps, chosen, at)
  0 <= at < steps.size
    and 0 <= base < steps.size
    and point.period == steps[at].period
    and point.base == steps[base].period
    and match point.reading {
      :level(level) => steps[at].link is not :broken(_) and reads_against(steps, base, at, level)
      :broken(reason, given) => steps[at].link == :broken(reason) and match given {
        some(level) => base == chosen and reads_against(steps, base, at, level)
        none => base != chosen
      }
    }
}

// A chain that starts at the base stays equal to the divided level, in either direction.
proof fn link_forward(chained: Fraction, level: Fraction, base: Fraction, before: Int, after: Int) {
  require chained.is_same_as(level.against(base)) and before > 0
  claim chained.times(after, before).is_same_as(level.times(after, before).against(base))
}

proof fn link_backward(
  chained: Fraction,
  level: Fraction,
  base: Fraction,
  before: Int,
  after: Int,
) {
  require chained.is_same_as(level.times(after, before).against(base)) and before > 0 and after > 0
  claim chained.times(before, after).is_same_as(level.against(base))
}

proof fn rounds_alike(one: Fraction, other: Fraction) {
  require one.is_same_as(other)
  claim every rounded: F64? {
    if one.rounds_to(rounded) { other.rounds_to(rounded) }
  }
}
