// Measures an index against a period that the caller chooses. A run is the periods from the first,
// or from a break, up to the next break. Only the chosen period's run can be measured against it.

import ./index { Break, Chain, IndexOverflow, base_level }
import ./period { Period }

// Why a period can't be the base.
pub table BaseProblem | message: Str {
  no_records          | "the chosen period has no records"
  index_at_zero       | "the index stands at zero in the chosen period"
}

pub BaseProblem is Shown {
  fn text(self) -> Text { @message }
}

// A break has a level only if it begins the chosen period's run. That can be compared with the
// levels after it, and never with one before. Reading has no room for it, and another case there
// would stop its callers' matches from compiling.
pub type RebasedReading = level(F64) | broken(Break, F64?)

// One period of a rebased index. Two levels can be compared only if they have the same base.
pub data RebasedPoint<P: Period> { period: P, base: P, reading: RebasedReading }

// How a period follows the one before. A link has the comparable totals, before and after.
internal type Link = start | linked(Int, Int) | broken(Break)

// One period of an index that has no base yet. `start` is the position where its run begins.
internal data Step<P: Period> { period: P, start: Int, link: Link }

internal fn Step.is_at_zero(self) -> Bool { @link is :linked(_, 0) }

// The levels are chained outward from the chosen period. Dividing each by the chosen one would give
// the same answers, but multiplies two long numbers for every period, which is far slower.
internal fn points<P: Period>(steps: [Step<P>], chosen: Int) -> List<RebasedPoint<P>>
    fails IndexOverflow {
  first = steps[chosen].start
  levels = levels_onward(steps, 0, first)
    + levels_before(steps, chosen)
    + levels_onward(steps, chosen, steps.size)

  List.filled_by(steps.size, at => {
    step = steps[at]
    is_in_run = step.start == first
    RebasedPoint {
      period: step.period,
      base: steps[if is_in_run { chosen } else { step.start }].period,
      reading: match step.link {
        :start | :linked(_, _) => :level(levels[at])
        :broken(reason) => :broken(reason, if is_in_run { levels[at] } else { none })
      },
    }
  })
}

// The levels at `from..to`. They start from the base level, and do so again at each break.
fn levels_onward<P: Period>(steps: [Step<P>], from: Int, to: Int) -> List<F64> fails IndexOverflow {
  var levels = List<F64>(), chain = Chain.new(steps[from].period)
  for at in from..to {
    if at > from and steps[at].link is :linked(before, after) {
      chain.link(before, after)
      levels.push(chain.rounded())
    } else {
      chain = Chain.new(steps[at].period)
      levels.push(F64(base_level))
    }
  }

  levels
}

// The levels of the periods that come before the chosen one in its run, found by undoing each link.
fn levels_before<P: Period>(steps: [Step<P>], chosen: Int) -> List<F64> fails IndexOverflow {
  var levels = List<F64>(), chain = Chain.new(steps[chosen].period)
  for at in reverse steps[chosen].start..chosen {
    :linked(before, after) = steps[at + 1].link else panic("a run has no break inside it")
    chain.link(before: after, after: before)
    levels.push(chain.rounded())
  }

  levels.reversed()
}
