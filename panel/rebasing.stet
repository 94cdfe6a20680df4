// What the claims say that the index has to read against a chosen period.

part of like_for_like

// `index()` links `periods[at]` to the period before it, or to the one after.
spec fn Panel.is_linked(self, periods: [P], at: Int) -> Bool {
  (at >= 1 and @break_at(periods, at) is none)
    or (at + 1 < periods.size and @break_at(periods, at + 1) is none)
}

// The position that `periods[at]` is measured against. It's `chosen` unless a break is in between.
spec fn Panel.base_for(self, periods: [P], chosen: Int, at: Int) -> Int {
  if @run_start(periods, at) == @run_start(periods, chosen) {
    chosen
  } else {
    @run_start(periods, at)
  }
}

// The level at `periods[at]` when `periods[chosen]` is chosen, before it's rounded.
spec fn Panel.rebased_level(self, periods: [P], chosen: Int, at: Int) -> Fraction {
  @exact_level(periods, at).against(@exact_level(periods, @base_for(periods, chosen, at)))
}

// The point breaks just as that of `index()` does, and has a level unless it's a break outside the
// chosen period's run. That's 100 in a base period, and otherwise the rebased level, rounded.
spec fn Panel.is_rebased_rightly(
  self,
  periods: [P],
  chosen: Int,
  at: Int,
  point: RebasedPoint<P>,
) -> Bool {
  base = @base_for(periods, chosen, at)
  (reason, given): (Break?, F64?) = match point.reading {
    :level(level) => (none, some(level))
    :broken(why, level) => (some(why), level)
  }

  0 <= base < periods.size
    and point.base == periods[base]
    and reason == @break_at(periods, at)
    and match given {
      none => base != chosen
      some(level) => (reason is none or base == chosen)
        and if at == base {
          level == 100.0
        } else {
          @rebased_level(periods, chosen, at).rounds_to(level)
        }
    }
}

// Whichever period is chosen, a link multiplies the exact level by the comparable members' ratio.
pub proof fn Panel.growth_ignores_the_base(self, periods: [P], chosen: Int, at: Int) {
  require 1 <= at < periods.size and @break_at(periods, at) is none

  spec before = @subtotal(side: periods[at - 1], periods[at - 1], periods[at], :continuing)
  spec after = @subtotal(side: periods[at], periods[at - 1], periods[at], :continuing)

  claim @base_for(periods, chosen, at) == @base_for(periods, chosen, at - 1)
  claim @rebased_level(periods, chosen, at)
    == @rebased_level(periods, chosen, at - 1).times(after, before)
}
