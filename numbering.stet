// Checks that the recorded periods keep the rules of `Period`, and proves that Ints, dates and
// months always do.

import time
import ./period { Period }

// Finds one of these distinct periods that's out of step with its own `next`, or with another.
//
// Keep this `internal`. If it were `pub`, every caller's release would have to prove its `proved
// require` for their own types, which is slow and can fail.
internal fn find_misnumbered<P: Period>(recorded: [P]) -> P? {
  proved require are_distinct(recorded)
  claim (result is none) == are_in_step(recorded)
  claim if result is some(period) {
    recorded.has(period) and any other in recorded { not is_in_step(period, other) }
  }

  sorted = recorded.sorted_by(item => item.number())
  for at in 1..sorted.size {
    // A caller's release may prove this again, looking inside its own `number` and `next`. Without
    // these steps the search gets lost there, though the package's own proof doesn't need them.
    invariant every done in 1..at {
      is_in_step(sorted[done - 1], sorted[done])
        and sorted[done - 1].number() < sorted[done].number()
    }

    (period, later) = (sorted[at - 1], sorted[at])

    // So `later` is the other period that the claim asks for, if this one is at fault.
    prove period != later
      and period.number() <= later.number()
      and recorded.has(period)
      and recorded.has(later)
    next = period.next() else return period
    if next.number() != period.number().checked_add(1) { return period }
    if next != later and next.number() >= later.number() { return period }
  }

  latest = try sorted.last()
  if latest.next() is some(next) and next.number() != latest.number().checked_add(1) {
    return latest
  }

  // Each period was only checked against the one after it.
  proof neighbors_are_enough(sorted)
  none
}

proof fn neighbors_are_enough<P: Period>(sorted: [P]) {
  require every at in 1..sorted.size { sorted[at - 1].number() < sorted[at].number() }
  require every at in 1..sorted.size { is_in_step(sorted[at - 1], sorted[at]) }
  require if sorted.last() is some(latest) { is_in_step(latest, latest) }
  claim are_in_step(sorted)

  // The numbers rise throughout, and not just from each period to the next.
  rising_periods_are_distinct(sorted)

  // So a period is in step with itself,
  prove every i in 0..sorted.size { is_in_step(sorted[i], sorted[i]) }

  // and with each that comes before it.
  prove every i in 0..sorted.size {
    every j in 0..i { is_in_step(sorted[i], sorted[j]) }
  }

  // Those beyond its neighbor have higher numbers than the neighbor,
  prove every i in 0..sorted.size {
    every j in i + 2..sorted.size { sorted[i + 1].number() < sorted[j].number() }
  }

  // so it's in step with them too.
  prove every i in 0..sorted.size {
    every j in i + 2..sorted.size { is_in_step(sorted[i], sorted[j]) }
  }
}

internal proof fn rising_periods_are_distinct<P: Period>(periods: [P]) {
  require every at in 1..periods.size { periods[at - 1].number() < periods[at].number() }
  claim every i in 0..periods.size {
    every j in 0..i { periods[j].number() < periods[i].number() }
  }

  if periods.size > 1 { rising_periods_are_distinct(periods[..periods.size - 1]) }
}

internal spec fn are_distinct<P: Period>(periods: [P]) -> Bool {
  every i in 0..periods.size {
    every j in 0..i { periods[i] != periods[j] }
  }
}

// If this period has a next, that's numbered one more. Unless `other` is this period or an earlier
// one, it has to have one, and `other` is that or comes after it.
internal spec fn is_in_step<P: Period>(period: P, other: P) -> Bool {
  is_no_later = other == period or other.number() < period.number()
  next = period.next() else return is_no_later
  next.number() == period.number() + 1
    and (is_no_later or other == next or other.number() > next.number())
}

internal spec fn are_in_step<P: Period>(periods: [P]) -> Bool {
  every period in periods {
    every other in periods { is_in_step(period, other) }
  }
}

// What a type of period has to keep to: no two share a number, and `next` goes up by one for as
// long as there's a later period.
internal spec fn is_well_numbered<P: Period>() -> Bool {
  every a: P, b: P {
    (a.number() == b.number()) == (a == b)
      and if a.next() is some(next) {
        next.number() == a.number() + 1
      } else {
        b.number() <= a.number()
      }
  }
}

// Nothing calls these three. They're laws for callers, so they're `pub`.
pub proof fn ints_are_numbered_in_order(a: Int, b: Int) {
  claim is_well_numbered<Int>() and (a.number() < b.number()) == (a < b)
}

pub proof fn days_are_numbered_in_order(a: time.Date, b: time.Date) {
  claim is_well_numbered<time.Date>() and (a.number() < b.number()) == (a < b)
}

pub proof fn months_are_numbered_in_order(a: time.YearMonth, b: time.YearMonth) {
  claim is_well_numbered<time.YearMonth>() and (a.number() < b.number()) == (a < b)
}
