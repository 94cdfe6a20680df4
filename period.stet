// What the package needs to know about a period: where it stands in time, and what follows it.

import time

// Int, time.Date and time.YearMonth are periods already. Give your own type a line for this trait
// to use weeks, quarters or trading days.
pub trait Period: Key + Plain {
  // The period's place in time. Each period's number is one more than that of the one before, and
  // no two periods share a number.
  number(self) -> Int uses nothing

  // The following period, or none if the type can't go any further.
  next(self) -> Self? uses nothing
}

pub Int is Period {
  fn number(self) -> Int { self }
  fn next(self) -> Int? { @checked_add(1) }
}

pub time.Date is Period {
  fn number(self) -> Int { Int(@day_number()) }
  fn next(self) -> time.Date? { @plus_days(1) }
}

pub time.YearMonth is Period {
  fn number(self) -> Int { Int(@year) * 12 + Int(@month) }
  fn next(self) -> time.YearMonth? { @plus_months(1) }
}

// Puts distinct periods in order, and adds the first period of each gap between them. That's enough
// to stop a comparison from jumping the gap, and one mistyped year can't add millions of periods.
pub fn timeline<P: Period>(recorded: [P]) -> List<P> {
  spec is_fit = is_well_numbered<P>() and every i in 0..recorded.size {
    every j in 0..i { recorded[i] != recorded[j] }
  }

  claim if is_fit { is_timeline(result, recorded) }

  sorted = recorded.sorted_by(item => item.number())

  prove if is_fit {
    every i in 0..sorted.size {
      every j in 0..i { sorted[j].number() < sorted[i].number() }
    }
  }

  var periods = List<P>()
  for done, period in sorted {
    invariant if done == 0 { periods.is_empty() } else { periods.last() == sorted[done - 1] }
    invariant every earlier in sorted[..done] { periods.has(earlier) }
    invariant if is_fit {
      every at in 1..periods.size { periods[at - 1].number() < periods[at].number() }
    }

    invariant if is_fit {
      every at in 1..periods.size {
        if recorded.has(periods[at - 1]) { periods[at].number() == periods[at - 1].number() + 1 }
      }
    }

    invariant every at, listed in periods {
      recorded.has(listed) or (0 < at < periods.size - 1 and recorded.has(periods[at - 1]))
    }

    if periods.last() is some(last) and last.next() is some(next) and next != period {
      periods.push(next)
    }

    periods.push(period)
  }

  periods
}

// The periods are in order, and have each recorded one. That's followed by the very next period, if
// by any. Any other period stands for a gap, so it lies between two recorded ones.
pub spec fn is_timeline<P: Period>(periods: [P], recorded: [P]) -> Bool {
  (every period in recorded { periods.has(period) })
    and (every at in 1..periods.size { periods[at - 1].number() < periods[at].number() })
    and (every at in 1..periods.size {
      if recorded.has(periods[at - 1]) { periods[at].number() == periods[at - 1].number() + 1 }
    })
    and every at, period in periods {
      recorded.has(period) or (0 < at < periods.size - 1 and recorded.has(periods[at - 1]))
    }
}

// What a type of period has to keep to: no two share a number, and `next` goes up by one for as
// long as there's a later period.
pub spec fn is_well_numbered<P: Period>() -> Bool {
  every a: P, b: P {
    (a.number() == b.number()) == (a == b)
      and if a.next() is some(next) {
        next.number() == a.number() + 1
      } else {
        b.number() <= a.number()
      }
  }
}

pub proof fn ints_are_numbered_in_order(a: Int, b: Int) {
  claim is_well_numbered<Int>() and (a.number() < b.number()) == (a < b)
}

pub proof fn days_are_numbered_in_order(a: time.Date, b: time.Date) {
  claim is_well_numbered<time.Date>() and (a.number() < b.number()) == (a < b)
}

pub proof fn months_are_numbered_in_order(a: time.YearMonth, b: time.YearMonth) {
  claim is_well_numbered<time.YearMonth>() and (a.number() < b.number()) == (a < b)
}
