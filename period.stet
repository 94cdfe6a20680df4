// What the package needs to know about a period: where it stands in time, and what follows it.

import time

// Int, time.Date and time.YearMonth are periods already. Give your own type a line for this trait
// to use weeks, quarters or trading days.
pub trait Period: Key + Plain {
  // The period's place in time. Each period's number is one more than that of the one before.
  number(self) -> Int uses nothing

  // The following period, or none if the type can't go any further.
  next(self) -> Self? uses nothing
}

pub Int is Period {
  fn number(self) -> Int { self }
  fn next(self) -> Int? { @checked_add(1) }
}

pub time.Date is Period {
  fn number(self) -> Int { Int(@day_number()) }
  fn next(self) -> time.Date? { @plus_days(1) }
}

pub time.YearMonth is Period {
  fn number(self) -> Int { Int(@year) * 12 + Int(@month) }
  fn next(self) -> time.YearMonth? { @plus_months(1) }
}

// Puts distinct periods in order, and adds the first period of each gap between them. That's enough
// to stop a comparison from jumping the gap, and one mistyped year can't add millions of periods.
pub fn timeline<P: Period>(recorded: [P]) -> List<P> {
  var periods = List<P>()
  for period in recorded.sorted_by(item => item.number()) {
    if periods.last() is some(last) and last.next() is some(next) and next != period {
      periods.push(next)
    }

    periods.push(period)
  }

  periods
}

// What a type has to keep to for any two of its periods: they don't share a number, and `next` goes
// up by one for as long as there's a later period.
pub spec fn is_numbered_rightly<P: Period>(a: P, b: P) -> Bool {
  (a.number() == b.number()) == (a == b)
    and if a.next() is some(next) {
      next.number() == a.number() + 1
    } else {
      b.number() <= a.number()
    }
}

pub proof fn ints_are_numbered_in_order(a: Int, b: Int) {
  claim is_numbered_rightly(a, b) and (a.number() < b.number()) == (a < b)
}

pub proof fn days_are_numbered_in_order(a: time.Date, b: time.Date) {
  claim is_numbered_rightly(a, b) and (a.number() < b.number()) == (a < b)
}

pub proof fn months_are_numbered_in_order(a: time.YearMonth, b: time.YearMonth) {
  claim is_numbered_rightly(a, b) and (a.number() < b.number()) == (a < b)
}
