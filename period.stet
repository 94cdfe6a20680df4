// What the package needs to know about a period: where it stands in time, and what follows it.

import time

// Int, time.Date and time.YearMonth are periods already. Give your own type a line for this trait
// to use weeks, quarters or trading days. `Panel.new` checks its rules on the recorded periods.
pub trait Period: Key + Plain {
  // The period's place in time. Each period's number is one more than that of the one before, and
  // no two periods share a number.
  number(self) -> Int uses nothing

  // The following period, or none if the type can't go any further.
  next(self) -> Self? uses nothing
}

pub Int is Period {
  fn number(self) -> Int { self }
  fn next(self) -> Int? { @checked_add(1) }
}

pub time.Date is Period {
  fn number(self) -> Int { Int(@day_number()) }
  fn next(self) -> time.Date? { @plus_days(1) }
}

pub time.YearMonth is Period {
  fn number(self) -> Int { Int(@year) * 12 + Int(@month) }
  fn next(self) -> time.YearMonth? { @plus_months(1) }
}
