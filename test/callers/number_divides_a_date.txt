// These trading days are numbered by dividing a date's number, so as to skip weekends.

import local/like_for_like { Period }
import time
import ./every_call

data Weekday { date: time.Date }

Weekday is Period {
  fn number(self) -> Int {
    since_monday = Int(@date.day_number()) + 3
    since_monday.floor_div(7) * 5 + since_monday.floor_mod(7)
  }

  fn next(self) -> Weekday? {
    Weekday { date: try @date.plus_days(if @number().floor_mod(5) == 4 { 3 } else { 1 }) }
  }
}

fn main() {
  friday = Weekday { date: time.Date { year: 2026, month: 1, day: 2 } }
  every_call.check<Text, Weekday>("A", friday)
  Console.print("passed")
}
