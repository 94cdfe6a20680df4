// These ISO weeks are numbered by a loop over the calendar, which a proof can't see through.

import local/like_for_like { Period }
import time
import ./every_call

data Week { year: Int, week: Int }

fn weeks_in(year: Int) -> Int { (time.Date.of(year, 12, 28) else panic("no such year")).iso_week().1 }

Week is Period {
  fn number(self) -> Int {
    var number = @week
    for year in 2000..@year { number += weeks_in(year) }
    number
  }

  fn next(self) -> Week? {
    if @week < weeks_in(@year) { return Week { year: @year, week: @week + 1 } }
    Week { year: @year + 1, week: 1 }
  }
}

fn main() {
  every_call.check<Text, Week>("A", Week { year: 2026, week: 53 })
  Console.print("passed")
}
