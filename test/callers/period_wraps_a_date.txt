// The calendar's arithmetic is reached through the caller's own `number` and `next`.

import local/like_for_like { Period }
import time
import ./every_call

data Day { date: time.Date }

Day is Period {
  fn number(self) -> Int { Int(@date.day_number()) }
  fn next(self) -> Day? { Day { date: try @date.plus_days(1) } }
}

fn main() {
  day = Day { date: time.Date { year: 2026, month: 1, day: 1 } }
  every_call.check<Text, Day>("A", day)
  every_call.check<Int, Day>(7, day)
  Console.print("passed")
}
