// A proof for dates can get lost in the calendar's arithmetic.

import time
import ./every_call

fn main() {
  day = time.Date { year: 2026, month: 1, day: 1 }
  every_call.check<Text, time.Date>("A", day)
  every_call.check<Int, time.Date>(7, day)
  Console.print("passed")
}
