// The usual periods, which need no type of the caller's own.

import time
import ./every_call

fn main() {
  every_call.check<Text, Int>("A", 2026)
  every_call.check<Int, time.YearMonth>(7, time.YearMonth { year: 2026, month: 12 })
  Console.print("passed")
}
