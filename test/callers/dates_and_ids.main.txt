import time
import ./every_call

fn main() {
  day = time.Date { year: 2026, month: 1, day: 1 }
  Console.print("{every_call.change<Int, time.Date>(7, day)}")
}
