import time
import ./every_call

fn main() {
  _ = every_call.change<Int, time.YearMonth>(7, time.YearMonth { year: 2026, month: 12 })
  Console.print("{every_call.change<Text, Int>("A", 2026)}")
}
