// The year of these quarters is any Int, so `number` may overflow. The members are tuples.

import local/like_for_like { Period }
import ./every_call

data Quarter { year: Int, quarter: Int }

Quarter is Period {
  fn number(self) -> Int { @year * 4 + @quarter }

  fn next(self) -> Quarter? {
    if @quarter < 4 { return Quarter { year: @year, quarter: @quarter + 1 } }
    Quarter { year: @year + 1, quarter: 1 }
  }
}

fn main() {
  every_call.check<(Text, Int), Quarter>(("North", 7), Quarter { year: 2026, quarter: 4 })
  Console.print("passed")
}
