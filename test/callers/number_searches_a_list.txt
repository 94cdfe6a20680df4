// These days are numbered by a search of a list, which may panic. The members are records.

import local/like_for_like { Period }
import ./every_call

const open_days: List<Int> = [20260102, 20260105, 20260107]

data Day { code: Int }

Day is Period {
  fn number(self) -> Int { open_days.find(@code) else panic("it's closed that day") }
  fn next(self) -> Day? { Day { code: try open_days.get(@number() + 1) } }
}

data Shop { region: Text, id: Int }

fn main() {
  every_call.check<Shop, Day>(Shop { region: "North", id: 7 }, Day { code: 20260105 })
  Console.print("passed")
}
