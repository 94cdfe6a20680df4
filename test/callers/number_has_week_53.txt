// These weeks are numbered with a special case for 2026, which has 53 of them. A span in the next
// year mustn't reach back over the last.

import local/like_for_like { Panel, Period, Record, Span }
import ./every_call

data Week { year: Int, week: Int }

Week is Period {
  fn number(self) -> Int { @year * 52 + @week + if @year > 2026 { 1 } else { 0 } }

  fn next(self) -> Week? {
    last = if @year == 2026 { 53 } else { 52 }
    if @week < last { return Week { year: @year, week: @week + 1 } }
    Week { year: @year + 1, week: 1 }
  }
}

fn main() {
  (from, to) = (Week { year: 2026, week: 52 }, Week { year: 2026, week: 53 })
  every_call.check<Text, Week>("A", to)

  records: List<Record<Text, Week>> = [
    Record { member: "A", period: from, amount: 100 },
    Record { member: "A", period: to, amount: 100 },
    Record { member: "B", period: from, amount: 100 },
    Record { member: "B", period: to, amount: 120 },
  ]

  var panel = Panel.new(records, wait: 0)
  (first, last) = (Week { year: 2027, week: 1 }, Week { year: 2027, week: 4 })
  panel.set_aside([Span { member: "B", first, last }])
  every_call.insist(panel.compare(from, to).growth_percent() == 10.0)
  Console.print("passed")
}
