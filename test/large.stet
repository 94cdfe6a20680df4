// Runs large inputs of three shapes, whose answers are known, and prints how long each took.

import like_for_like { Panel, Record }

// The members differ in size but all grow at the same rate, so whoever is comparable, the index
// ends at a known level. `newcomers` members open in each period, and each stays for `stay`
// periods.
fn run(shape: Str, periods: Size, newcomers: Size, stay: Size) {
  var records = List<Record<Text, Int>>(), totals = List.filled(periods, 0)
  for period in 0..periods {
    for member in period * newcomers..(period + stay) * newcomers {
      amount = (1000 + period) * (1 + member % 997)
      records.push(Record { member: "member {member}", period, amount })
      totals[period] += amount
    }
  }

  started = Clock.monotonic()
  panel = Panel.new(records, wait: 1)
  changes = panel.changes()
  points = panel.index()
  Console.print("{shape}: {records.size} records in {Clock.monotonic() - started}")

  if changes.size != periods - 1 { panic("{shape}: a change is missing") }
  for split in changes {
    parts = [
      split.continuing.change(),
      split.arrivals.change(),
      split.departures.change(),
      split.exclusions.change(),
    ]
    if parts.sum() != totals[split.to] - totals[split.from] {
      panic("{shape}: the parts don't add up")
    }

    if split.growth_percent() != 100.0 / F64(1000 + split.from) {
      panic("{shape}: a growth figure is wrong")
    }
  }

  if points[periods - 1].reading != :linked(F64(999 + periods) / 10.0) {
    panic("{shape}: the index ends at the wrong level")
  }
}

fn main() {
  run("many members", periods: 120, newcomers: 100, stay: 100)
  run("high turnover", periods: 1000, newcomers: 250, stay: 4)
  run("many periods", periods: 50_000, newcomers: 1, stay: 4)
}
