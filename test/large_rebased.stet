// Chooses the first, middle and last period of large indexes whose levels are known, and prints how
// long each took beside the plain index.

import like_for_like { Panel, Record }

// `members` members are in every period. From the period `visits_from` on, a visitor also joins
// every other link, so that the comparable members change in every period.
data Shape { name: Text, members: Size, periods: Size, visits_from: Size }

// The members differ in size but all grow at the same rate.
fn panel_of(shape: Shape) -> Panel<Int, Int> {
  var records = List<Record<Int, Int>>()
  for period in 0..shape.periods {
    for member in 0..shape.members {
      records.push(Record { member, period, amount: (1000 + period) * (1 + member % 997) })
    }

    if period >= shape.visits_from {
      records.push(Record { member: -1 - period / 2, period, amount: (1000 + period) * 7 })
    }
  }

  Panel.new(records, wait: 0)
}

fn run(shape: Shape) {
  panel = panel_of(shape)
  var started = Clock.monotonic()
  _ = panel.index()
  Console.print("{shape.name}: the plain index in {Clock.monotonic() - started}")

  for base in [0, shape.periods / 2, shape.periods - 1] {
    started = Clock.monotonic()
    points = panel.rebased_index(base)
    Console.print("{shape.name}: against period {base} in {Clock.monotonic() - started}")

    if points.size != shape.periods { panic("{shape.name}: a period is missing") }
    for period, point in points {
      level = F64(100 * (1000 + period)) / F64(1000 + base)
      if point.period != period or point.base != base or point.reading != :level(level) {
        panic("{shape.name}: period {period} is wrong against period {base}")
      }
    }
  }
}

fn main() {
  run(Shape { name: "many members", members: 10_000, periods: 100, visits_from: 0 })
  run(Shape { name: "many periods", members: 2, periods: 500_000, visits_from: 500_000 })
  run(Shape { name: "constant change", members: 2, periods: 30_000, visits_from: 0 })
  run(Shape { name: "late change", members: 2, periods: 50_000, visits_from: 45_000 })
}
