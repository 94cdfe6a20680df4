// Runs a million records with ten thousand spans, in shapes whose answers are known, and prints how
// long each took.

import like_for_like { Panel, Reason, Record, Span }

// Member 0 is in every period and never sits out. Each of the others is away for one period in
// every `cycle`, and takes a part of its usual amount on either side of that. The spans are dealt
// out to those others in turn, latest first, and each lasts for `length` periods.
data Shape { name: Text, members: Size, periods: Size, cycle: Size, length: Int, count: Size }

fn records_of(shape: Shape) -> List<Record<Text, Int>> {
  var records = List<Record<Text, Int>>()
  for period in reverse 0..shape.periods {
    for member in 0..shape.members {
      usual = (1000 + period) * (1 + member % 997)
      phase = (period + member) % shape.cycle
      is_disrupted = member > 0 and 0 < period < shape.periods - 1 and phase < 3
      if is_disrupted and phase == 1 { continue }
      is_partial = is_disrupted and 1 < period < shape.periods - 2
      amount = if is_partial { usual / 3 } else { usual }
      records.push(Record { member: "member {member}", period, amount })
    }
  }

  records
}

fn spans_of(shape: Shape) -> List<Span<Text, Int>> {
  List.filled_by(10_000, at => {
    first = (9999 - at) * shape.periods / 10_000
    member = "member {1 + at % (shape.members - 1)}"
    Span { member, first, last: first + shape.length - 1 }
  })
}

fn run(shape: Shape) {
  (records, spans) = (records_of(shape), spans_of(shape))
  started = Clock.monotonic()
  var panel = Panel.new(records, wait: shape.count, returning: shape.count, leaving: shape.count)
  panel.set_aside(spans)
  changes = panel.changes()
  points = panel.index()
  Console.print("{shape.name}: {records.size} records in {Clock.monotonic() - started}")

  for split in changes {
    explanation = panel.explain(split.from, split.to)
    parts = Reason.all.map(reason => explanation.part(reason))
    if parts.sum(part => part.before) != split.exclusions.before
        or parts.sum(part => part.after) != split.exclusions.after
        or parts.sum(part => part.members.size) != split.exclusions.members.size {
      panic("{shape.name}: the reasons don't add up")
    }
  }

  if spans.any(span => panel.standing(span.member, span.first, span.first) == :continuing) {
    panic("{shape.name}: a span was missed")
  }

  // In full periods, all the members grow at the same rate.
  if points[shape.periods - 1].reading != :linked(F64(999 + shape.periods) / 10.0) {
    panic("{shape.name}: the index ends at the wrong level")
  }
}

fn main() {
  run(Shape { name: "refits", members: 10_000, periods: 105, cycle: 24, length: 3, count: 1 })
  run(Shape { name: "many absences", members: 1250, periods: 1000, cycle: 5, length: 1, count: 1 })
  run(Shape {
    name: "long spans and counts",
    members: 1250,
    periods: 1000,
    cycle: 5,
    length: 1 << 60,
    count: 1 << 56,
  })

  run(Shape {
    name: "short spans of one member",
    members: 2,
    periods: 500_000,
    cycle: 1 << 56,
    length: 3,
    count: 1,
  })

  run(Shape {
    name: "long spans of one member",
    members: 2,
    periods: 555_556,
    cycle: 5,
    length: 1 << 60,
    count: 1 << 56,
  })
}
