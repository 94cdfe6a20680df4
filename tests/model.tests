// Compares the package with a slow model that works straight from the list of records.

import big
import like_for_like {
  Panel, Point, Reading, Reason, RebasedPoint, RebasedReading, Record, Span, Standing,
}

type Row = Record<Int, Int>

// There are few members and periods, so that generated records overlap.
type Member = Int where 0 <= it < 4
type Month = Int where 0 <= it < 7
type Wait = Int where 0 <= it <= 3

// A span's ends can be just outside the records.
type Edge = Int where -1 <= it <= 7

data Rules { wait: Wait, returning: Wait = 0, leaving: Wait = 0, spans: List<Span<Int, Int>> = [] }

fn panel_of(rows: [Row], rules: Rules) -> Panel<Int, Int> {
  var panel = Panel.new(rows, rules.wait, rules.returning, rules.leaving)
  panel.set_aside(rules.spans)
  panel
}

fn recorded(rows: [Row], member: Int, period: Int) -> Int? {
  rows.first_where(row => row.member == member and row.period == period)?.amount
}

fn is_set_aside(rules: Rules, member: Int, period: Int) -> Bool {
  rules.spans.any(span => span.member == member and span.first <= period <= (span.last else period))
}

fn is_waiting(rows: [Row], rules: Rules, member: Int, period: Int) -> Bool {
  own = rows.filter(row => row.member == member)
  is_newcomer = own.all(row => rows.any(other => other.period < row.period))
  is_newcomer and not own.any(row => row.period + rules.wait <= period)
}

fn is_returning(rows: [Row], rules: Rules, member: Int, period: Int) -> Bool {
  rows.any(
    row => row.member == member
      and recorded(rows, member, row.period - 1) is none
      and rows.any(other => other.member == member and other.period < row.period)
      and row.period <= period < row.period + rules.returning
  )
}

fn is_leaving(rows: [Row], rules: Rules, member: Int, period: Int) -> Bool {
  rows.any(
    row => row.member == member
      and recorded(rows, member, row.period + 1) is none
      and rows.any(other => other.period > row.period)
      and row.period - rules.leaving < period <= row.period
  )
}

fn model_reason(rows: [Row], rules: Rules, member: Int, pair: [Int]) -> Reason? {
  if pair.any(period => recorded(rows, member, period) is none) { return none }
  if pair.any(period => is_set_aside(rules, member, period)) { return :set_aside }
  if pair.any(period => is_waiting(rows, rules, member, period)) { return :newcomer }
  if pair.any(period => is_returning(rows, rules, member, period)) { return :returning }
  if pair.any(period => is_leaving(rows, rules, member, period)) { :leaving } else { none }
}

fn model_standing(rows: [Row], rules: Rules, member: Int, from: Int, to: Int) -> Standing? {
  was_there = recorded(rows, member, from) is not none
  is_there = recorded(rows, member, to) is not none
  if not was_there {
    return if is_there { :arrival } else { none }
  }

  if not is_there { return :departure }

  if model_reason(rows, rules, member, [from, to]) is none { :continuing } else { :excluded }
}

// The records of one side that belong to the members with this standing.
fn model_side(
  rows: [Row],
  rules: Rules,
  pair: (Int, Int),
  side: Int,
  standing: Standing,
) -> List<Row> {
  rows.filter(
    row => row.period == side
      and model_standing(rows, rules, row.member, pair.0, pair.1) == standing
  )
}

fn model_growth(rows: [Row], rules: Rules, pair: (Int, Int)) -> F64? {
  before = model_side(rows, rules, pair, pair.0, :continuing).sum(row => row.amount)
  after = model_side(rows, rules, pair, pair.1, :continuing).sum(row => row.amount)
  if before <= 0 { return none }
  big.Integer.from_int(100 * (after - before)).divide_to_float(big.Integer.from_int(before))
}

fn model_periods(rows: [Row]) -> List<Int> {
  var periods = List<Int>()
  for period in 0..7 {
    opens_gap = rows.any(row => row.period == period - 1) and rows.any(row => row.period > period)
    if opens_gap or rows.any(row => row.period == period) { periods.push(period) }
  }

  periods
}

// A point, and its level before it's rounded.
data ExactPoint { point: Point<Int>, top: big.Integer, bottom: big.Integer }

fn model_exact_index(rows: [Row], rules: Rules) -> List<ExactPoint> {
  var points = List<ExactPoint>(), base = 0
  var top = big.Integer.from_int(100), bottom = big.Integer.from_int(1)
  for period in model_periods(rows) {
    pair = (period - 1, period)
    comparable = model_side(rows, rules, pair, period, :continuing)
    before = model_side(rows, rules, pair, period - 1, :continuing).sum(row => row.amount)
    after = comparable.sum(row => row.amount)
    reading: Reading = if points.is_empty() {
      :start
    } else if comparable.is_empty() {
      :broken(:no_comparable_members)
    } else if min(before, after) < 0 {
      :broken(:negative_total)
    } else if before == 0 {
      :broken(:growth_from_zero)
    } else if top.is_zero() {
      :broken(:index_at_zero)
    } else {
      (top, bottom) = (top.mul_int(after), bottom.mul_int(before))
      :linked(top.divide_to_float(bottom) else panic("six links fit in a float"))
    }

    if reading is not :linked(_) {
      (base, top, bottom) = (period, big.Integer.from_int(100), big.Integer.from_int(1))
    }

    points.push(ExactPoint { point: Point { period, base, reading }, top, bottom })
  }

  points
}

fn model_index(rows: [Row], rules: Rules) -> List<Point<Int>> {
  model_exact_index(rows, rules).map(exact => exact.point)
}

// Divides an exact level by the chosen one, if the two have the same base.
fn model_rebased(exact: ExactPoint, chosen: ExactPoint) -> RebasedPoint<Int> {
  is_linked = exact.point.base == chosen.point.base
  rounded = if is_linked {
    exact.top.mul(chosen.bottom).mul_int(100).divide_to_float(exact.bottom.mul(chosen.top))
  } else {
    exact.top.divide_to_float(exact.bottom)
  }

  level = rounded else panic("six links fit in a float")
  reading: RebasedReading = match exact.point.reading {
    :broken(reason) => :broken(reason, if is_linked { level } else { none })
    :start | :linked(_) => :level(level)
  }

  base = if is_linked { chosen.point.period } else { exact.point.base }
  RebasedPoint { period: exact.point.period, base, reading }
}

fn expect_same_for_every_base(rows: [Row], rules: Rules, panel: Panel<Int, Int>) {
  points = model_exact_index(rows, rules)
  for base in -1..=7 {
    if rows.all(row => row.period != base) {
      expect panel.rebased_index(base) fails :no_records
      continue
    }

    chosen = points.first_where(exact => exact.point.period == base) else panic("it has a record")
    is_alone = points.count(exact => exact.point.base == chosen.point.base) == 1
    total = rows.filter(row => row.period == base).sum(row => row.amount)
    if chosen.top.is_zero() or (is_alone and total <= 0) {
      expect panel.rebased_index(base) fails :index_at_zero
    } else {
      expect panel.rebased_index(base) == points.map(exact => model_rebased(exact, chosen))
    }
  }
}

fn expect_same_reasons(rows: [Row], rules: Rules, panel: Panel<Int, Int>, from: Int, to: Int) {
  reasons = List.filled_by(4, member => model_reason(rows, rules, member, [from, to]))
  expect List.filled_by(4, member => panel.reason(member, from, to)) == reasons
  explanation = panel.explain(from, to)
  for reason in Reason.all {
    before = rows.filter(row => row.period == from and reasons[row.member] == reason)
    after = rows.filter(row => row.period == to and reasons[row.member] == reason)
    part = explanation.part(reason)
    expect part.members == before.map(row => row.member)
    expect part.before == before.sum(row => row.amount)
    expect part.after == after.sum(row => row.amount)
  }
}

fn expect_same_as_model(rows: [Row], rules: Rules) {
  panel = panel_of(rows, rules)
  for from in 0..7 {
    for to in 0..7 {
      split = panel.compare(from, to)
      expect split.from == from and split.to == to
      expect split.before == rows.filter(row => row.period == from).sum(row => row.amount)
      expect split.after == rows.filter(row => row.period == to).sum(row => row.amount)
      expect Standing.all.sum(standing => split.part(standing).change()) == split.change()
      expect split.growth_percent() == model_growth(rows, rules, (from, to))
      for standing in Standing.all {
        before = model_side(rows, rules, (from, to), from, standing)
        after = model_side(rows, rules, (from, to), to, standing)
        listed = if standing == :arrival { after } else { before }
        expect split.part(standing).members == listed.map(row => row.member)
        expect split.part(standing).before == before.sum(row => row.amount)
        expect split.part(standing).after == after.sum(row => row.amount)
      }

      expect_same_reasons(rows, rules, panel, from, to)
    }
  }

  periods = model_periods(rows)
  expect panel.periods() == periods
  expect panel.changes()
    == List.filled_by(max(periods.size - 1, 0), at => panel.compare(periods[at], periods[at + 1]))
  expect_same_for_every_base(rows, rules, panel)
  expect panel.index() == model_index(rows, rules)
}

test "records in any order agree with the model" (cells: List<(Member, Month, i32)>, wait: Wait) {
  var rows = List<Row>()
  for (member, period, amount) in cells {
    row = Row { member, period, amount }
    if recorded(rows, member, period) is none {
      rows.push(row)
    } else {
      expect Panel.new(rows + [row], wait) fails :duplicate(at) and at == rows.size
    }
  }

  expect_same_as_model(rows, Rules { wait })
}

// A full grid with few zeros and no refunds makes long chains, which the test above seldom does.
fn busy_rows(grid: [[u8; 7]; 4]) -> List<Row> {
  var rows = List<Row>()
  for member, cells in grid {
    for period, cell in cells {
      if cell % 4 != 3 {
        rows.push(Row { member, period, amount: (Int(cell) + period) % 50 })
      }
    }
  }

  rows
}

test "busy records agree with the model" (grid: [[u8; 7]; 4], wait: Wait) {
  expect_same_as_model(busy_rows(grid), Rules { wait })
}

// The spans that are accepted. Each of the others has to be refused, for the right reason.
fn sound_spans(rows: [Row], drawn: [(Member, Edge, Edge?)]) -> List<Span<Int, Int>> {
  var spans = List<Span<Int, Int>>()
  for (member, first, last) in drawn {
    span = Span<Int, Int> { member, first, last }
    rules = Rules { wait: 0, spans: spans + [span] }
    if last is some(end) and end < first {
      expect panel_of(rows, rules) fails :ends_before_start(at) and at == spans.size
    } else if rows.all(row => row.member != member) {
      expect panel_of(rows, rules) fails :unknown_member(at) and at == spans.size
    } else {
      spans.push(span)
    }
  }

  spans
}

test "members that sit out agree with the model" (
  grid: [[u8; 7]; 4],
  wait: Wait,
  returning: Wait,
  leaving: Wait,
  drawn: [(Member, Edge, Edge?); 4],
  turn: u8,
) {
  // The records are out of order, and begin anywhere in the grid.
  rows = busy_rows(grid).sorted_by(row => (row.period * 3 + row.member * 5 + turn) % 7)
  expect_same_as_model(rows, Rules { wait, returning, leaving, spans: sound_spans(rows, drawn) })
}

test "every small history agrees with the model" {
  // Each of two members is absent, at zero or positive in each of four periods.
  for history in 0..3.pow(8) {
    var rows = List<Row>()
    for cell in 0..8 {
      state = history / 3.pow(cell) % 3
      if state > 0 {
        rows.push(Row { member: cell / 4, period: cell % 4, amount: (state - 1) * (cell + 1) })
      }
    }

    for wait in 0..=2 {
      expect Panel.new(rows, wait).index() == model_index(rows, Rules { wait })
    }
  }
}

test "every short chain of links agrees with the model, whichever period is chosen" {
  // Each link is a member of its own. It rises, falls, has a zero or a refund, or is missing.
  kinds: List<List<Int>> = [[3, 7], [11, 5], [13, 0], [0, 2], [-1, 4], []]
  for chain in 0..kinds.size.pow(4) {
    var rows = List<Row>()
    for member in 0..4 {
      for side, amount in kinds[chain / kinds.size.pow(member) % kinds.size] {
        rows.push(Row { member, period: member + side, amount })
      }
    }

    expect_same_for_every_base(rows, Rules { wait: 0 }, Panel.new(rows, wait: 0))
  }
}

test "every small pattern of absences agrees with the model" {
  // Each of two members is absent or present in each of five periods.
  for pattern in 0..1 << 10 {
    var rows = List<Row>()
    for cell in 0..10 {
      if ((pattern >> cell) & 1) == 1 {
        rows.push(Row { member: cell / 5, period: cell % 5, amount: 1 + cell * cell })
      }
    }

    for returning in 0..=2 {
      for leaving in 0..=2 {
        rules = Rules { wait: 1, returning, leaving }
        expect panel_of(rows, rules).index() == model_index(rows, rules)
      }
    }
  }
}

// This compares two panels with each other, and not with the model.
test "what a member records while it sits out moves only that period's total" (
  grid: [[u8; 7]; 4],
  wait: Wait,
  returning: Wait,
  leaving: Wait,
  drawn: [(Member, Edge, Edge?); 2],
  shift: i32,
) {
  rows = busy_rows(grid)
  rules = Rules { wait, returning, leaving, spans: sound_spans(rows, drawn) }
  panel = panel_of(rows, rules)

  // A member that sits out a period isn't comparable even with itself in that period.
  is_out = rows.map(row => panel.reason(row.member, row.period, row.period) is not none)
  shifted = List.filled_by(rows.size, at => Row {
    ..rows[at],
    amount: rows[at].amount + if is_out[at] { Int(shift) } else { 0 },
  })

  other = panel_of(shifted, rules)
  expect other.index() == panel.index()
  for from in 0..7 {
    expect other.total(from) == shifted.filter(row => row.period == from).sum(row => row.amount)
    for to in 0..7 {
      expect other.compare(from, to).growth_percent() == panel.compare(from, to).growth_percent()
    }
  }
}
