// Ways to write records briefly, which the other tests in this folder share.

import like_for_like { Panel, Period, Reading, Record, Span }

// Each row is a member, named A, B, C and so on. It has that member's amount for each period, or
// none where there's no record.
pub type Grid = List<List<Int?>>

// After Z come A1, B1 and so on.
fn member_name(row: Size) -> Text {
  letter = "ABCDEFGHIJKLMNOPQRSTUVWXYZ"[row % 26..row % 26 + 1]
  if row < 26 { letter } else { "{letter}{row / 26}" }
}

// The grid's columns are the periods that `period_at` gives for 0, 1, 2 and so on.
pub fn records_over<P: Period>(rows: Grid, period_at: fn(Int) -> P) -> List<Record<Text, P>> {
  var records = List<Record<Text, P>>()
  for row, cells in rows {
    for column, cell in cells {
      if cell is some(amount) {
        records.push(Record { member: member_name(row), period: period_at(column), amount })
      }
    }
  }

  records
}

// The grid's columns are the periods 1, 2, 3 and so on.
pub fn records_of(rows: Grid) -> List<Record<Text, Int>> {
  records_over(rows, column => column + 1)
}

pub fn from_2025(rows: Grid) -> List<Record<Text, Int>> {
  records_over(rows, column => 2025 + column)
}

// Each span is a member, its first period and its last.
pub fn panel_of(
  rows: Grid,
  spans: [(Str, Int, Int?)] = [],
  wait: Size = 0,
  returning: Size = 0,
  leaving: Size = 0,
) -> Panel<Text, Int> {
  var panel = Panel.new(records_of(rows), wait, returning, leaving)
  panel.set_aside(spans.map(((member, first, last)) => Span<Text, Int> { member, first, last }))
  panel
}

pub fn readings<P: Period>(panel: Panel<Text, P>) -> List<Reading> {
  panel.index().map(point => point.reading)
}

pub const nobody = Reading.broken(:no_comparable_members)

// Each link is a member of its own, which takes over from the last and goes from the first amount
// to the second.
pub fn relay(links: [(Int, Int)]) -> Grid {
  List.filled_by(
    links.size,
    at => List.filled<Int?>(at, none) + [some(links[at].0), some(links[at].1)],
  )
}

// A member whose amounts never change, and the index that it gives.
pub const steady: List<Int?> = [100, 100, 100, 100]
pub const flat: List<Reading> = [:start, :linked(100.0), :linked(100.0), :linked(100.0)]
