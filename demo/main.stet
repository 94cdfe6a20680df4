// Reports on a small chain of shops. Station opens in February, Harbour closes after March, and in
// May the whole business moves to one outlet, which leaves nothing to compare. Pier opens in July,
// and the outlet shuts for half of September for a refit.

import csv
import like_for_like { Panel, Record, Reading, Reason, Span, Standing, base_level }
import time

type Usd = Decimal(2)

data Sale { shop: Text, month: time.YearMonth, sales: Usd }
Sale is csv.Csv

const sales_csv: Str = embed "sales.csv"

fn describe(reading: Reading) -> Text {
  match reading {
    :start => "{base_level}"
    :linked(level) => level.to_fixed(1)
    :broken(reason) => "break: {reason}"
  }
}

fn main() {
  records = csv.decode<Sale>(sales_csv, ',')
    .map(sale => Record { member: sale.shop, period: sale.month, amount: sale.sales.units })

  // A shop's opening month is seldom a full one, so it sits that out.
  var panel = Panel.new(records, wait: 1)

  // The refit's month stays in the totals, but isn't compared with the months around it.
  refit = time.YearMonth { year: 2026, month: 9 }
  panel.set_aside([Span { member: "Outlet", first: refit, last: refit }])

  var rows: List<List<Text>> = [
    ["month", "change", "continuing", "arrivals", "departures", "exclusions"],
  ]
  for split in panel.changes() {
    var row: List<Text> = ["{split.to}", "{Usd.units(split.change())}"]
    for standing in Standing.all { row.push("{Usd.units(split.part(standing).change())}") }
    rows.push(row)
  }

  for row in rows {
    Console.print(row[0].pad_end(7) + row[1..].map(cell => cell.pad_start(12)).join(""))
  }

  Console.print("\nmonth         total  index")
  for point in panel.index() {
    total = Usd.units(panel.total(point.period)).text()
    Console.print("{point.period}{total.pad_start(12)}  {describe(point.reading)}")
  }

  Console.print("\nmonth      excluded  why")
  for split in panel.changes() {
    explanation = panel.explain(split.from, split.to)
    for reason in Reason.all {
      part = explanation.part(reason)
      if part.members.is_empty() { continue }
      change = Usd.units(part.change()).text()
      Console.print("{split.to}{change.pad_start(12)}  {reason}: {part.members.join(", ")}")
    }
  }
}
