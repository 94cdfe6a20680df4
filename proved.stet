// Laws about several calls together. This file is only here for its proofs, and users can't import
// it.

import ./like_for_like { Comparison, Panel, Period, Record }

// Once records are accepted, no change or growth figure that a caller can ask for overflows.
pub fn read_every_change<M: Key + Copy + Owned, P: Period>(
  records: [Record<M, P>],
  wait: Size,
  from: P,
  to: P,
) {
  claim never panics

  panel = Panel.new(records, wait) catch _ { return }
  read_changes(panel.compare(from, to))
  for split in panel.changes() { read_changes(split) }
}

fn read_changes<M: Owned, P: Period>(split: Comparison<M, P>) {
  proved require split.is_within_limit()
  claim never panics

  _ = split.change()
  _ = split.continuing.change()
  _ = split.arrivals.change()
  _ = split.departures.change()
  _ = split.exclusions.change()
  _ = split.growth_percent()
}
