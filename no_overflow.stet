// Proves that nothing overflows from one call to the next. This file is only here for its proofs,
// and users can't import it.

import ./like_for_like { Comparison, Panel, Period, Reason, Record, Span }

// Once records are accepted, no change or growth figure that a caller can ask for overflows.
pub fn read_every_change<M: Key + Copy + Owned, P: Period>(
  records: [Record<M, P>],
  wait: Size,
  returning: Size,
  leaving: Size,
  spans: [Span<M, P>],
  from: P,
  to: P,
  reason: Reason,
) {
  claim never panics

  var panel = Panel.new(records, wait, returning, leaving) catch _ { return }
  panel.set_aside(spans) catch _ {}
  read_changes(panel.compare(from, to))
  for split in panel.changes() { read_changes(split) }

  explanation = panel.explain(from, to)
  _ = explanation.part(reason).change()
}

fn read_changes<M: Owned, P: Period>(split: Comparison<M, P>) {
  proved require split.is_within_limit()
  claim never panics

  _ = split.change()
  _ = split.continuing.change()
  _ = split.arrivals.change()
  _ = split.departures.change()
  _ = split.exclusions.change()
  _ = split.growth_percent()
}
