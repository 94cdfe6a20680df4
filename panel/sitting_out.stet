// Which periods a member sits out and why, and which spans can be set aside.

part of like_for_like

// The first reason that a member has to sit out either of the periods that have these numbers.
fn Panel.reason_to_sit_out(self, member: M, from: Int, to: Int) -> Reason? {
  if @spans.has_either(member, from, to) { return :set_aside }
  if not @has_waited(member, min(from, to)) { return :newcomer }
  if @returning.has_either(member, from, to) { return :returning }
  if @leaving.has_either(member, from, to) { :leaving } else { none }
}

// Whether a member's wait is over by the period that has this number.
fn Panel.has_waited(self, member: M, number: Int) -> Bool {
  first = @first_seen.get(member) else return false
  first == @start or i128(number) - first >= @wait
}

// What a member records in this period isn't compared with any other.
pub spec fn Panel.sits_out(self, member: M, period: P) -> Bool {
  @applies(:set_aside, member, period)
    or @applies(:newcomer, member, period)
    or @applies(:returning, member, period)
    or @applies(:leaving, member, period)
}

// Whether a member has this reason to sit out a period, whatever others it has.
pub spec fn Panel.applies(self, reason: Reason, member: M, period: P) -> Bool {
  match reason {
    :set_aside => @spans.has(member, period.number())
    :newcomer => not @has_waited(member, period.number())
    :returning => @returning.has(member, period.number())
    :leaving => @leaving.has(member, period.number())
  }
}

// The member has at least one record.
pub spec fn Panel.knows(self, member: M) -> Bool { @first_seen.has(member) }

// There's a span at this position, and none before it has a fault.
spec fn Panel.accepts_before(self, spans: [Span<M, P>], at: Int) -> Bool {
  0 <= at < spans.size
    and every given in spans[..at] { not given.is_backward() and @knows(given.member) }
}
