// The periods in which a caller sets a member aside, and why they may be refused.

import ./period { Period }
import ./schedule { Stretch }

// A member sits out every period from `first` to `last`, both included. If `last` is none, the span
// has no end.
pub data Span<M: Key + Copy + Owned, P: Period> { member: M, first: P, last: P? }

// Why some spans were refused. Each case holds a span's position in the list, counting from 0.
// These aren't cases of Problem, so that a caller who has no spans needn't handle them.
pub type SpanProblem =
  | ends_before_start(Int)
  // Its member has no record at all. A mistyped name would silently leave the real member in.
  | unknown_member(Int)

pub SpanProblem is Shown {
  fn text(self) -> Text {
    match self {
      :ends_before_start(at) => "spans[{at}] ends before it starts"
      :unknown_member(at) => "spans[{at}] names a member that has no record"
    }
  }
}

internal fn Span.stretch(self) -> Stretch {
  Stretch { first: @first.number(), last: @last?.number() else Int.max_value() }
}

pub spec fn Span.covers(self, number: Int) -> Bool {
  @first.number() <= number and if @last is some(last) { number <= last.number() } else { true }
}

pub spec fn Span.is_backward(self) -> Bool {
  @last is some(last) and last.number() < @first.number()
}
