// Lists the periods that `changes()` and the index run over.

import ./numbering { are_distinct, are_in_step }
import ./period { Period }

// Puts distinct periods in order, and adds the first period of each gap between them. That's enough
// to stop a comparison from jumping the gap, and one mistyped year can't add millions of periods.
internal fn timeline<P: Period>(recorded: [P]) -> List<P> {
  spec is_fit = are_distinct(recorded) and are_in_step(recorded)

  claim if is_fit { is_timeline(result, recorded) }

  sorted = recorded.sorted_by(item => item.number())

  prove if is_fit {
    every i in 0..sorted.size {
      every j in 0..i { sorted[j].number() < sorted[i].number() }
    }
  }

  var periods = List<P>()
  for done, period in sorted {
    invariant if done == 0 { periods.is_empty() } else { periods.last() == sorted[done - 1] }
    invariant every earlier in sorted[..done] { periods.has(earlier) }
    invariant if is_fit {
      every at in 1..periods.size { periods[at - 1].number() < periods[at].number() }
    }

    invariant if is_fit {
      every at in 1..periods.size {
        if recorded.has(periods[at - 1]) { periods[at].number() == periods[at - 1].number() + 1 }
      }
    }

    invariant every at, listed in periods {
      recorded.has(listed) or (0 < at < periods.size - 1 and recorded.has(periods[at - 1]))
    }

    if periods.last() is some(last) and last.next() is some(next) and next != period {
      periods.push(next)
    }

    periods.push(period)
  }

  periods
}

// The periods are in order, and have each recorded one. That's followed by the very next period, if
// by any. Any other period stands for a gap, so it lies between two recorded ones.
internal spec fn is_timeline<P: Period>(periods: [P], recorded: [P]) -> Bool {
  (every period in recorded { periods.has(period) })
    and (every at in 1..periods.size { periods[at - 1].number() < periods[at].number() })
    and (every at in 1..periods.size {
      if recorded.has(periods[at - 1]) { periods[at].number() == periods[at - 1].number() + 1 }
    })
    and every at, period in periods {
      recorded.has(period) or (0 < at < periods.size - 1 and recorded.has(periods[at - 1]))
    }
}
