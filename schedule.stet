// The periods that each member sits out for one reason. They're kept as stretches, so a long one
// costs no more than a short one.

// Period numbers from `first` to `last`, both included. A count can reach past the ends of an Int.
internal data Stretch { first: i128, last: i128 }

internal spec fn Stretch.covers(self, number: Int) -> Bool { @first <= number <= @last }

internal type Schedule<M: Key + Copy + Owned> { by_member: Map<M, List<Stretch>> }
  claim every _, stretches in @by_member { are_in_order(stretches) }

// The stretches can be in any order, and may overlap.
internal fn Schedule.new(stretches: [(M, Stretch)]) -> Schedule<M> {
  claim every member: M, number: Int {
    result.has(member, number)
      == any pair in stretches { pair.0 == member and pair.1.covers(number) }
  }

  var schedule = Schedule<M> { by_member: Map() }
  schedule.add(stretches)
  schedule
}

internal fn Schedule.add(edit self, stretches: [(M, Stretch)]) {
  claim every member: M, number: Int {
    @has(member, number)
      == ((old self).has(member, number)
        or any pair in stretches { pair.0 == member and pair.1.covers(number) })
  }

  groups = stretches.group_by(pair => pair.0)
  for member, pairs in groups {
    invariant every other: M, number: Int {
      @has(other, number)
        == ((old self).has(other, number)
          or (not _rest.has(other)
            and any pair in stretches { pair.0 == other and pair.1.covers(number) }))
    }

    prove every number: Int {
      is_covered(pairs.map(pair => pair.1), number)
        == any pair in stretches { pair.0 == member and pair.1.covers(number) }
    }

    edit own = @by_member.get_or_insert(member, [])
    own = put_in_order(own + pairs.map(pair => pair.1))
  }
}

// Whether one of a member's stretches covers the period that has this number.
internal spec fn Schedule.has(self, member: M, number: Int) -> Bool {
  @by_member.get(member) is some(stretches) and is_covered(stretches, number)
}

internal fn Schedule.has_either(self, member: M, from: Int, to: Int) -> Bool {
  claim result == (@has(member, from) or @has(member, to))

  // Even an empty Map would hash the member, and slow down callers who have no use for this rule.
  if @by_member.is_empty() { return false }

  stretches = @by_member.get(member) else return false
  search(stretches, from) or search(stretches, to)
}

fn search(stretches: [Stretch], number: Int) -> Bool {
  proved require are_in_order(stretches)
  claim result == is_covered(stretches, number)

  begun = stretches.partition_point(stretch => stretch.first <= number)
  begun > 0 and number <= stretches[begun - 1].last
}

// Sorts the stretches and drops each that lies inside an earlier one. Of those that have begun by
// any period, the last then reaches furthest.
fn put_in_order(stretches: [Stretch]) -> List<Stretch> {
  claim are_in_order(result)
  claim every number: Int { is_covered(result, number) == is_covered(stretches, number) }

  sorted = stretches.sorted_by(item => item.first)
  var kept = List<Stretch>()
  for at, stretch in sorted {
    invariant every done in kept {
      every later in sorted[at..] { done.first <= later.first }
    }

    invariant every number: Int { is_covered(kept, number) == is_covered(sorted[..at], number) }

    if kept.last() is some(earlier) and stretch.last <= earlier.last { continue }
    kept.push(stretch)
  }

  kept
}

spec fn are_in_order(stretches: [Stretch]) -> Bool {
  every i in 0..stretches.size {
    every j in 0..i {
      stretches[j].first <= stretches[i].first and stretches[j].last <= stretches[i].last
    }
  }
}

spec fn is_covered(stretches: [Stretch], number: Int) -> Bool {
  any stretch in stretches { stretch.covers(number) }
}
