// The change between two periods, split by where each member stands.

import ./period { Period }

// Where a member stands between two periods. Only a continuing member is comparable.
pub type Standing =
  // It's in both periods, and has finished its wait.
  | continuing
  // It's only in the period that's compared to.
  | arrival
  // It's only in the period that's compared from.
  | departure
  // It's in both periods, but is still waiting.
  | excluded

// The members that have one standing, and what they recorded on each side.
pub data Part<M: Owned> { members: List<M> = [], before: Int = 0, after: Int = 0 }

pub fn Part.change(self) -> Int { @after - @before }

// `before` and `after` are the two periods' totals, and the four parts make up each of them.
pub data Comparison<M: Owned, P: Period> {
  from: P,
  to: P,
  before: Int = 0,
  after: Int = 0,
  continuing: Part<M> = Part {},
  arrivals: Part<M> = Part {},
  departures: Part<M> = Part {},
  exclusions: Part<M> = Part {},
}

// The change in the total, whatever its cause.
pub fn Comparison.change(self) -> Int { @after - @before }

// The like-for-like growth, as a percentage. It's none unless the continuing members start from a
// positive total, so it's none if nobody is comparable.
pub fn Comparison.growth_percent(self) -> F64? {
  if @continuing.before <= 0 { return none }
  100.0 * F64(@continuing.change()) / F64(@continuing.before)
}

pub fn Comparison.part(self, standing: Standing) -> edit Part<M> {
  match standing {
    :continuing => @continuing
    :arrival => @arrivals
    :departure => @departures
    :excluded => @exclusions
  }
}
