// Separates real change from changing membership in period-by-period records. It compares only the
// members that are present on both sides, and chains those comparisons into an index.

pub module

import ./period

pub trait Period = period.Period
