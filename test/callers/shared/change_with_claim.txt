// A caller's src/change.stet, when its release should prove the package's claims for its types.

import local/like_for_like { Panel, Period }

pub fn between<M: Key + Copy + Owned, P: Period>(panel: Panel<M, P>, from: P, to: P) -> Int {
  claim result == panel.total(to) - panel.total(from)

  panel.compare(from, to).change()
}
