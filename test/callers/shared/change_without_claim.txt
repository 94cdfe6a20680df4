// A caller's src/change.stet, when its release should have nothing to prove.

import local/like_for_like { Panel, Period }

pub fn between<M: Key + Copy + Owned, P: Period>(panel: Panel<M, P>, from: P, to: P) -> Int {
  panel.compare(from, to).change()
}
