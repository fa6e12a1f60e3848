// Where each pulley goes. The bag's pulleys fill a rig's places in order, from the haulers toward
// the stretcher: first any redirect, then the top's, and then the base's.
//
// The tensions, the drawing, the needs and the best order all have to agree on that, so they take
// it from here. Their claims count for themselves, so that a slip here can't get past them.
import ./rig { Rig }

pub const redirect_place = 0

// The top's places are top_start..base_start, and the base's are base_start..count.
pub data Places { top_start: Size, base_start: Size, count: Size }

pub fn Places.new(rig: Rig, is_redirected: Bool) -> Places {
  top_start = if is_redirected { redirect_place + 1 } else { 0 }
  base_start = top_start + rig.top.pulleys()
  Places { top_start, base_start, count: base_start + rig.base.pulleys() }
}

// That's one or none.
pub fn Places.redirects(self) -> Size { @top_start }
