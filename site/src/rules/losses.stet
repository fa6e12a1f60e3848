// Where the rest of a rig's promised advantage goes.
must not panic

import ./needs { pulleys_needed }
import ./plan { Plan }
import ./rig { Rig }
import ./tension { Lineup, Share, most_places, tensions, whole_pull }

// The advantage that each pulley costs, from the haulers' end. Friction is switched on one pulley
// at a time, so each is charged for what it takes of the tension that reaches it.
pub fn losses(rig: Rig, plan: Plan) -> List<Share> {
  claim terminates

  real = plan.lineup()
  var lineup: Lineup = [100; most_places]
  var gain: Share = rig.promised() * whole_pull
  var lost = List<Share>()
  for place in 0..pulleys_needed(rig, plan) {
    invariant every later in place..most_places { lineup[later] == 100 }

    // No pulley adds to the advantage, so what it costs is a share too.
    spec before = lineup
    lineup[place] = real[place]
    proof tension.worse_pulleys_deliver_no_more(rig, plan.is_redirected, lineup, before)
    remaining = tensions(rig, plan.is_redirected, lineup).on_load()
    lost.push(gain - remaining)
    gain = remaining
  }

  lost
}
