// Carries the haulers' pull through a rig, one imperfect pulley at a time.
//
// Tensions here are shares of that pull, counted so finely that they're all exact.
import ./places { Places, redirect_place }
import ./rig { Rig }

part proofs/tension

// The share of the strand that the haulers hold. It has a factor of 100 for each of the nine places
// in a rig, so no pulley's percentage leaves a remainder.
pub const whole_pull: i128 = 1_000_000_000_000_000_000

// No rig promises more than 25:1, and friction only takes away.
pub type Share = i128 where 0 <= it <= 25 * whole_pull

// The percentage of a strand's tension that a pulley passes on to the next strand.
pub type Efficiency = Int where 10 <= it <= 100

// The efficiency at each place in a rig, from the haulers toward the stretcher. The largest rig
// has eight pulleys and a redirect, and a smaller one leaves the rest of the places unused.
pub const most_places = 9
pub type Lineup = [Efficiency; most_places]

// Each layer's strands are in order from the haulers' end.
pub data Tensions { top: List<Share>, base: List<Share> }
  where top.size <= 5 and base.size <= 5 and base.sum() <= 25 * whole_pull

// All of the base's strands pull on the stretcher's line.
pub fn Tensions.on_load(self) -> Share { @base.sum() }

// A redirect is one more pulley on the anchor, which turns the last strand back down the slope.
pub fn tensions(rig: Rig, is_redirected: Bool, lineup: Lineup) -> Tensions {
  claim never panics
  claim terminates
  claim result.top.size == rig.top.strands and result.base.size == rig.base.strands
  claim result.base.sum() == delivered(rig, is_redirected, lineup)

  // From the haulers on, each strand has exactly what its pulley passes on of the strand before,
  // with no rounding. The base is pulled by all the strands of the top.
  spec first = if is_redirected { 1 } else { 0 }
  claim result.top[0] * 100 == whole_pull * (if is_redirected { lineup[0] } else { 100 })
  claim every i in 1..result.top.size {
    result.top[i] * 100 == result.top[i - 1] * lineup[first + i - 1]
  }

  claim result.base[0] == result.top.sum()
  claim every i in 1..result.base.size {
    result.base[i] * 100 == result.base[i - 1] * lineup[first + result.top.size + i - 2]
  }

  // Friction never adds to a pull, and it never takes all of one.
  claim whole_pull / 10 <= result.base.sum() <= rig.promised() * whole_pull

  Places { top_start, base_start, count } = Places(rig, is_redirected)
  pull = if is_redirected { whole_pull * lineup[redirect_place] / 100 } else { whole_pull }
  top = weave(pull, lineup[top_start..base_start])
  base = weave(top.sum(), lineup[base_start..count])
  proof nothing_is_rounded(whole_pull, lineup[..top_start], most_places)
  proof nothing_is_rounded(pull, lineup[top_start..base_start], most_places - top_start)
  proof nothing_is_rounded(top.sum(), lineup[base_start..count], most_places - base_start)
  Tensions { top, base }
}

// The tension in each strand of one rope, which is pulled at one end and runs over these pulleys.
fn weave(pull: Share, pulleys: [Efficiency]) -> List<Share> {
  claim result.size == pulleys.size + 1 and result[0] == pull
  claim every i in 0..pulleys.size { result[i + 1] == result[i] * pulleys[i] / 100 }
  claim every i in 0..result.size { result[i] == last_strand(pull, pulleys[..i]) }
  claim result.sum() == all_strands(pull, pulleys)

  var strands: List<Share> = [pull]
  for i, efficiency in pulleys {
    invariant strands.size == i + 1 and strands[i] == last_strand(pull, pulleys[..i])

    strands.push(strands[i] * efficiency / 100)
  }

  strands
}

// What follows says the same as the code above, in the form that the proofs work on.

pub spec fn last_strand(pull: Int, pulleys: [Efficiency]) -> Int {
  claim if pull >= 0 { 0 <= result <= pull }

  last = pulleys.last() else return pull
  last_strand(pull, pulleys[..pulleys.size - 1]) * last / 100
}

pub spec fn all_strands(pull: Int, pulleys: [Efficiency]) -> Int {
  claim if pull >= 0 { pull <= result <= pull * (pulleys.size + 1) }

  if pulleys.is_empty() { return pull }
  all_strands(pull, pulleys[..pulleys.size - 1]) + last_strand(pull, pulleys)
}

// The share of the haulers' pull that reaches the stretcher.
pub spec fn delivered(rig: Rig, is_redirected: Bool, lineup: Lineup) -> Int {
  first = if is_redirected { 1 } else { 0 }
  middle = first + rig.top.strands - 1
  on_top = last_strand(whole_pull, lineup[..first])
  on_base = all_strands(on_top, lineup[first..middle])
  all_strands(on_base, lineup[middle..middle + rig.base.strands - 1])
}

pub proof fn perfect_pulleys_deliver_the_promise(rig: Rig, is_redirected: Bool, lineup: Lineup) {
  require every efficiency in lineup { efficiency == 100 }
  claim delivered(rig, is_redirected, lineup) == rig.promised() * whole_pull

  first = if is_redirected { 1 } else { 0 }
  middle = first + rig.top.strands - 1
  nothing_is_lost(whole_pull, lineup[first..middle])
  nothing_is_lost(whole_pull * rig.top.strands, lineup[middle..middle + rig.base.strands - 1])
}

pub proof fn worse_pulleys_deliver_no_more(
  rig: Rig,
  is_redirected: Bool,
  worse: Lineup,
  better: Lineup,
) {
  require every i in 0..most_places { worse[i] <= better[i] }
  claim delivered(rig, is_redirected, worse) <= delivered(rig, is_redirected, better)

  first = if is_redirected { 1 } else { 0 }
  middle = first + rig.top.strands - 1
  end = middle + rig.base.strands - 1
  weak = last_strand(whole_pull, worse[..first])
  strong = last_strand(whole_pull, better[..first])
  strands_are_no_tighter(weak, worse[first..middle], strong, better[first..middle])
  strands_are_no_tighter(
    all_strands(weak, worse[first..middle]),
    worse[middle..end],
    all_strands(strong, better[first..middle]),
    better[middle..end],
  )
}
