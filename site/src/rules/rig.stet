// The rigs that the page knows, and what can be counted on each before any force is applied.
import json { Json }
import ./by_hand

// One rope that weaves between the anchor and a traveling rope grab. `strands` of it pull on the
// grab, which is the advantage that the arrangement promises.
pub table Arrangement | strands: Int | nickname: Str {
  direct              | 1            | "Direct pull"
  two                 | 2            | "C-rig"
  three               | 3            | "Z-rig"
  four                | 4            | "Tackle"
  five                | 5            | "Tackle"
}

pub Arrangement is Json

// There's a pulley between each strand and the next.
pub fn Arrangement.pulleys(self) -> Int { @strands - 1 }

// The last strand leaves a traveling pulley, and from there they alternate with the anchor's.
pub fn Arrangement.traveling_pulleys(self) -> Int { @strands / 2 }

// With an odd number of strands, the first is the line that's being hauled. With an even number,
// the first is tied to the anchor, and the hauled line goes slack beyond the grab.
pub fn Arrangement.is_tied_off(self) -> Bool { @strands % 2 == 0 }

pub fn Arrangement.ratio(self) -> Text { "{@strands}:1" }

// `base` hauls the stretcher's line, and `top` hauls the last strand of `base`. A top that's
// direct means that nothing is stacked, and a direct base has nothing to stack on.
pub data Rig { base: Arrangement, top: Arrangement } where base != :direct or top == :direct
pub Rig is Json

pub fn Rig.new(base: Arrangement, top: Arrangement = :direct) -> Rig {
  Rig { base, top: if base == :direct { :direct } else { top } }
}

pub fn Rig.is_stacked(self) -> Bool { @top != :direct }

// The whole-number advantage that the rig would have without friction.
pub fn Rig.promised(self) -> Int { @base.strands * @top.strands }

pub fn Rig.pulleys(self) -> Int { @base.pulleys() + @top.pulleys() }

pub fn Rig.traveling_pulleys(self) -> Int { @base.traveling_pulleys() + @top.traveling_pulleys() }

pub fn Rig.title(self) -> Text {
  if @is_stacked() {
    "{@top.ratio()} on {@base.ratio()}"
  } else {
    "{@base.ratio()} {@base.nickname}"
  }
}

// Fewer pulleys are simpler. Among rigs with as many, one that isn't stacked is simpler, and then
// the one with the smaller base, which needs fewer resets.
pub fn Rig.complexity(self) -> Int {
  @pulleys() * 100 + (if @is_stacked() { 10 } else { 0 }) + @base.strands
}

// No two rigs tie, and the number puts them in just the order that's promised.
pub proof fn complexity_orders_the_rigs(rig: Rig, other: Rig) {
  claim (rig.complexity() < other.complexity()) == by_hand.is_simpler(rig, other)
  claim (rig.complexity() == other.complexity()) == (rig == other)
}

// Every rig, from the simplest.
pub const all_rigs: List<Rig> = list_rigs()

fn list_rigs() -> List<Rig> {
  var rigs: List<Rig> = [Rig(:direct)]
  for base in Arrangement.all[1..] {
    for top in Arrangement.all { rigs.push(Rig(base, top: top)) }
  }

  rigs.sorted_by(rig => rig.complexity())
}

pub proof fn every_rig_is_listed(rig: Rig) { claim all_rigs.has(rig) }
