// The pulleys that the team carries, in the order in which they're rigged.
import json { Json }
import ./tension { Efficiency, Lineup, most_places }

// A pulley keeps its tag wherever it's moved in the bag, and is shown by a letter.
pub type Tag = Int where 0 <= it < most_places
pub data Pulley { tag: Tag, efficiency: Efficiency }
pub Pulley is Json

pub fn Pulley.letter(self) -> Text { "{Char(u8(65 + @tag))}" }

pub const carabiner_efficiency = 50

// The first pulley goes nearest the haulers, the second next, and so on toward the stretcher.
pub data Bag { pulleys: List<Pulley> }
  where pulleys.size <= most_places and has_distinct_tags(pulleys)

pub Bag is Json

fn has_distinct_tags(pulleys: [Pulley]) -> Bool {
  pulleys.all(pulley => pulleys.count(other => other.tag == pulley.tag) == 1)
}

pub fn Bag.of(efficiencies: [Efficiency]) -> Bag {
  require efficiencies.size <= most_places

  Bag {
    pulleys: List.filled_by(efficiencies.size, i => Pulley { tag: i, efficiency: efficiencies[i] }),
  }
}

// A rig can be studied even if the bag runs out. Each pulley that's missing is taken to be as poor
// as the poorest that the team has, or to be a bare carabiner if it has none.
pub fn Bag.stand_in_efficiency(self) -> Efficiency {
  claim every pulley in @pulleys { result <= pulley.efficiency }
  claim if @pulleys.is_empty() {
    result == 50
  } else {
    any pulley in @pulleys { result == pulley.efficiency }
  }

  @pulleys.min_by(pulley => pulley.efficiency)?.efficiency else carabiner_efficiency
}

pub fn Bag.lineup(self) -> Lineup {
  claim every i, pulley in @pulleys { result[i] == pulley.efficiency }
  claim every i in @pulleys.size..most_places { result[i] == @stand_in_efficiency() }

  var lineup: Lineup = [@stand_in_efficiency(); most_places]
  for i, pulley in @pulleys { lineup[i] = pulley.efficiency }

  lineup
}

pub fn Bag.is_full(self) -> Bool { @pulleys.size == most_places }

// Adds a pulley at the end, with the first letter that's free. A full bag stays as it is.
pub fn Bag.adding(take self, efficiency: Efficiency) -> Bag {
  claim never panics
  claim if @is_full() or every tag: Tag { @pulleys.any(pulley => pulley.tag == tag) } {
    result == self
  } else {
    result.pulleys.size == @pulleys.size + 1
      and result.pulleys[..@pulleys.size] == @pulleys
      and result.pulleys[@pulleys.size].efficiency == efficiency
  }

  if @is_full() { return self }
  for tag in 0..most_places {
    if @pulleys.all(pulley => pulley.tag != tag) {
      return Bag { pulleys: @pulleys + [Pulley { tag, efficiency }] }
    }
  }

  self
}

pub fn Bag.without(self, tag: Tag) -> Bag {
  // The advice counts what's in the bag, so that pulley has to go, and no other.
  claim every pulley: Pulley {
    result.pulleys.has(pulley) == (@pulleys.has(pulley) and pulley.tag != tag)
  }

  Bag { pulleys: @pulleys.filter(pulley => pulley.tag != tag) }
}

pub fn Bag.with_efficiency(self, tag: Tag, efficiency: Efficiency) -> Bag {
  // Just that pulley changes, and none moves.
  claim result.pulleys.size == @pulleys.size
  claim every i, pulley in @pulleys {
    result.pulleys[i].tag == pulley.tag
      and result.pulleys[i].efficiency
        == if pulley.tag == tag { efficiency } else { pulley.efficiency }
  }

  Bag {
    pulleys: @pulleys.map(pulley => if pulley.tag == tag {
      Pulley { tag, efficiency }
    } else {
      pulley
    }),
  }
}

// The pulleys with these tags, and then the others. Each group goes from its best to its poorest.
pub fn Bag.led_by(self, tags: [Tag]) -> Bag {
  Bag { pulleys: @pulleys.sorted_by(pulley => (not tags.has(pulley.tag), -pulley.efficiency)) }
}

// The two bags hold as many pulleys, and none in `worse` is better than its match in `better`.
pub spec fn is_no_better(worse: Bag, better: Bag) -> Bool {
  worse.pulleys.size == better.pulleys.size
    and every i, pulley in worse.pulleys { pulley.efficiency <= better.pulleys[i].efficiency }
}

pub proof fn worse_bag_gives_worse_lineup(worse: Bag, better: Bag) {
  require is_no_better(worse, better)
  claim every i in 0..most_places { worse.lineup()[i] <= better.lineup()[i] }
}

pub proof fn lowering_a_pulley_worsens_the_bag(bag: Bag, tag: Tag, efficiency: Efficiency) {
  require every pulley in bag.pulleys {
    if pulley.tag == tag { efficiency <= pulley.efficiency }
  }

  claim is_no_better(bag.with_efficiency(tag, efficiency), bag)
}
