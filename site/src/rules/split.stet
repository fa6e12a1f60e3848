// Cutting a pitch into shorter ones, and when that's worth offering.
must not panic

import ./advice { recommend }
import ./route { Pitch, Route, most_pitches }

// Each piece is at least 1 m long, and the route has to have room for them.
pub fn can_split(route: Route, index: Size, count: Int) -> Bool {
  require index < route.pitches.size

  2 <= count <= route.pitches[index].haul_length and count - 1 <= most_pitches - route.pitches.size
}

fn pieces_of(pitch: Pitch, count: Int) -> List<Pitch> {
  require 1 <= count <= pitch.haul_length
  claim result.size == count and result.sum(piece => Int(piece.haul_length)) == pitch.haul_length

  // The longest are lowest, and no two differ by more than a meter.
  claim every upper in 0..count {
    every lower in 0..upper {
      0 <= result[lower].haul_length - result[upper].haul_length <= 1
    }
  }

  // Only the top one keeps the edge, and all else is copied.
  claim every i, piece in result {
    piece.edge == (if i == count - 1 { pitch.edge } else { :clear })
      and Pitch { ..piece, haul_length: pitch.haul_length, edge: pitch.edge } == pitch
  }

  (shortest, left_over) = (pitch.haul_length / count, pitch.haul_length % count)
  var pieces = List<Pitch>()
  for i in 0..count {
    invariant pieces.sum(piece => Int(piece.haul_length)) == i * shortest + min(i, left_over)

    pieces.push(Pitch {
      ..pitch,
      haul_length: if i < left_over { shortest + 1 } else { shortest },
      edge: if i == count - 1 { pitch.edge } else { :clear },
    })
  }

  pieces
}

// The route with this pitch in that many pieces, if that's allowed.
pub fn split(route: Route, index: Size, count: Int) -> Route? {
  require index < route.pitches.size
  claim (result is not none)
    == (2 <= count <= route.pitches[index].haul_length and route.pitches.size + count - 1 <= 8)

  claim if result is some(longer) {
    spec pieces = pieces_of(route.pitches[index], count)
    longer == Route { ..route, pitches: longer.pitches }
      and longer.pitches == route.pitches[..index] + pieces + route.pitches[index + 1..]
  }

  claim if result is some(longer) { longer.length() == route.length() }

  if not can_split(route, index, count) { return none }
  pieces = pieces_of(route.pitches[index], count)
  Route { ..route, pitches: route.pitches[..index] + pieces + route.pitches[index + 1..] }
}

fn gives_each_a_rig(route: Route, index: Size, count: Int) -> Bool {
  require index < route.pitches.size

  can_split(route, index, count)
    and pieces_of(route.pitches[index], count)
      .all(piece => recommend(route.plan_on(piece)) is not none)
}

// If no rig will do on this pitch, the fewest pieces that would each have one.
pub fn pieces_to_offer(route: Route, index: Size) -> Int? {
  require index < route.pitches.size
  claim terminates

  spec is_stuck = recommend(route.plan_on(route.pitches[index])) is none
  claim every count: Int {
    if is_stuck and gives_each_a_rig(route, index, count) {
      result is some(fewest) and fewest <= count
    }
  }

  // Whoever takes the offer has a rig on every piece.
  claim if result is some(count) {
    is_stuck and split(route, index, count) is some(longer) and every i in index..index + count {
      recommend(longer.plan_on(longer.pitches[i])) is not none
    }
  }

  if recommend(route.plan_on(route.pitches[index])) is not none { return none }
  for count in 2..=most_pitches {
    if gives_each_a_rig(route, index, count) { return count }
  }

  none
}
