import ./plan { Plan }
import ./route { example }

const grass = example.pitches[0]

const scree = Pitch {
  ..grass,
  haul_length: 12,
  ground: :scree,
  slope: 70,
  working_space: 4,
  edge: :padded,
}

const snow = Pitch {
  ..grass,
  haul_length: 45,
  ground: :snow,
  slope: 20,
  working_space: 10,
  is_redirected: true,
}

const three_pitches = Route { ..example, pitches: [grass, scree, snow] }

test "resets add up, and the gear is the most that any pitch needs" {
  (route, rig) = (three_pitches, example.rig)
  expect route.pitches.map(pitch => effort_on(rig, route, pitch)) == [349, 601, 260]
  expect (route.length(), total_resets(rig, route), hardest_pitch(rig, route)) == (77, 31, 1)
  expect (rope_to_carry(rig, route), pulleys_to_carry(rig, route)) == (96, 4)
}

test "of two pitches that are as hard, the lower is the hardest" {
  expect hardest_pitch(example.rig, Route { ..example, pitches: [snow, scree, grass, scree] }) == 1
}

test "the rig for the route is the simplest that does every pitch" {
  expect rig_for_route(three_pitches) == Rig(:two, top: :four)
  expect rig_for_route(Route { ..three_pitches, haulers: 2 }) is none
}

test "the rig for the fewest haulers is the simplest, and not the easiest" {
  route = Route { ..three_pitches, haulers: 2 }
  expect rig_for_fewest_haulers(route) == Rig(:two, top: :four)
  expect haulers_for_route(Rig(:two, top: :four), route) == 3
  expect effort_on(Rig(:three, top: :three), route, scree)
    < effort_on(Rig(:two, top: :four), route, scree)
}

test "a route with no load on the line needs no more than a direct pull" {
  route = Route.of(Plan { slope: 0, ground: :carried, edge: :rock })
  expect rig_for_route(route) == Rig(:direct) and hardest_pitch(route.rig, route) == 0
}
