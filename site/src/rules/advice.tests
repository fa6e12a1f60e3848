import ./bag { Bag }

// The line holds 981 N. The efforts are 517 N for a 2:1, 362 N for a 3:1 and 272 N for a 2:1 on
// 2:1.
const lift = Plan { load: 100, slope: 90, haulers: 1, bag: Bag.of([90, 90, 90]) }

test "a team that has just enough pull gets the simpler rig" {
  expect recommend(Plan { ..lift, pull_each: 362 }) == Rig(:three)
  expect recommend(Plan { ..lift, pull_each: 361 }) == Rig(:two, top: :two)
  expect recommend(Plan { ..lift, haulers: 2, pull_each: 500 }) == Rig(:direct)
}

test "a rig is recommended down to the last meter of rope and the last pulley" {
  plan = Plan { ..lift, pull_each: 300, rope: 28, bag: Bag.of([90, 90]) }
  expect recommend(plan) == Rig(:two, top: :two)
  expect recommend(Plan { ..plan, rope: 27 }) is none
  expect recommend(Plan { ..plan, bag: Bag.of([90]) }) is none
  expect recommend(Plan { ..plan, is_redirected: true, rope: 200 }) is none
}

test "switching friction off doesn't fill an empty bag" {
  expect recommend(Plan { ..lift, pull_each: 600, bag: Bag.of([]), is_frictionless: true }) is none
}

test "a team that's too small is told what its gear could do" {
  plan = Plan { ..lift, pull_each: 100, rope: 27 }
  expect recommend(plan) is none and easiest_to_pull(plan) == Rig(:three)
  expect haulers_needed(Rig(:three), plan) == 4
  expect easiest_to_pull(Plan { ..plan, rope: 23 }) is none
}

test "a shortfall says how much of each thing is missing" {
  plan = Plan { ..lift, pull_each: 200, rope: 15 }

  // The gain is 4.0951, so the effort is 240 N.
  expect shortfall(Rig(:five), plan) == Shortfall { pulleys: 1, meters_of_rope: 13, newtons: 40 }
}

test "of two stacks with as many pulleys, the one with the smaller rig underneath is simpler" {
  // The line holds 1,962 N, so no 4:1 will do, and both of the 6:1 rigs would.
  plan = Plan { ..lift, load: 200, pull_each: 400, is_frictionless: true }
  expect shortfall(Rig(:three, top: :two), plan).is_nothing()
  expect recommend(plan) == Rig(:two, top: :three)
}
