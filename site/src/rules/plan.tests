test "the line holds the weight along the slope, and the drag of the ground" {
  plan = Plan { load: 100, slope: 30, ground: :grass }

  // 981 N × (0.5 + 0.4 × 0.866) = 830.3 N
  expect plan.line_load() == 831
  expect Plan { ..plan, slope: 90 }.line_load() == 981
  expect Plan { ..plan, slope: 0 }.line_load() == 393
  expect Plan { ..plan, slope: 0, ground: :carried }.line_load() == 0
}

test "without friction, neither the ground nor a pulley takes anything" {
  plan = Plan { load: 200, slope: 30, ground: :scree, is_frictionless: true }
  expect plan.line_load() == 981
  expect plan.lineup() == [100; most_places]
}

test "the heaviest load matches the formula in floats, on every slope and ground" {
  for slope in 0..=90 {
    for ground in Ground.all {
      angle = F64(slope).to_radians()
      exact = 600.0 * 9.81 * (angle.sin() + F64(ground.drag) / 100.0 * angle.cos())
      expect exact - 0.01 <= F64(Plan { load: 600, slope, ground }.line_load()) <= exact + 1.01
    }
  }
}

test "a plan reads back as it was saved" (plan: Plan) {
  expect json.try_decode<Plan>(json.encode(plan)) == plan
}
