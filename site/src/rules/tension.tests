const mixed: Lineup = [90, 80, 70, 60, 50, 40, 30, 20, 10]

fn in_thousandths(shares: [Share]) -> List<i128> { shares.map(share => share * 1000 / whole_pull) }

test "a Z-rig with 90% pulleys gives the 2.71 of the rescue manuals" {
  found = tensions(Rig(:three), false, [90; most_places])
  expect in_thousandths(found.base) == [1000, 900, 810]
  expect found.on_load() == whole_pull * 271 / 100
}

test "a stacked rig's base is pulled by all the strands of its top" {
  found = tensions(Rig(:three, top: :two), false, mixed)
  expect in_thousandths(found.top) == [1000, 900]
  expect in_thousandths(found.base) == [1900, 1520, 1064]
}

test "a redirect takes the first pulley, and only costs tension" {
  expect in_thousandths(tensions(Rig(:direct), true, mixed).base) == [900]
  expect in_thousandths(tensions(Rig(:two), true, mixed).base) == [900, 720]
}

// The advantage of one layer in floats, by the nested formula 1 + a(1 + b(1 + …)).
fn nested_advantage(pulleys: [Efficiency]) -> F64 {
  first = pulleys.first() else return 1.0
  1.0 + F64(first) / 100.0 * nested_advantage(pulleys[1..])
}

test "the advantage is what the nested formula gives" (rig: Rig, lineup: Lineup) {
  top = nested_advantage(lineup[1..rig.top.strands])
  base = nested_advantage(lineup[rig.top.strands..rig.pulleys() + 1])
  found = F64(tensions(rig, true, lineup).on_load()) / F64(whole_pull)
  expect found.is_near(F64(lineup[0]) / 100.0 * top * base, 1e-12)
}
