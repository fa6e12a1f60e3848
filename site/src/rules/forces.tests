import ./bag { Bag, Tag }
import ./rig { all_rigs }
import ./tension { Efficiency }

// The line holds 981 N.
const lift = Plan { load: 100, slope: 90, bag: Bag.of([90, 80, 70]) }

test "a 2:1 on a 3:1 has the tensions that were worked out by hand" {
  rig = Rig(:three, top: :two)
  found = forces(rig, lift)

  // The gain is 1.9 × (1 + 0.8 + 0.56) = 4.484, and 981 N / 4.484 = 218.8 N.
  expect gain_text(found.gain) == "4.48:1"
  expect (found.effort(), found.effort_each(2), found.surviving_percent(rig)) == (219, 110, 74)
  expect found.shares.top.map(share => found.newtons(share)) == [219, 197]
  expect found.shares.base.map(share => found.newtons(share)) == [416, 333, 233]
}

test "a gain that's nearly whole isn't shown as whole" {
  expect gain_text(3 * whole_pull - 1) == "2.99:1"
  expect gain_text(3 * whole_pull + 1) == "3.00:1"
  expect gain_text(whole_pull * 5 / 100) == "0.05:1"
}

test "perfect pulleys keep the promise, even of a rig that needs more of them" {
  for rig in all_rigs {
    expect gain_text(forces(rig, Plan { bag: Bag.of([100]) }).gain) == "{rig.promised()}:1"
  }
}

test "a worn pulley never lowers the effort" (plan: Plan, tag: Tag, worn: Efficiency) {
  pulley = plan.bag.pulleys.first_where(it => it.tag == tag) else return
  worse = Plan { ..plan, bag: plan.bag.with_efficiency(tag, min(worn, pulley.efficiency)) }
  expect forces(plan.rig, worse).effort() >= forces(plan.rig, plan).effort()
}

test "the ends of every range give an answer" {
  heaviest = Plan { load: 600, slope: 59, ground: :scree, is_redirected: true, bag: Bag.of([10]) }

  // The line holds 6,865 N, and the redirect passes on a tenth of the pull.
  expect forces(Rig(:direct), heaviest).effort() == 68_650
  strongest = forces(Rig(:five, top: :five), Plan { ..heaviest, bag: Bag.of([100]) })
  expect (strongest.effort(), strongest.on_snag(12 * 600)) == (275, 180_000)
}
