import ./bag { Bag }
import ./forces { forces }

test "a Z-rig's first pulley costs two strands, and its second only one" {
  expect losses(Rig(:three), Plan { bag: Bag.of([90, 90]) })
    == [whole_pull * 20 / 100, whole_pull * 9 / 100]
}

test "what's lost and what survives add up to the promise" (plan: Plan) {
  lost = losses(plan.rig, plan)
  expect lost.all(loss => loss >= 0)
  expect lost.sum() + forces(plan.rig, plan).gain == plan.rig.promised() * whole_pull
}
