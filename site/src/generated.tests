// The three rules, as the page shows them on generated plans.
import test_tabs
import ./reading { expect_page_to_show, open_plan }
import ./rules/plan { Plan }

with test_tabs

test "the page shows what the plain model works out" (plan: Plan) {
  expect_page_to_show(open_plan(plan), plan)
}
