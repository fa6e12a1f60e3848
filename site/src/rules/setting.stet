// The numbers in a plan that are typed or slid, so that one control can serve them all.
import ./plan { Plan }

pub table Setting | label: Str      | unit: Str | low: Int | high: Int {
  load            | "Load"          | "kg"      | 10       | 600
  slope           | "Slope"         | "°"       | 0        | 90
  haul_length     | "Haul length"   | "m"       | 1        | 200
  working_space   | "Working space" | "m"       | 1        | 50
  haulers         | "Haulers"       | ""        | 1        | 12
  pull_each       | "Each can pull" | "N"       | 50       | 600
  rope            | "Rope carried"  | "m"       | 10       | 600
}

pub fn Setting.of_plan(self, plan: Plan) -> Int {
  match self {
    :load => plan.load
    :slope => plan.slope
    :haul_length => plan.haul_length
    :working_space => plan.working_space
    :haulers => plan.haulers
    :pull_each => plan.pull_each
    :rope => plan.rope
  }
}

pub fn Setting.set(self, edit plan: Plan, number: Int) {
  require @low <= number <= @high

  // The table offers no number that the plan's types would refuse.
  claim never panics
  claim every other: Setting {
    other.of_plan(plan) == if other == self { number } else { other.of_plan(old plan) }
  }

  match self {
    :load => plan.load = number
    :slope => plan.slope = number
    :haul_length => plan.haul_length = number
    :working_space => plan.working_space = number
    :haulers => plan.haulers = number
    :pull_each => plan.pull_each = number
    :rope => plan.rope = number
  }
}
