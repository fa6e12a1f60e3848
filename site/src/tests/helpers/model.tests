// A plain model of a haul, written from README.md, for the page's tests to compare with. It takes
// a Plan and a Rig only as data, and calls nothing in rules/. Keep it that way.
import ../../rules/plan { Plan }
import ../../rules/rig { Arrangement, Rig }

// `base` and `top` count strands, and `crossings` is of the working space, without a redirect.
pub data ModelRig { title: Text, base: Int, top: Int, pulleys: Int, crossings: Int }

fn listed(title: Str, base: Int, top: Int, pulleys: Int, crossings: Int) -> ModelRig {
  ModelRig { title, base, top, pulleys, crossings }
}

// From the simplest.
pub const rigs: List<ModelRig> = [
  listed("1:1 Direct pull", 1, 1, 0, 1),
  listed("2:1 C-rig", 2, 1, 1, 3),
  listed("3:1 Z-rig", 3, 1, 2, 3),
  listed("2:1 on 2:1", 2, 2, 2, 5),
  listed("4:1 Tackle", 4, 1, 3, 5),
  listed("3:1 on 2:1", 2, 3, 3, 5),
  listed("2:1 on 3:1", 3, 2, 3, 5),
  listed("5:1 Tackle", 5, 1, 4, 5),
  listed("4:1 on 2:1", 2, 4, 4, 7),
  listed("3:1 on 3:1", 3, 3, 4, 5),
  listed("2:1 on 4:1", 4, 2, 4, 7),
  listed("5:1 on 2:1", 2, 5, 5, 7),
  listed("4:1 on 3:1", 3, 4, 5, 7),
  listed("3:1 on 4:1", 4, 3, 5, 7),
  listed("2:1 on 5:1", 5, 2, 5, 7),
  listed("5:1 on 3:1", 3, 5, 6, 7),
  listed("4:1 on 4:1", 4, 4, 6, 9),
  listed("3:1 on 5:1", 5, 3, 6, 7),
  listed("5:1 on 4:1", 4, 5, 7, 9),
  listed("4:1 on 5:1", 5, 4, 7, 9),
  listed("5:1 on 5:1", 5, 5, 8, 9),
]

const by_strands: List<Arrangement> = [:direct, :two, :three, :four, :five]

pub fn ModelRig.as_rig(self) -> Rig {
  Rig { base: by_strands[@base - 1], top: by_strands[@top - 1] }
}

pub fn chosen(plan: Plan) -> ModelRig {
  rigs.first_where(rig => rig.as_rig() == plan.rig) else panic("no such rig")
}

pub fn usual(plan: Plan) -> ModelRig? { plan.usual_rig.map(rig => chosen(Plan { rig })) }

fn redirects(plan: Plan) -> Int {
  if plan.is_redirected { 1 } else { 0 }
}

pub fn ModelRig.pulleys_on(self, plan: Plan) -> Int { @pulleys + redirects(plan) }

pub fn ModelRig.rope_over(self, meters: Int, plan: Plan) -> Int {
  plan.haul_length + (@crossings + redirects(plan)) * meters + 3
}

// The team starts with the whole working space, and gives up a meter at a time.
pub fn ModelRig.length_on(self, plan: Plan) -> Int {
  var meters: Int = plan.working_space
  while meters > 1 and @rope_over(meters, plan) > plan.rope { meters -= 1 }

  meters
}

pub fn ModelRig.rope_on(self, plan: Plan) -> Int { @rope_over(@length_on(plan), plan) }

pub fn ModelRig.can_be_built(self, plan: Plan) -> Bool {
  @pulleys_on(plan) <= plan.bag.pulleys.size and @rope_on(plan) <= plan.rope
}

pub fn ModelRig.resets_on(self, plan: Plan) -> Int {
  if @base == 1 { return 0 }
  travel = plan.haul_length * (if @top > 1 { @base } else { 1 })
  (travel - 1) / @length_on(plan)
}

// The percentage that the pulley at this place passes on, counting from the haulers.
pub fn efficiency_at(place: Int, plan: Plan) -> Int {
  if plan.is_frictionless { return 100 }
  carried = plan.bag.pulleys.map(pulley => Int(pulley.efficiency))
  if place < carried.size { carried[place] } else { carried.min() else 50 }
}

// An exact multiple of the haulers' pull.
pub data Fraction { over: i128, under: i128 }

pub fn Fraction.to_float(self) -> F64 { F64(@over) / F64(@under) }

fn Fraction.percent(self, percent: Int) -> Fraction {
  Fraction { over: @over * percent, under: @under * 100 }
}

// Each drawn strand's tension, from the stretcher's line to the haulers.
pub fn ModelRig.strands_on(self, plan: Plan) -> List<Fraction> {
  var strands: List<Fraction> = [Fraction { over: 1, under: 1 }]
  var place = 0
  if plan.is_redirected {
    strands.push(strands[0].percent(efficiency_at(0, plan)))
    place = 1
  }

  for count in [@top, @base] {
    if count == 1 { continue }
    var tension = strands[strands.size - 1]
    var on_grab = tension
    for _ in 1..count {
      tension = tension.percent(efficiency_at(place, plan))
      strands.push(tension)
      on_grab = Fraction { over: on_grab.over * 100 + tension.over, under: tension.under }
      place += 1
    }

    // A layer that's tied to the anchor leaves the line slack beyond its grab.
    if count % 2 == 0 { strands.push(Fraction { over: 0, under: 1 }) }
    strands.push(on_grab)
  }

  strands.reversed()
}

pub fn ModelRig.gain_on(self, plan: Plan) -> Fraction { @strands_on(plan)[0] }

pub fn rounded_up(over: i128, under: i128) -> Int {
  Int(over / under) + (if over % under == 0 { 0 } else { 1 })
}

// Each drawn strand's tension in newtons, if the stretcher's line holds this load.
pub fn ModelRig.newtons_on(self, plan: Plan, load: Int) -> List<Int> {
  line = @gain_on(plan)
  @strands_on(plan).map(it => rounded_up(it.over * (line.under / it.under) * load, line.over))
}

pub fn line_load(plan: Plan) -> F64 {
  drag = match plan.ground {
    _ if plan.is_frictionless => 0.0
    :carried => 0.0
    :ice => 0.1
    :snow => 0.25
    :grass => 0.4
    :scree => 0.6
  }

  angle = F64(plan.slope).to_radians()
  F64(plan.load) * 9.81 * (angle.sin() + drag * angle.cos())
}

// What the line holds above the edge, if it holds these whole newtons below it.
pub fn above_edge(below: Int, plan: Plan) -> Int {
  tenths = match plan.edge {
    _ if plan.is_frictionless => 10
    :clear => 10
    :roller => 9
    :padded => 7
    :rock => 5
  }

  var above = below
  while above * tenths < below * 10 { above += 1 }

  above
}

// The plan with its own pitch, and with all else taken from `other`.
pub fn sharing(plan: Plan, other: Plan) -> Plan {
  Plan {
    ..other,
    slope: plan.slope,
    ground: plan.ground,
    haul_length: plan.haul_length,
    working_space: plan.working_space,
    is_redirected: plan.is_redirected,
    edge: plan.edge,
  }
}

// Deals the pitch's meters out from the bottom, or gives none if the split isn't allowed.
pub fn pieces(plan: Plan, count: Int, pitches: Int) -> List<Plan>? {
  if count > plan.haul_length or pitches - 1 + count > 8 { return none }
  var dealt = List.filled(count, Plan { ..plan, haul_length: 1, edge: :clear })
  for meter in count..plan.haul_length { dealt[meter % count].haul_length += 1 }

  dealt[count - 1].edge = plan.edge
  dealt
}
