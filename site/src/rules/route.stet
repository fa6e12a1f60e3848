// Everything that the instructor enters: a route of pitches, and what they all share.
must not panic

import json { Json }
import ./bag { Bag }
import ./plan {
  Degrees, Edge, Ground, HaulLength, HaulerPull, Haulers, Kilograms, Plan, RopeLength, WorkingSpace,
}
import ./rig { Rig }

pub const most_pitches = 8

pub data Pitch {
  slope: Degrees,
  ground: Ground,
  haul_length: HaulLength,
  working_space: WorkingSpace,
  is_redirected: Bool,
  edge: Edge,
}

pub Pitch is Json

pub fn Pitch.of(plan: Plan) -> Pitch {
  Pitch {
    slope: plan.slope,
    ground: plan.ground,
    haul_length: plan.haul_length,
    working_space: plan.working_space,
    is_redirected: plan.is_redirected,
    edge: plan.edge,
  }
}

// The pitches go from the bottom. The page numbers them from 1, and the code counts from 0.
pub type Pitches = List<Pitch> where 1 <= it.size <= most_pitches

pub data Route {
  pitches: Pitches,
  rig: Rig,
  load: Kilograms,
  haulers: Haulers,
  pull_each: HaulerPull,
  rope: RopeLength,
  usual_rig: Rig? = none,
  bag: Bag,
  is_frictionless: Bool,
}

// Before there were routes, the browser and links held a Plan.
pub Route is Json {
  is_saved = true
  version = 2
  fn upgrade(take old: Plan) -> Route { Route.of(old) }
}

pub const example = Route.of(Plan {})

// The route that has just this one pitch.
pub fn Route.of(plan: Plan) -> Route {
  claim result.pitches.size == 1 and result.plan_on(result.pitches[0]) == plan

  sharing(plan, [Pitch.of(plan)])
}

fn sharing(plan: Plan, take pitches: Pitches) -> Route {
  Route {
    pitches,
    rig: plan.rig,
    load: plan.load,
    haulers: plan.haulers,
    pull_each: plan.pull_each,
    rope: plan.rope,
    usual_rig: plan.usual_rig,
    bag: plan.bag,
    is_frictionless: plan.is_frictionless,
  }
}

// The team rigs again on each pitch, with the same gear.
pub fn Route.plan_on(self, pitch: Pitch) -> Plan {
  claim Pitch.of(result) == pitch and sharing(result, @pitches) == self

  Plan {
    rig: @rig,
    load: @load,
    slope: pitch.slope,
    ground: pitch.ground,
    haul_length: pitch.haul_length,
    working_space: pitch.working_space,
    is_redirected: pitch.is_redirected,
    edge: pitch.edge,
    haulers: @haulers,
    pull_each: @pull_each,
    rope: @rope,
    usual_rig: @usual_rig,
    bag: @bag,
    is_frictionless: @is_frictionless,
  }
}

// Gives the pitch at `index` this plan. The others then share its load, team and gear.
pub fn Route.set_plan(edit self, index: Size, plan: Plan) {
  require index < @pitches.size
  claim @pitches.size == old @pitches.size and @plan_on(@pitches[index]) == plan
  claim every i, pitch in old @pitches { i == index or @pitches[i] == pitch }

  @pitches[index] = Pitch.of(plan)
  self = sharing(plan, @pitches)
}

pub fn Route.length(self) -> Int { @pitches.sum(pitch => Int(pitch.haul_length)) }

// The route with a copy of this pitch just above it, if there's room for one.
pub fn Route.adding(self, index: Size) -> Route? {
  require index < @pitches.size
  claim (result is none) == (@pitches.size == 8)
  claim if result is some(added) {
    added == Route { ..self, pitches: added.pitches }
      and added.pitches == @pitches[..index + 1] + @pitches[index..]
  }

  if @pitches.size == most_pitches { return none }
  Route { ..self, pitches: @pitches[..index + 1] + @pitches[index..] }
}

// The route in which this pitch has changed places with the one at `to`, if there's one there.
pub fn Route.moving(self, index: Size, to: Int) -> Route? {
  require index < @pitches.size
  claim (result is not none) == (0 <= to < @pitches.size)
  claim if result is some(moved) {
    moved == Route { ..self, pitches: moved.pitches }
      and moved.pitches.size == @pitches.size
      and moved.pitches[to] == @pitches[index]
      and moved.pitches[index] == @pitches[to]
      and every i, pitch in @pitches { i == index or i == to or moved.pitches[i] == pitch }
  }

  claim if result is some(moved) { moved.length() == @length() }

  if to < 0 or to >= @pitches.size { return none }
  var pitches = @pitches
  pitches.swap(index, to)
  Route { ..self, pitches }
}

// The route without this pitch, unless it's the only one.
pub fn Route.without(self, index: Size) -> Route? {
  require index < @pitches.size
  claim (result is none) == (@pitches.size == 1)
  claim if result is some(rest) {
    rest == Route { ..self, pitches: rest.pitches }
      and rest.pitches == @pitches[..index] + @pitches[index + 1..]
  }

  if @pitches.size == 1 { return none }
  Route { ..self, pitches: @pitches[..index] + @pitches[index + 1..] }
}
