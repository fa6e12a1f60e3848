// Everything that the instructor enters.
import json { Json }
import ./bag { Bag }
import ./rig { Rig }
import ./tension { Lineup, most_places }

pub const gravity = 9.81

// Each range is wide enough for any stretcher haul, and catches a slip of the finger.
pub type Kilograms = Int where 10 <= it <= 600
pub type Degrees = Int where 0 <= it <= 90
pub type HaulLength = Int where 1 <= it <= 200
pub type WorkingSpace = Int where 1 <= it <= 50
pub type Haulers = Int where 1 <= it <= 12
pub type HaulerPull = Int where 50 <= it <= 600
pub type RopeLength = Int where 10 <= it <= 600

// `friction` is a rough coefficient for a stretcher that slides on this ground.
pub table Ground | label: Str         | friction: F64 {
  carried        | "Carried clear"    | 0.0
  ice            | "Ice or hard snow" | 0.1
  snow           | "Soft snow"        | 0.25
  grass          | "Grass or dirt"    | 0.4
  scree          | "Rock or scree"    | 0.6
}

pub Ground is Json

// Lengths are in meters, and forces in newtons. The defaults are the example that the page opens
// on.
pub data Plan {
  rig: Rig = Rig(:three, top: :two),
  load: Kilograms = 180,
  slope: Degrees = 40,
  ground: Ground = :grass,
  haul_length: HaulLength = 20,
  // How far the traveling pulleys can run before they meet the anchor's.
  working_space: WorkingSpace = 8,
  is_redirected: Bool = false,
  haulers: Haulers = 3,
  pull_each: HaulerPull = 200,
  rope: RopeLength = 100,
  bag: Bag = Bag.of([90, 85, 80, 70, 50]),
  // This sets aside the friction of the pulleys and the ground, without forgetting it.
  is_frictionless: Bool = false,
}

pub Plan is Json

pub fn Plan.lineup(self) -> Lineup {
  if @is_frictionless { [100; most_places] } else { @bag.lineup() }
}

pub fn Plan.team_pull(self) -> Int { @haulers * @pull_each }

pub type LineLoad = Int where 0 <= it <= 7000

// The tension that keeps the stretcher moving up the slope, to the nearest newton.
pub fn Plan.line_load(self) -> LineLoad {
  line_load_on(@load, @slope, if @is_frictionless { 0.0 } else { @ground.friction })
}

fn line_load_on(load: Kilograms, slope: Degrees, friction: F64) -> LineLoad {
  angle = F64(slope).to_radians()
  newtons = F64(load) * gravity * (angle.sin() + friction * angle.cos())
  newtons.round().to_int(low: 0, high: 7000) else panic("no load on any slope needs 7 kN")
}
