// The plan for one pitch: its ground, and the load, team and gear that the whole route shares.
import json { Json }
import ./bag { Bag }
import ./by_hand
import ./rig { Rig }
import ./tension { Lineup, most_places }

pub const gravity_in_hundredths = 981

// Each range is wide enough for any stretcher haul, and catches a slip of the finger.
pub type Kilograms = Int where 10 <= it <= 600
pub type Degrees = Int where 0 <= it <= 90
pub type HaulLength = Int where 1 <= it <= 200
pub type WorkingSpace = Int where 1 <= it <= 50
pub type Haulers = Int where 1 <= it <= 12
pub type HaulerPull = Int where 50 <= it <= 600
pub type RopeLength = Int where 10 <= it <= 600

type Percent = Int where 0 <= it <= 100

// `drag` is a rough coefficient of friction for a stretcher that slides on this ground.
pub table Ground | label: Str         | drag: Percent {
  carried        | "Carried clear"    | 0
  ice            | "Ice or hard snow" | 10
  snow           | "Soft snow"        | 25
  grass          | "Grass or dirt"    | 40
  scree          | "Rock or scree"    | 60
}

pub Ground is Json

type EdgePercent = Int where 50 <= it <= 100

// What the line runs over between the stretcher and the rig. `passes_on` is roughly the percentage
// of the tension above it that reaches the stretcher.
pub table Edge | label: Str    | passes_on: EdgePercent {
  clear        | "No edge"     | 100
  roller       | "Edge roller" | 90
  padded       | "Padded edge" | 70
  rock         | "Bare rock"   | 50
}

pub Edge is Json

// Lengths are in meters, and forces in newtons. The defaults are the example that the page opens
// on.
pub data Plan {
  rig: Rig = Rig(:three, top: :two),
  load: Kilograms = 180,
  slope: Degrees = 40,
  ground: Ground = :grass,
  haul_length: HaulLength = 20,
  // How far the traveling pulleys can run before they meet the anchor's.
  working_space: WorkingSpace = 8,
  is_redirected: Bool = false,
  edge: Edge = :clear,
  haulers: Haulers = 3,
  pull_each: HaulerPull = 200,
  rope: RopeLength = 100,
  // The rig that the team has drilled, which needn't be the chosen one.
  usual_rig: Rig? = none,
  bag: Bag = Bag.of([90, 85, 80, 70, 50]),
  // This sets aside the friction of the pulleys, the ground and the edge, without forgetting it.
  is_frictionless: Bool = false,
}

pub Plan is Json

pub fn Plan.lineup(self) -> Lineup {
  // Friction is only ever left out by the switch.
  claim every i in 0..most_places {
    result[i]
      == if @is_frictionless {
        100
      } else if i < @bag.pulleys.size {
        @bag.pulleys[i].efficiency
      } else {
        @bag.stand_in_efficiency()
      }
  }

  if @is_frictionless { [100; most_places] } else { @bag.lineup() }
}

pub type TeamPull = Int where 50 <= it <= 12 * 600

pub fn Plan.team_pull(self) -> TeamPull { @haulers * @pull_each }

pub type LineLoad = Int where 0 <= it <= 12_000

// The tension that keeps the stretcher moving up the slope, rounded up to a whole newton.
pub fn Plan.line_load(self) -> LineLoad {
  line_load_on(@load, @slope, if @is_frictionless { 0 } else { @ground.drag })
}

pub type RigLoad = Int where 0 <= it <= 24_000

// The tension in the line above the edge, which is what the rig has to haul.
pub fn Plan.rig_load(self) -> RigLoad {
  // What the edge passes on is enough to move the stretcher, and a newton less wouldn't be.
  spec percent = if @is_frictionless { 100 } else { by_hand.passed_on_by(@edge) }
  claim (result - 1) * percent < @line_load() * 100 <= result * percent

  // No edge helps.
  claim result >= @line_load()

  if @is_frictionless { @line_load() } else { (@line_load() * 100).ceil_div(@edge.passes_on) }
}

// The line holds weight × (sin slope + drag × cos slope).
fn line_load_on(load: Kilograms, slope: Degrees, drag: Percent) -> LineLoad {
  claim never panics

  along: Int = sines[slope] * 100
  across: Int = sines[90 - slope] * drag
  (load * gravity_in_hundredths * (along + across)).ceil_div(100 * 100 * million)
}

// The sine of each whole degree. With these in a table, the proofs need no floats.
const million = 1_000_000
type Millionths = Int where 0 <= it <= million
const sines: List<Millionths> = List.filled_by(91, degrees => sine(degrees))

fn sine(degrees: Int) -> Millionths {
  (F64(degrees).to_radians().sin() * F64(million)).round().to_int_clamped(0, million)
}
