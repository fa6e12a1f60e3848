// How quantities are written on the page.
import ../rules/advice { Shortfall }
import ../rules/forces { Forces, hundredths_text }
import ../rules/plan { Plan, gravity_in_hundredths }
import ../rules/tension { Share }

pub fn newtons(force: Int) -> Text { "{force.with_commas()} N" }

// The mass that weighs as much as this force, to the nearest kilogram.
pub fn kilograms(force: Int) -> Text {
  "{((force * 100 + gravity_in_hundredths / 2) / gravity_in_hundredths).with_commas()} kg"
}

pub fn rigged_over(meters: Int) -> Text { "rigged over {meters} m" }

// The ways to label a strand. Riggers count in multiples of the haulers' pull.
pub table Unit | label: Str {
  newtons      | "N"
  kilograms    | "kg"
  pulls        | "× pull"
}

pub fn Unit.tension(self, share: Share, found: Forces) -> Text {
  match self {
    :newtons => newtons(found.newtons(share))
    :kilograms => kilograms(found.newtons(share))
    :pulls => "{hundredths_text(share)}×"
  }
}

pub fn missing_gear(short: Shortfall) -> List<Text> {
  var problems = List<Text>()
  if short.pulleys > 0 {
    problems.push("{short.pulleys.with_noun("pulley", "pulleys")} short")
  }

  if short.meters_of_rope > 0 { problems.push("{short.meters_of_rope} m of rope short") }

  problems
}

// Everything that stops the team from using a rig, in a few words.
pub fn verdict(short: Shortfall, plan: Plan) -> Text {
  var problems = missing_gear(short)
  if short.newtons > 0 { problems.insert(0, "Too heavy") }
  if not problems.is_empty() { return problems.join(", ") }
  if plan.is_frictionless { "Works on paper" } else { "Works" }
}
