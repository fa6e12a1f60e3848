// How quantities are written on the page.
import ../rules/plan { gravity_in_hundredths }

pub fn newtons(force: Int) -> Text { "{force.with_commas()} N" }

// The mass that weighs as much as this force, to the nearest kilogram.
pub fn kilograms(force: Int) -> Text {
  "{((force * 100 + gravity_in_hundredths / 2) / gravity_in_hundredths).with_commas()} kg"
}
