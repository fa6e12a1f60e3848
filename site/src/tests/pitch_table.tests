// The rows of the summary, on a wide screen, on a phone and on paper.
import test_tabs { css }
import ./helpers/model
import ./helpers/opening { open_three_pitches }
import ./helpers/reading { effort, selected }

with test_tabs

test "a row selects its pitch, and changes nothing" {
  tab = open_three_pitches()
  saved = tab.stored(:local, "plan")
  tab.click("Select pitch 2")
  expect (selected(tab), effort(tab)) == ("Pitch 2 of 3", "601 N")
  expect tab.texts(css("#route [aria-current=true]")) == ["Pitch 2"]
  expect tab.stored(:local, "plan") == saved
}

test "a press anywhere on a row selects its pitch" {
  tab = open_three_pitches()
  tab.resize(each(360, 1400), 2000)
  row = tab.bounding_box(css("#route tbody tr:first-child"))
  tab.point_at(css("#route tbody tr:first-child"), row.width - 12.0, row.height - 6.0)
  tab.pointer_down()
  tab.pointer_up()
  expect selected(tab) == "Pitch 1 of 3"
}

test "on a phone and on paper, each row names the chosen rig at its figures" {
  tab = open_three_pitches()
  tab.click("Show the 3:1 on 3:1")
  if each(false, true) { tab.set_printing(true) } else { tab.resize(390, 800) }
  expect tab.texts(css("#route tbody tr")) == [
    "Pitch 1 20 m 40° Grass or dirt No edge 2:1 on 2:1 With the 3:1 on 3:1 267 N 7 Works",
    "Pitch 2 12 m 70° Rock or scree Padded edge 4:1 on 2:1 With the 3:1 on 3:1 460 N 8 Works",
    "Pitch 3 45 m 20° Soft snow No edge 3:1 Z-rig With the 3:1 on 3:1 219 N 16 Works rigged over 8 m",
  ]
}

// The rig that's named last in a text, which a reader takes the next figure to be for.
fn last_rig_in(text: Str) -> Text? {
  named = model.rigs.filter(rig => text.contains(rig.title))
  named.min_by(rig => text.split_text(rig.title).list().last()?.size else 0)?.title
}

test "whichever rig is chosen, it's the one named nearest each effort, reset count and verdict" {
  set_time_limit(2m)
  tab = open_three_pitches()
  (width, is_printing) = each((390, false), (1216, false), (1400, false), (1400, true))
  tab.resize(width, 800)
  for rig in model.rigs {
    tab.click("Show the {rig.title}")
    if is_printing { tab.set_printing(true) }
    headings = tab.texts(css("#route th"))
    for pitch in 1..=3 {
      cells = tab.texts(css("#route tr:nth-child({pitch}) td"))
      for column in cells.size - 3..cells.size {
        lead = if headings.is_empty() { cells[..column].join(" ") } else { headings[column] }
        expect last_rig_in(lead) == rig.title
      }
    }

    if is_printing { tab.set_printing(false) }
  }
}
