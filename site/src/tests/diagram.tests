import test_tabs { BrowserTab, css, open_tab }
import ./helpers/model
import ./helpers/opening { open_plan }
import ./helpers/reading { legible_labels }
import ./helpers/steps { enter }
import ../rules/bag { Bag }
import ../rules/plan { Plan }
import ../rules/rig { Rig }

with test_tabs

// From the stretcher's line to the strand that the haulers hold.
fn strand_labels(tab: BrowserTab) -> List<Text> { tab.texts(css(".tension text")) }

test "every strand of the example is labeled with its tension" {
  tab = open_tab("/")

  // The pull is 348.9 N, and these are 4.807, 1.292, 1.615, 1.9, 0, 0.9 and 1 times that.
  expect strand_labels(tab) == ["1,677 N", "451 N", "564 N", "663 N", "0 N", "314 N", "349 N"]
  expect tab.texts(css(".tension.held text")) == ["349 N"]
  expect tab.texts(css(".wheel text")) == ["C", "80%", "B", "85%", "A", "90%"]
  expect tab.texts(css(".head-count")) == ["×3"]
}

test "a tension that comes out exactly whole isn't rounded up" {
  tab = open_plan(Plan {
    rig: Rig(:two, top: :five),
    load: 248,
    slope: 65,
    ground: :carried,
    is_redirected: true,
    bag: Bag.of([84, 91, 92, 82, 69, 80]),
  })

  // The 2:1's pulley passes on 80%, so its strands hold four and five ninths of the line.
  expect strand_labels(tab)[..4] == ["2,205 N", "0 N", "980 N", "1,225 N"]
  enter(tab, "Load", "155")
  enter(tab, "Slope", "90")
  expect strand_labels(tab)[..4] == ["1,521 N", "0 N", "676 N", "845 N"]
}

test "strands can be read in kilograms, or in multiples of the pull" {
  tab = open_tab("/")
  tab.click("× pull")
  expect strand_labels(tab) == ["4.80×", "1.29×", "1.61×", "1.90×", "0.00×", "0.90×", "1.00×"]
  tab.click("kg")
  expect strand_labels(tab) == ["171 kg", "46 kg", "57 kg", "68 kg", "0 kg", "32 kg", "36 kg"]
}

test "a redirect adds a strand, which is the tightest that the haulers meet" {
  tab = open_tab("/")
  tab.click("1:1 Direct pull")
  expect strand_labels(tab) == ["1,677 N"]
  tab.click("Redirect to pull downhill")
  expect strand_labels(tab) == ["1,677 N", "1,864 N"]
}

test "a pulley that the team doesn't have is marked" {
  tab = open_tab("/")
  expect tab.count(css(".wheel.missing")) == 0
  tab.click("Stack 5:1")
  expect tab.texts(css(".wheel.missing text")) == ["?", "50%"]
}

test "a stretcher that's carried over flat ground puts no tension anywhere" {
  tab = open_tab("/")
  enter(tab, "Slope", "0")
  tab.type("Ground", "carried")
  expect strand_labels(tab) == List.filled(7, Text("0 N"))
}

test "the largest rig stands on end to fit a phone" {
  tab = open_tab("/")
  tab.click("5:1 Tackle")
  tab.click("Stack 5:1")
  tab.resize(360, 740)
  expect not tab.overflows_horizontally(css("html"))
  expect tab.count(css(".on-screen svg.upright")) == 1
}

test "with zero friction, the pulleys are perfect and the strands of a layer are equal" {
  tab = open_tab("/")
  tab.click("Zero friction")
  expect tab.texts(css(".wheel text")) == ["C", "100%", "B", "100%", "A", "100%"]
  expect strand_labels(tab) == ["1,136 N", "379 N", "379 N", "379 N", "0 N", "190 N", "190 N"]
}

test "the words under the drawing describe that rig" {
  tab = open_tab("/")
  tab.click("2:1 C-rig")
  tab.click("Stack 3:1")
  tab.click("Redirect to pull downhill")
  expect tab.texts(css(".how-to")) == [
    "Tie a rope to the anchor, and lead it through a pulley on a rope grab. Then build a 3:1 on its last strand. One more pulley on the anchor turns the pull downhill.",
  ]
}

test "every rig's labels can all be read, part of the way through a stroke and at the top" {
  set_time_limit(3m)
  tab = open_tab("/")
  tab.resize(each(1300, 360), 900)
  if each(false, true) { tab.click("Redirect to pull downhill") }

  // Every haul of this length ends with its pulleys together.
  enter(tab, "Haul length", "8")
  for rig in model.rigs {
    tab.click("Show the {rig.title}")
    top = tab.attribute("Progress of the haul", "max") else panic("the slider has no end")
    for time in ["1500", "1900", top] {
      tab.type("Progress of the haul", time)
      expect legible_labels(tab) == strand_labels(tab)
      sheet = tab.bounding_box(css(".on-screen svg"))
      boxes = tab.bounding_boxes(css(".on-screen .tension rect"))
      for i, box in boxes {
        expect not boxes[..i].any(other => other.overlaps(box))
        expect sheet.x <= box.x and box.x + box.width <= sheet.x + sheet.width
        expect sheet.y <= box.y and box.y + box.height <= sheet.y + sheet.height
      }
    }
  }
}
