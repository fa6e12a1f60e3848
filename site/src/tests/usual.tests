// The team's usual rig, with answers that were worked out by hand.
import test_tabs { BrowserTab, css, open_tab }
import ./helpers/model
import ./helpers/opening { open_three_pitches }
import ./helpers/reading { advice_shown, effort, recommended, route_advice, rows }
import ./helpers/steps { enter }

with test_tabs

const simplest_for_route: List<Text> = [
  "For the whole route: 4:1 on 2:1",
  "It's the simplest rig that works on every pitch.",
]

fn open_with_usual(title: Str) -> BrowserTab {
  tab = open_tab("/")
  tab.type("Usual rig", title)
  tab
}

// The real advantage, the effort and the verdict that the table gives this rig.
fn listing(tab: BrowserTab, title: Str) -> List<Text> {
  row = rows(tab).first_where(it => it.rig.title == title) else panic("no such rig")
  [row.cells[2], row.cells[3], row.cells[7]]
}

fn other_order(tab: BrowserTab) -> List<Text> { tab.texts(css(".other-order p")) }

test "any rig can be the usual one, and the chosen rig stays as it was" {
  tab = open_tab("/")
  titles = model.rigs.map(rig => rig.title)
  expect tab.texts(css("[aria-label='Usual rig'] option")) == [Text("None")] + titles
  expect tab.value("Usual rig") == "None"
  for title in titles {
    tab.type("Usual rig", title)
    expect tab.value("Usual rig") == title and tab.is_enabled("Start over")
    expect (tab.texts(css("#rig h2")), effort(tab)) == (["2:1 on 3:1"], "349 N")
  }

  tab.type("Usual rig", "None")
  expect tab.is_disabled("Start over")
}

test "all pitches share the usual rig" {
  tab = open_three_pitches()
  tab.type("Usual rig", "4:1 Tackle")
  for control in ["Select pitch 1", "Add a pitch", "Split into 2 pieces", "Remove this pitch"] {
    tab.click(control)
    expect tab.value("Usual rig") == "4:1 Tackle"
  }
}

test "the usual rig is recommended, though a simpler one would do" {
  tab = open_with_usual("2:1 on 3:1")
  expect advice_shown(tab) == [
    "Recommended: 2:1 on 3:1",
    "It's your usual rig. It takes 3 pulleys, 63 m of rope and 7 resets.",
  ]
  expect (listing(tab, "2:1 on 3:1")[2], listing(tab, "2:1 on 2:1")[2]) == ("Recommended", "Works")
  tab.type("Usual rig", "None")
  expect advice_shown(tab)[0] == "Recommended: 2:1 on 2:1"
  expect (listing(tab, "2:1 on 3:1")[2], listing(tab, "2:1 on 2:1")[2]) == ("Works", "Recommended")
}

test "a usual rig that's also the simplest is called the usual one" {
  expect advice_shown(open_with_usual("2:1 on 2:1"))[1..]
    == ["It's your usual rig. It takes 2 pulleys, 63 m of rope and 4 resets."]
}

test "a usual rig that's too heavy gives way to the simplest, and the banner says so" {
  tab = open_with_usual("3:1 Z-rig")
  expect listing(tab, "3:1 Z-rig")[1..] == ["630 N", "Too heavy"]
  expect advice_shown(tab) == [
    "Recommended: 2:1 on 2:1",
    "The simplest rig that 3 haulers can pull with this gear. It takes 2 pulleys, 63 m of rope and 4 resets.",
    "Your usual rig, the 3:1 Z-rig, is too heavy here.",
  ]
  expect (tab.texts(css("#rig h2")), effort(tab)) == (["2:1 on 3:1"], "349 N")
}

test "the usual rig is recommended down to the last newton" {
  tab = open_with_usual("4:1 Tackle")
  enter(tab, "Haulers", "2")
  enter(tab, "Each can pull", "256")
  expect listing(tab, "4:1 Tackle")[1..] == ["512 N", "Recommended"]
  expect advice_shown(tab) == [
    "Recommended: 4:1 Tackle",
    "It's your usual rig. It takes 3 pulleys, 63 m of rope and 2 resets.",
  ]

  too_heavy = "Your usual rig, the 4:1 Tackle, is too heavy here."
  enter(tab, "Each can pull", "255")
  expect (advice_shown(tab)[0], advice_shown(tab)[2]) == ("Recommended: 2:1 on 2:1", too_heavy)

  enter(tab, "Haulers", "1")
  enter(tab, "Each can pull", "200")
  [heading, remedy, note] = advice_shown(tab) else panic("the banner hasn't three lines")
  expect heading == "No rig will do" and remedy.ends_with("needs 2 haulers.") and note == too_heavy
}

test "a usual rig that's light enough but short of gear isn't recommended" {
  // It takes 6 pulleys, and 20 + 9 + 3 m of rope at its shortest.
  tab = open_with_usual("4:1 on 4:1")
  start = "Your usual rig, the 4:1 on 4:1, is"
  expect advice_shown(tab)[0] == "Recommended: 2:1 on 2:1"
  expect advice_shown(tab)[2] == "{start} 1 pulley short here."
  enter(tab, "Rope carried", "31")
  expect advice_shown(tab)[2] == "{start} 1 pulley short and 1 m of rope short here."
  tab.click("Add a carabiner")
  expect advice_shown(tab)[2] == "{start} 1 m of rope short here."
  enter(tab, "Each can pull", "50")
  expect advice_shown(tab)[2] == "{start} too heavy here. It's also 1 m of rope short."

  enter(tab, "Each can pull", "200")
  enter(tab, "Rope carried", "32")
  expect advice_shown(tab) == [
    "Recommended: 4:1 on 4:1",
    "It's your usual rig. It's rigged over 1 m, and takes 6 pulleys, 32 m of rope and 79 resets.",
  ]
}

test "without friction, the usual rig is recommended only on paper" {
  tab = open_with_usual("3:1 Z-rig")
  tab.click("Zero friction")
  expect advice_shown(tab) == [
    "On paper only: 3:1 Z-rig",
    "Friction is off, so don't plan a real haul by this. It's your usual rig. It takes 2 pulleys, 47 m of rope and 2 resets.",
  ]
  expect listing(tab, "3:1 Z-rig") == ["3:1", "379 N", "Usual, on paper"]
  expect listing(tab, "2:1 C-rig")[2] == "Works on paper"
  tab.type("Usual rig", "1:1 Direct pull")
  expect listing(tab, "2:1 C-rig")[2] == "Simplest on paper"
}

test "a usual rig that works on every pitch is recommended on each, in the bag's order" {
  tab = open_three_pitches()
  tab.click("Select pitch 2")
  expect other_order(tab).size == 1
  tab.type("Usual rig", "3:1 on 3:1")
  expect recommended(tab) == List.filled(3, Text("3:1 on 3:1"))
  expect other_order(tab) == []
  expect route_advice(tab)
    == ["For the whole route: 3:1 on 3:1", "It's your usual rig. It works on every pitch."]
  tab.click("Zero friction")
  expect recommended(tab) == List.filled(3, Text("3:1 on 3:1, on paper"))
  expect route_advice(tab) == [
    "For the whole route, on paper only: 3:1 on 3:1",
    "Friction is off, so don't plan a real haul by this. It's your usual rig. It works on every pitch.",
  ]
}

test "a usual rig that's too heavy on one pitch is still recommended on the others" {
  tab = open_three_pitches()
  tab.type("Usual rig", "2:1 on 3:1")
  expect recommended(tab) == ["2:1 on 3:1", "4:1 on 2:1", "2:1 on 3:1"]
  expect route_advice(tab) == simplest_for_route
  tab.click("Select pitch 2")
  expect advice_shown(tab)[2] == "Your usual rig, the 2:1 on 3:1, is too heavy here."
  expect other_order(tab)
    == ["But with the pulleys in another order, the simpler 3:1 on 2:1 would work."]
}

test "a usual rig that's short of gear on one pitch isn't named for the route" {
  // It takes all five pulleys, and the third pitch's redirect would take another.
  tab = open_three_pitches()
  tab.type("Usual rig", "4:1 on 3:1")
  expect recommended(tab) == ["4:1 on 3:1", "4:1 on 3:1", "3:1 Z-rig"]
  expect route_advice(tab) == simplest_for_route

  // On the third pitch, it takes at least 45 + 8 + 3 m of rope.
  tab.click("Add a carabiner")
  enter(tab, "Rope carried", "56")
  expect route_advice(tab)[0] == "For the whole route: 4:1 on 3:1"
  enter(tab, "Rope carried", "55")
  expect route_advice(tab)
    == ["For the whole route: 3:1 on 3:1", "It's the simplest rig that works on every pitch."]
}

test "where the usual rig works nowhere, the summary still asks for the fewest haulers" {
  tab = open_three_pitches()
  enter(tab, "Haulers", "2")
  tab.type("Usual rig", "3:1 Z-rig")
  expect route_advice(tab)
    == ["No one rig does every pitch", "The 4:1 on 2:1 would with 3 haulers."]
}
