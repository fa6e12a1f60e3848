// A number can be finished by clicking something else, and then both have to count.
import json
import test_tabs { BrowserTab, css, open_tab }
import ./helpers/opening { open_page, use_a_real_browser }
import ./helpers/reading { effort, pulley_names, selected }
import ../rules/bag { Bag }
import ../rules/plan { Plan }
import ../rules/route { Pitch, Route }
import ../rules/shelf { Shelf }

with test_tabs

test "a click isn't lost when the number that it finishes moves the page" {
  tab = open_tab("/")
  tab.resize(1300, 900)

  // Asking for the layout also moves this test to a real browser, where a click can miss.
  top = tab.bounding_box("Stack none").y
  tab.type("Pulley A", "50")
  tab.click("Stack none")
  expect tab.bounding_box("Stack none").y > top
  expect (tab.value("Pulley A"), tab.texts(css("#rig h2")), effort(tab))
    == ("50", ["3:1 Z-rig"], "872 N")
}

test "a click isn't lost to the refusal of the number that was being typed" {
  tab = open_tab("/")
  tab.resize(1400, 1000)

  // Asking for the layout also moves this test to a real browser, where a click can miss.
  expect tab.bounding_box("Pulley C").y < tab.bounding_box("Remove pulley E").y
  tab.type("Pulley C", "900")
  tab.click("Remove pulley E")
  expect tab.texts(css(".dial [role=alert]"))
    == ["Enter a whole number from 10 to 100. It's still 80."]
  expect pulley_names(tab).last() == "Pulley D spare"
}

// On this plan every kind of control is there, and the entries below change what's above them.
const start = Route.of(Plan { haulers: 4, bag: Bag.of([50, 90, 90, 70]) })

const entries: List<(Text, Text)> = [
  ("Load", "60"), ("Slope", "5"), ("Haul length", "90"), ("Working space", "50"),
  ("Haulers", "12"), ("Each can pull", "600"), ("Rope carried", "40"), ("Pulley A", "95"),
  ("Pulley B", "40"),
]

fn controls() -> List<Text> {
  [
    "Zero friction",
    "Copy link",
    "Start over",
    "Show this rig",
    "5:1 Tackle",
    "Stack none",
    "kg",
    "Haul",
    "Progress of the haul",
    "Pulley D",
    "Load slider",
    "Ground",
    "Redirect to pull downhill",
    css("label", text: "Redirect to pull downhill"),
    css("label > span", text: "Haulers"),
    "Move pulley C",
    "Pulley C slider",
    "Remove pulley C",
    "Add a carabiner",
    "Bring back 99 kg, 20 m at 40°",
    "Forget 99 kg, 20 m at 40°",
    css("#rigs th button", text: "Resets"),
    "Show the 3:1 on 3:1",
    "Usual rig",
  ]
}

type Device = wide_window | narrow_window | phone

// Types a number and clicks a control, and returns what's then shown, saved and copied.
fn type_and_click(
  tab: BrowserTab,
  route: Route,
  device: Device,
  entry: (Text, Text),
  control: Str,
  has_enter: Bool,
) -> (Text, Text?, Text?) {
  tab.store(:local, "plan", json.encode(route))
  tab.store(:local, "earlier plans", json.encode(Shelf { plans: [Route.of(Plan { load: 99 })] }))
  tab.set_clipboard("")
  tab.visit("/")

  // In this order, an entry can move the table's rows too.
  tab.click(css("#rigs th button", text: "Effort"))
  tab.type(entry.0, entry.1)
  if has_enter { tab.press("enter") }
  if device == :phone { tab.tap(control) } else { tab.click(control) }
  (tab.screen(), tab.stored(:local, "plan"), tab.copied())
}

fn open_on(device: Device) -> BrowserTab {
  width = if device == :wide_window { 1300 } else { 390 }
  tab = open_page(width, 3000, has_touch: device == :phone)
  use_a_real_browser(tab)
  tab
}

test "whatever is clicked after typing, the page ends up as if Enter had come between" {
  set_time_limit(5m)
  device = each(Device.all)
  tab = open_on(device)
  for number, control in controls() {
    entry = entries[(number + 3 * Int(device)) % entries.size]
    expected = type_and_click(tab, start, device, entry, control, true)
    expect type_and_click(tab, start, device, entry, control, false) == expected
  }
}

test "a typed number goes to its own pitch, whichever control of the route is clicked next" {
  set_time_limit(5m)
  device = each(Device.wide_window, :phone)
  tab = open_on(device)
  pitch = start.pitches[0]
  for (first, control) in [
    (20, "Add a pitch"), (20, "Pitch 2"), (20, "Select pitch 2"), (20, "Move up"),
    (20, "Remove this pitch"), (20, "Split into 4 pieces"), (20, "Choose this rig"),
    (100, "Split it into 2"),
  ] {
    route = Route { ..start, pitches: [Pitch { ..pitch, haul_length: first }, pitch] }
    entry = (Text("Haul length"), "{first + 11}")
    expected = type_and_click(tab, route, device, entry, control, true)
    expect type_and_click(tab, route, device, entry, control, false) == expected
  }
}

test "a split that the typed length rules out isn't made" {
  tab = open_on(:wide_window)
  tab.type("Haul length", "2")
  tab.click("Split into 3 pieces")
  expect (selected(tab), tab.value("Haul length")) == ("The haul", "2")
}

test "a haul of a length that's just been typed can be played, or slid along" {
  tab = open_tab("/")
  use_a_real_browser(tab)
  tab.type("Haul length", "8")
  tab.click("Haul")
  expect tab.is_visible("Pause")
  tab.type("Haul length", "16")
  tab.click("Progress of the haul")
  expect tab.texts(css(".playback span")) == ["8.0 of 16 m, 3 of 5 resets"]
}

test "a button whose offer the entry takes away still does what it said" {
  tab = open_tab("/")
  use_a_real_browser(tab)
  tab.type("Haulers", "1")
  tab.click("Show this rig")
  expect tab.texts(css(".advice h2, #rig h2")) == ["No rig will do", "2:1 on 2:1"]
}

test "Pause doesn't start the haul that a typed length has just stopped" {
  tab = open_tab("/")
  use_a_real_browser(tab)
  tab.click("Haul")
  tab.type("Haul length", "16")
  tab.click("Pause")
  expect tab.texts(css(".playback button, .playback p > *"))
    == ["Haul", "Ready to haul", "0.0 of 16 m, 0 of 5 resets"]
  tab.press("enter")
  expect tab.is_visible("Pause")
}

test "dragging a pulley finishes the number that was being typed" {
  tab = open_tab("/")
  tab.resize(each(1300, 390), 3000)
  use_a_real_browser(tab)
  tab.type("Pulley A", "50")
  (dragged, other) = each(("A", "B"), ("B", "A"))
  tab.drag("Move pulley {dragged}", "Move pulley {other}")
  expect tab.texts(css(".wheel text")) == ["C", "80%", "A", "50%", "B", "85%"]
}
