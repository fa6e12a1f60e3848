// A finger changes only what it was meant to.
import json
import test_tabs { BoundingBox, BrowserTab, css, wait }
import ./helpers/opening { open_page }
import ./helpers/reading { advice_shown, lengths, totals }
import ../rules/plan { Plan }
import ../rules/route { Route, example }
import ../rules/setting { Setting }

with test_tabs

fn open_phone() -> BrowserTab { open_page(390, 800, has_touch: true) }

fn scrolled(tab: BrowserTab) -> F64 { -tab.bounding_box(css(".page")).y }

// Scrolls a control toward the middle of the screen, clear of the pocket summary.
fn bring_up(tab: BrowserTab, control: Str) -> BoundingBox {
  tab.scroll_by(css("html"), 0.0, tab.bounding_box(control).y - 400.0)
  tab.bounding_box(control)
}

// Taps a point of the screen, whatever is there.
fn tap_at(tab: BrowserTab, x: F64, y: F64) {
  tab.finger_down(css(".page"), x, y + scrolled(tab))
  tab.finger_up()
}

test "a scroll that starts on the Load slider leaves the load alone" {
  tab = open_phone()
  x = bring_up(tab, "Load slider").width / 10.0
  tab.finger_down("Load slider", x, 10.0)
  start = scrolled(tab)
  tab.finger_move("Load slider", x, -240.0)
  tab.finger_up()
  expect scrolled(tab) > start + 200.0
  expect (tab.value("Load"), tab.value("Load slider")) == ("180", "180")
  tab.reload()
  expect (tab.value("Load"), advice_shown(tab)[0]) == ("180", "Recommended: 2:1 on 2:1")
}

test "a tap that slips a little sideways isn't a drag" {
  tab = open_phone()
  _ = bring_up(tab, "Load slider")
  tab.finger_down("Load slider", 40.0, 10.0)
  tab.finger_move("Load slider", 54.0, 10.0)
  tab.finger_move("Load slider", 54.0, 2.0)
  tab.finger_up()
  expect tab.value("Load") == "180"
}

test "a double tap near the top of a split button leaves the working space alone" {
  tab = open_phone()
  button = bring_up(tab, "Split into 4 pieces")
  for _ in 0..2 {
    tap_at(tab, button.x + button.width / 2.0, button.y + 6.0)
    wait(120ms)
  }

  expect (tab.value("Working space"), totals(tab)[1], totals(tab)[2]) == ("8", "4", "48 m")
  expect lengths(tab) == ["5", "5", "5", "5"]
}

// Every slider, with how far along it its knob is, from 0 to 1.
fn sliders(tab: BrowserTab) -> List<(Text, F64)> {
  var names = Setting.all.map(setting => "{setting.label} slider")
  names += example.bag.pulleys.map(pulley => "Pulley {pulley.letter()} slider")
  names.push("Progress of the haul")
  expect tab.count(css("[type=range]")) == names.size
  names.map(name => {
    (low, high) = (number(tab.attribute(name, "min")), number(tab.attribute(name, "max")))
    (name, (number(tab.value(name)) - low) / (high - low))
  })
}

fn number(text: Text?) -> F64 { text?.to_float() else panic("that isn't a number") }

const knob_width = 16.0

fn x_at(along: F64, slider: BoundingBox) -> F64 {
  knob_width / 2.0 + along * (slider.width - knob_width)
}

fn shown_and_saved(tab: BrowserTab) -> (Text?, Text?, Text) {
  (tab.stored(:local, "plan"), tab.stored(:local, "earlier plans"), tab.screen())
}

type Stroke = tap | up | down | slanting | up_after_a_wobble | up_and_then_across

// Where the finger goes, in pixels from where it came down.
fn Stroke.path(self) -> List<(F64, F64)> {
  match self {
    :tap => []
    :up => [(0.0, -250.0)]
    :down => [(0.0, 150.0)]
    :slanting => [(100.0, -150.0)]
    :up_after_a_wobble => [(7.0, 1.0), (7.0, -150.0)]
    :up_and_then_across => [(0.0, -80.0), (100.0, -80.0)]
  }
}

test "no tap or scroll changes any slider, from its knob or from its track" {
  set_time_limit(3m)
  (tab, stroke) = (open_phone(), each(Stroke.all))
  untouched = shown_and_saved(tab)
  for (slider, knob) in sliders(tab) {
    for along in [knob, if knob < 0.4 { 0.6 } else { 0.1 }] {
      x = x_at(along, bring_up(tab, slider))
      start = scrolled(tab)
      tab.finger_down(slider, x, 10.0)
      for (right, down) in stroke.path() { tab.finger_move(slider, x + right, 10.0 + down) }

      expect shown_and_saved(tab) == untouched
      tab.finger_up()
      expect shown_and_saved(tab) == untouched
      expect ((scrolled(tab) - start).abs() > 50.0) == (stroke != :tap)
    }
  }
}

test "no scroll changes anything, whichever other kind of control it starts on" {
  set_time_limit(3m)
  tab = open_phone()
  tab.tap("Add a pitch")
  untouched = shown_and_saved(tab)
  for control in [
    "Zero friction", "Start over", "Choose this rig", "Select pitch 1", "Show this rig",
    "Stack none", "Haul", "Pitch 1", "Move down", "Load", "Ground", "Redirect to pull downhill",
    "Split into 4 pieces", "Remove pulley C", "Use the best order", "Show the 3:1 on 3:1",
  ] {
    _ = bring_up(tab, control)
    start = scrolled(tab)
    tab.finger_down(control, 8.0, 8.0)
    tab.finger_move(control, 8.0, -90.0)
    tab.finger_up()
    expect shown_and_saved(tab) == untouched
    expect scrolled(tab) > start + 50.0
  }
}

test "a finger on a pulley's handle drags that pulley, and doesn't scroll" {
  tab = open_phone()
  _ = bring_up(tab, "Move pulley C")
  start = scrolled(tab)
  tab.finger_down("Move pulley C", 8.0, 8.0)
  tab.finger_move("Move pulley C", 8.0, -90.0)
  expect scrolled(tab) == start
  tab.finger_up()
  expect tab.texts(css(".wheel .letter")) == ["B", "C", "A"]
}

test "every slider follows a finger that drags it sideways, and then a mouse and the keys" {
  set_time_limit(3m)
  tab = open_phone()
  for (slider, knob) in sliders(tab) {
    box = bring_up(tab, slider)
    tab.finger_down(slider, x_at(knob, box), 10.0)
    tab.finger_move(slider, box.width, 14.0)
    tab.finger_up()
    expect tab.value(slider) == tab.attribute(slider, "max")

    tab.tap(slider)
    tab.press_in(slider, "home")
    expect tab.value(slider) == tab.attribute(slider, "min")

    tab.tap(slider)
    tab.point_at(slider, box.width - 2.0, 10.0)
    tab.pointer_down()
    tab.pointer_up()
    expect tab.value(slider) == tab.attribute(slider, "max")
  }

  tab.reload()
  expect (tab.value("Load"), tab.value("Pulley E")) == ("600", "100")
}

test "a number that's half typed is finished by dragging a slider, but not by scrolling from one" {
  tab = open_phone()
  tab.type("Load", "25")
  _ = bring_up(tab, "Slope slider")
  is_dragged = each(false, true)
  tab.finger_down("Slope slider", 100.0, 10.0)
  if is_dragged {
    tab.finger_move("Slope slider", 0.0, 10.0)
  } else {
    tab.finger_move("Slope slider", 100.0, -140.0)
  }

  tab.finger_up()
  expect tab.stored(:local, "plan")
    == if is_dragged { json.encode(Route.of(Plan { load: 25, slope: 0 })) } else { none }
}

test "a haul of a length that's just been typed can be dragged to its top" {
  tab = open_phone()
  tab.type("Haul length", "8")
  box = bring_up(tab, "Progress of the haul")
  tab.finger_down("Progress of the haul", box.width / 2.0, 10.0)
  tab.finger_move("Progress of the haul", box.width, 10.0)
  tab.finger_up()
  expect tab.texts(css(".playback span")) == ["8.0 of 8 m, 2 of 2 resets"]
}

// Opens this route, and taps one spot of a button. `height` runs from 0 at its top to 1 at its
// foot.
fn after_taps(
  tab: BrowserTab,
  count: Int,
  route: Route,
  button: Str,
  height: F64,
) -> (Text?, Text?, Text) {
  tab.store(:local, "plan", json.encode(route))
  tab.visit("/")
  box = bring_up(tab, button)
  for tap in 0..count {
    tap_at(tab, box.x + box.width / 2.0 + 3.0 * F64(tap), box.y + box.height * height)
    wait(200ms)
  }

  shown_and_saved(tab)
}

test "a double tap anywhere on any split button does just what one tap does" {
  set_time_limit(3m)
  tab = open_phone()
  tab.resize(each(390, 1300), 800)
  two_pitches = Route { ..example, pitches: example.pitches + example.pitches }
  too_long = Route.of(Plan { haul_length: 100, edge: :padded, rope: 50 })
  for (route, button) in [
    (example, "Split into 4 pieces"), (example, "Split into 8 pieces"),
    (two_pitches, "Split into 2 pieces"), (too_long, "Split it into 3"),
  ] {
    for height in [0.1, 0.5, 0.9] {
      once = after_taps(tab, 1, route, button, height)
      expect once.0 != json.encode(route)
      expect after_taps(tab, 2, route, button, height) == once
    }
  }
}

test "after a split, a tap elsewhere counts at once, and one on the same spot a moment later" {
  tab = open_phone()
  tab.tap("Add a pitch")
  tab.tap("Split into 2 pieces")
  tab.tap("Undo")
  expect tab.count(css("[role=tab]")) == 2
  for pitches in [3, 4] {
    wait(600ms)
    tab.tap("Split into 2 pieces")
    expect tab.count(css("[role=tab]")) == pitches
  }
}
