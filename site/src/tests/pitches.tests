// Pitches are added, selected, moved and removed.
import codec
import json
import test_tabs { BrowserTab, css, open_tab, wait }
import ./helpers/reading { effort, lengths, selected }
import ./helpers/steps { add_pitches, copied_address, enter }
import ../rules/route { example }

with test_tabs

test "a pitch is added as a copy just above the selected one" {
  tab = open_tab("/")
  expect selected(tab) == "The haul" and not tab.is_visible("Remove this pitch")
  add_pitches(tab, [30])
  tab.click("Pitch 1")
  tab.type("Edge", "padded")
  tab.click("Add a pitch")
  expect (selected(tab), tab.value("Edge"), effort(tab)) == ("Pitch 2 of 3", "padded", "499 N")
  expect lengths(tab) == ["20", "20", "30"] and effort(tab) == "349 N"
}

test "a route of eight can't be added to" {
  tab = open_tab("/")
  add_pitches(tab, [2, 3, 4, 5, 6, 7, 8])
  expect selected(tab) == "Pitch 8 of 8" and tab.is_disabled("Add a pitch")
}

test "the page says which pitch it's about" {
  tab = open_tab("/")
  tab.resize(390, 800)
  add_pitches(tab, [30, 40])
  tab.click("Pitch 2")
  expect tab.texts(css(".advice small, #rig h2 + .badge, .pocket span"))
    == ["Pitch 2 of 3", "Pitch 2", "Pitch 2 · 2:1 on 3:1 gives 4.80:1"]
  expect tab.is_visible("Every rig on pitch 2")
}

test "a pitch that's moved stays selected" {
  tab = open_tab("/")
  add_pitches(tab, [30, 40])
  expect tab.is_disabled("Move up")
  tab.click("Move down")
  tab.click("Move down")
  expect (selected(tab), tab.value("Haul length")) == ("Pitch 1 of 3", "40")
  expect tab.is_disabled("Move down")
  tab.click("Move up")
  expect selected(tab) == "Pitch 2 of 3" and lengths(tab) == ["20", "40", "30"]
}

test "removing a pitch selects the one below, or else the new first, and can be undone" {
  tab = open_tab("/")
  add_pitches(tab, [30, 40])
  (removed, heading, length) =
    each((1, "Pitch 1 of 2", "30"), (2, "Pitch 1 of 2", "20"), (3, "Pitch 2 of 2", "30"))
  tab.click("Pitch {removed}")
  tab.click("Remove this pitch")
  expect (selected(tab), tab.value("Haul length")) == (heading, length)
  expect tab.is_visible("Removed pitch {removed}. The route as it was is under Earlier plans.")
  expect tab.texts(css(".earlier b")) == ["180 kg, 90 m in 3 pitches"]
  tab.click("Undo")
  expect selected(tab) == "Pitch {removed} of 3" and lengths(tab) == ["20", "30", "40"]
}

fn activity(tab: BrowserTab) -> Text { tab.texts(css(".playback b"))[0] }

test "another pitch rewinds the playback, even if it's just like the last" {
  tab = open_tab("/")
  for control in ["Add a pitch", "Add a pitch", "Pitch 1", "Remove this pitch", "Undo"] {
    tab.click("Haul")
    wait(1s)
    expect activity(tab) == "Hauling"
    tab.click(control)
    wait(1s)
    expect activity(tab) == "Ready to haul"
  }

  tab.type("Progress of the haul", "1100")
  tab.click("Move up")
  tab.click("Pitch 2")
  expect activity(tab) == "Hauling"
}

test "a reload, a link and Earlier plans keep every pitch, and open on the first" {
  tab = open_tab("/")
  add_pitches(tab, [30, 40])
  address = copied_address(tab)
  phone = open_tab(address, browser: "phone")
  expect selected(phone) == "Pitch 1 of 3" and lengths(phone) == ["20", "30", "40"]
  tab.reload()
  expect selected(tab) == "Pitch 1 of 3" and lengths(tab) == ["20", "30", "40"]
  tab.click("Start over")
  expect selected(tab) == "The haul" and tab.is_disabled("Start over")
  tab.click("Bring back 180 kg, 90 m in 3 pitches")
  expect selected(tab) == "Pitch 1 of 3" and lengths(tab) == ["20", "30", "40"]
}

test "two tabs work on different pitches of one route" {
  (tab, other) = (open_tab("/"), open_tab("/"))
  add_pitches(tab, [30, 40])
  enter(other, "Haul length", "25")
  expect (selected(tab), selected(other)) == ("Pitch 3 of 3", "Pitch 1 of 3")
  other.click("Remove this pitch")
  expect (selected(tab), tab.value("Haul length")) == ("Pitch 2 of 2", "40")

  // The selection doesn't jump back when the route is long enough again.
  other.click("Undo")
  expect selected(tab) == "Pitch 2 of 3" and lengths(tab) == ["25", "30", "40"]
}

test "a control still works if the selected pitch has gone, unknown to this tab" {
  tab = open_tab("/")
  add_pitches(tab, [30, 40])
  tab.store(:local, "plan", `{"haul_length":55}`, is_heard: false)
  control = each("Add a pitch", "Move down", "Remove this pitch", "Redirect to pull downhill")
  tab.click(control)
  expect lengths(tab) == if control == "Add a pitch" { ["55", "55"] } else { ["55"] }
}

test "undoing a removal doesn't erase what's been entered since, in any tab" {
  (tab, other) = (open_tab("/"), open_tab("/"))
  add_pitches(tab, [30, 40])
  tab.click("Remove this pitch")
  enter(other, "Haul length", "25")
  tab.click("Undo")
  expect lengths(tab) == ["20", "30", "40"]
  tab.click("Bring back 180 kg, 55 m in 2 pitches")
  expect lengths(tab) == ["25", "30"]
}

test "a link whose route has no pitch, or too many, changes nothing" {
  pitches = List.filled(each(0, 9), json.encode(example.pitches[0])).join(",")
  text = json.encode(example).replace(json.encode(example.pitches[0]), pitches)
  expect text != json.encode(example)
  tab = open_tab("/?plan={codec.base64_url(text)}")
  expect tab.is_visible("That link is damaged, so the plan hasn't changed.")
  expect selected(tab) == "The haul"
}
