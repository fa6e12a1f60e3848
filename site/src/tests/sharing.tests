import codec
import test_tabs { css, open_blank_tab, open_tab, wait }
import ./helpers/comparing { expect_page_to_show }
import ./helpers/opening { open_three_pitches }
import ./helpers/reading { effort, route_advice }
import ./helpers/steps { copied_address, enter }
import ../rules/bag { Bag }
import ../rules/plan { Plan }
import ../rules/rig { Rig }

with test_tabs

test "a link opens the same plan on another phone, where it can then be changed" {
  tab = open_tab("/")
  enter(tab, "Load", "90")
  enter(tab, "Pulley A", "50")
  phone = open_tab(copied_address(tab), browser: "phone")
  expect effort(phone) == "222 N" and phone.address() == "/"
  enter(phone, "Load", "180")
  phone.reload()
  expect effort(phone) == "442 N"
}

test "the plan that a link replaced can be brought back" {
  tab = open_tab("/")
  address = copied_address(tab)
  enter(tab, "Load", "90")
  tab.visit(address)
  expect effort(tab) == "349 N"
  tab.click("Undo")
  expect effort(tab) == "175 N"
}

test "copying a link, opening it and forgetting the plan that it replaced each give a notice" {
  tab = open_tab("/")
  address = copied_address(tab)
  expect tab.is_visible("A link to this plan has been copied.")
  enter(tab, "Load", "90")
  enter(tab, "Haulers", "1")
  tab.visit(address)
  expect tab.is_visible("Opened the plan from the link. Yours is under Earlier plans.")
  expect tab.texts(css(".bring-back > *")) == ["90 kg, 20 m at 40°", "2:1 on 3:1, 1 hauler"]
  tab.click("Forget 90 kg, 20 m at 40°")
  expect tab.is_visible("Forgot that plan.") and tab.count(css(".earlier")) == 0
}

test "a link that's been cut short changes nothing" {
  tab = open_tab("/")
  address = copied_address(tab)
  enter(tab, "Load", "90")
  tab.visit(address.first_bytes(60))
  expect tab.is_visible("That link is damaged, so the plan hasn't changed.")
  expect effort(tab) == "175 N"
}

test "starting over can be undone" {
  tab = open_tab("/")
  enter(tab, "Load", "90")
  tab.click("Start over")
  expect effort(tab) == "349 N" and tab.is_disabled("Start over")
  tab.click("Undo")
  expect effort(tab) == "175 N"
}

test "the plan that a link replaced can still be brought back on another day" {
  tab = open_tab("/")
  enter(tab, "Load", "300")
  address = copied_address(tab)
  enter(tab, "Load", "90")
  other = open_tab(address)
  wait(1m)
  expect tab.value("Load") == "300" and not other.is_visible("Undo")

  tab.reload()
  expect tab.texts(css(".earlier b")) == ["90 kg, 20 m at 40°"]
  tab.click("Bring back 90 kg, 20 m at 40°")
  expect effort(tab) == "175 N"
  expect tab.texts(css(".earlier b")) == ["300 kg, 20 m at 40°"]
}

test "Undo doesn't erase what's been entered since, in any tab" {
  (tab, other) = (open_tab("/"), open_tab("/"))
  enter(tab, "Load", "90")
  tab.click("Start over")
  enter(tab, "Slope", "10")
  enter(other, "Rope carried", "55")
  tab.click("Undo")
  expect effort(tab) == "175 N"

  tab.click("Bring back 180 kg, 20 m at 10°")
  expect (tab.value("Slope"), tab.value("Rope carried")) == ("10", "55")
}

test "an earlier plan stays until it's forgotten, and that can be undone" {
  tab = open_tab("/")
  for load in ["90", "120"] {
    enter(tab, "Load", load)
    tab.click("Start over")
    expect tab.is_visible("Back to the example. Yours is under Earlier plans.")
    wait(1m)
  }

  expect tab.texts(css(".earlier b")) == ["120 kg, 20 m at 40°", "90 kg, 20 m at 40°"]
  tab.click("Forget 90 kg, 20 m at 40°")
  expect tab.texts(css(".earlier b")) == ["120 kg, 20 m at 40°"]
  tab.click("Undo")
  expect tab.texts(css(".earlier b")) == ["90 kg, 20 m at 40°", "120 kg, 20 m at 40°"]
}

test "a plan can be brought back even if nothing can be saved" {
  tab = open_tab("/")
  tab.set_storage_full(true)
  enter(tab, "Load", "90")
  tab.click("Start over")
  expect effort(tab) == "349 N"
  tab.click("Bring back 90 kg, 20 m at 40°")
  expect effort(tab) == "175 N" and tab.count(css(".earlier")) == 0
}

test "a change that this tab hasn't yet heard of is kept too" {
  tab = open_tab("/")
  enter(tab, "Load", "90")
  tab.store(:local, "plan", `{"load":120}`, is_heard: false)
  tab.click("Start over")
  expect tab.texts(css(".earlier b")) == ["120 kg, 20 m at 40°"]
}

// The page wrote this before there were routes or edges.
const old_text = `{"rig":{"base":"three","top":"direct"},"load":120,"slope":55,"ground":"scree","haul_length":33,"working_space":6,"is_redirected":true,"haulers":5,"pull_each":250,"rope":70,"bag":{"pulleys":[{"tag":0,"efficiency":95},{"tag":1,"efficiency":60},{"tag":2,"efficiency":88}]},"is_frictionless":false}`

const old_plan = Plan {
  rig: Rig(:three),
  load: 120,
  slope: 55,
  ground: :scree,
  haul_length: 33,
  working_space: 6,
  is_redirected: true,
  haulers: 5,
  pull_each: 250,
  rope: 70,
  bag: Bag.of([95, 60, 88]),
}

type Source = link | saved_plan | earlier_plan

test "a plan from before there were routes opens as one pitch with no edge" {
  tab = open_blank_tab()
  tab.resize(800, 1000)
  match each(Source.all) {
    :link => tab.visit("/?plan={codec.base64_url(old_text)}")
    :saved_plan => {
      tab.store(:local, "plan", old_text)
      tab.visit("/")
    }
    :earlier_plan => {
      tab.store(:local, "earlier plans", `{"plans":[{"load":99},` + old_text + "]}")
      tab.visit("/")
      tab.click("Bring back 120 kg, 33 m at 55°")
      tab.reload()
      expect tab.texts(css(".earlier b")) == ["99 kg, 20 m at 40°"]
    }
  }

  expect (tab.value("Edge"), tab.value("Usual rig")) == ("clear", "None")
  expect_page_to_show(tab, old_plan)

  // A change saves it as a route.
  enter(tab, "Slope", "56")
  tab.reload()
  expect_page_to_show(tab, Plan { ..old_plan, slope: 56 })
}

test "a reload, a link, Undo and Earlier plans all keep the usual rig" {
  tab = open_three_pitches()
  tab.type("Usual rig", "3:1 on 3:1")
  tab.reload()
  expect tab.value("Usual rig") == "3:1 on 3:1"
  expect open_tab(copied_address(tab), browser: "phone").value("Usual rig") == "3:1 on 3:1"

  for way_back in ["Undo", "Bring back 180 kg, 77 m in 3 pitches"] {
    tab.click("Start over")
    expect tab.value("Usual rig") == "None"
    if way_back != "Undo" { tab.reload() }
    tab.click(way_back)
    expect tab.value("Usual rig") == "3:1 on 3:1"
  }
}

// The page wrote this before there was a usual rig.
const old_route = `{"stet_version":2,"pitches":[{"slope":40,"ground":"grass","haul_length":20,"working_space":8,"is_redirected":false,"edge":"clear"},{"slope":40,"ground":"grass","haul_length":20,"working_space":8,"is_redirected":false,"edge":"roller"}],"rig":{"base":"three","top":"two"},"load":120,"haulers":3,"pull_each":200,"rope":100,"bag":{"pulleys":[{"tag":0,"efficiency":90},{"tag":1,"efficiency":85},{"tag":2,"efficiency":80},{"tag":3,"efficiency":70},{"tag":4,"efficiency":50}]},"is_frictionless":false}`

test "a route from before there was a usual rig opens with none" {
  tab = open_tab("/")
  tab.type("Usual rig", "3:1 on 3:1")
  match each(Source.all) {
    :link => tab.visit("/?plan={codec.base64_url(old_route)}")
    :saved_plan => {
      tab.store(:local, "plan", old_route)
      tab.reload()
    }
    :earlier_plan => {
      tab.store(:local, "earlier plans", `{"plans":[` + old_route + "]}")
      tab.reload()
      tab.click("Bring back 120 kg, 40 m in 2 pitches")
    }
  }

  expect (tab.value("Usual rig"), tab.value("Load")) == ("None", "120")
  expect route_advice(tab)[0] == "For the whole route: 3:1 Z-rig"
}
