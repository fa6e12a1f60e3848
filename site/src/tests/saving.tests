// The browser keeps the plan, and nothing that's entered is lost, even in two tabs.
import test_tabs { BrowserTab, css, open_tab }
import ./helpers/reading { effort, figures, pulley_names }
import ./helpers/steps { enter }
import ../rules/link
import ../rules/plan { Plan }
import ../rules/route { Route }

with test_tabs

test "the plan is still there after a reload" {
  tab = open_tab("/")
  enter(tab, "Load", "90")
  tab.reload()
  expect effort(tab) == "175 N"
}

test "the page still works if the plan can't be saved" {
  tab = open_tab("/")
  tab.set_storage_full(true)
  enter(tab, "Load", "90")
  enter(tab, "Haulers", "5")
  expect figures(tab)[1..3] == ["175 N", "35 N"]
}

test "a saved plan that's been damaged gives way to the example" {
  tab = open_tab("/")
  tab.store(:local, "plan", `{"haulers":0}`)
  tab.reload()
  expect effort(tab) == "349 N"
}

test "two tabs that change the plan keep each other's changes" {
  (first, second) = (open_tab("/"), open_tab("/"))
  first.click("Remove pulley A")
  enter(second, "Pulley B", "60")
  first.click("Add a pulley")
  for tab in [first, second] {
    expect tab.texts(css(".wheel text")) == ["D", "70%", "C", "80%", "B", "60%"]
    expect pulley_names(tab).last() == "Pulley A spare"
  }
}

// A plan is known here by its load. There are few, so that the same plan often comes up again.
type Load = Int where 10 <= it <= 14

type Step = type_load(Load) | open_link(Load) | start_over | undo | bring_back | reload | switch_tab
type Steps = List<Step> where it.size <= 7

const newest_undo = "[data-kind]:last-of-type button"
const oldest_earlier_plan = ".earlier li:last-child .bring-back"

test "only typing over a plan ever loses it" (steps: Steps) {
  var tabs: List<BrowserTab> = [open_tab("/")]
  var in_front = 0
  var owed = Set<Text>()
  for step in steps {
    tab = tabs[in_front]
    match step {
      :type_load(load) => {
        _ = owed.swap_remove(tab.value("Load"))
        enter(tab, "Load", "{load}")
      }
      :open_link(load) => tab.visit("/?plan={link.encode(Route.of(Plan { load }))}")
      :start_over => if tab.is_enabled("Start over") { tab.click("Start over") }
      :undo => click_if_there(tab, css(newest_undo, text: "Undo"))
      :bring_back => click_if_there(tab, css(oldest_earlier_plan))
      :reload => tab.reload()
      :switch_tab => {
        if tabs.size == 1 { tabs.push(open_tab("/")) }
        in_front = 1 - in_front
      }
    }

    // The example is never owed, since Start over always gives it.
    if tab.is_enabled("Start over") { _ = owed.add(tab.value("Load")) }
  }

  for tab in tabs { tab.close() }

  later = open_tab("/")
  for load in owed {
    if later.value("Load") != load { later.click("Bring back {load} kg, 20 m at 40°") }
    expect later.value("Load") == load
  }
}

fn click_if_there(tab: BrowserTab, target: Str) {
  if tab.count(target) > 0 { tab.click(target) }
}
