// Nothing that's entered is lost, however links, Start over and Undo are mixed in two tabs.
import test_tabs { BrowserTab, css, open_tab }
import ./helpers/steps { enter }
import ../rules/link
import ../rules/plan { Plan }
import ../rules/route { Route }

with test_tabs

// A plan is known here by its load. There are few, so that the same plan often comes up again.
type Load = Int where 10 <= it <= 14

type Step = type_load(Load) | open_link(Load) | start_over | undo | bring_back | reload | switch_tab
type Steps = List<Step> where it.size <= 7

const newest_undo = "[data-kind]:last-of-type button"
const oldest_earlier_plan = ".earlier li:last-child .bring-back"

test "only typing over a plan ever loses it" (steps: Steps) {
  var tabs: List<BrowserTab> = [open_tab("/")]
  var in_front = 0
  var owed = Set<Text>()
  for step in steps {
    tab = tabs[in_front]
    match step {
      :type_load(load) => {
        _ = owed.swap_remove(tab.value("Load"))
        enter(tab, "Load", "{load}")
      }
      :open_link(load) => tab.visit("/?plan={link.encode(Route.of(Plan { load }))}")
      :start_over => if tab.is_enabled("Start over") { tab.click("Start over") }
      :undo => click_if_there(tab, css(newest_undo, text: "Undo"))
      :bring_back => click_if_there(tab, css(oldest_earlier_plan))
      :reload => tab.reload()
      :switch_tab => {
        if tabs.size == 1 { tabs.push(open_tab("/")) }
        in_front = 1 - in_front
      }
    }

    // The example is never owed, since Start over always gives it.
    if tab.is_enabled("Start over") { _ = owed.add(tab.value("Load")) }
  }

  for tab in tabs { tab.close() }

  later = open_tab("/")
  for load in owed {
    if later.value("Load") != load { later.click("Bring back {load} kg, 20 m at 40°") }
    expect later.value("Load") == load
  }
}

fn click_if_there(tab: BrowserTab, target: Str) {
  if tab.count(target) > 0 { tab.click(target) }
}
