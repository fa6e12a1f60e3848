// The changes that can be undone. Each also leaves the route that it replaced under Earlier plans.
import widgets/toasts
import ../planner
import ../rules/route { Route }
import ../rules/split { split }
import ./touch

const old_route = "The route as it was"

pub action replace_route(
  replacement: Route,
  notice: Text,
  index: Size = 0,
  what_was_there: Text = "Yours",
) {
  overlap if running

  (previous, was_selected) = planner.open(replacement, index: index)
  is_shelved = planner.earlier_routes.has(previous)
  text = if is_shelved { "{notice} {what_was_there} is under Earlier plans." } else { notice }
  if await toasts.show_with_button(text, "Undo") { _ = planner.open(previous, index: was_selected) }
}

pub fn remove_pitch() {
  (route, index) = planner.latest()
  rest = route.without(index) else return
  replace_route(
    rest,
    "Removed pitch {index + 1}.",
    index: max(0, index - 1),
    what_was_there: old_route,
  )
}

pub fn split_pitch(count: Int) {
  touch.ignore_second_tap()
  (route, index) = planner.latest()
  longer = split(route, index, count) else return
  notice = "Split pitch {index + 1} into {count}."
  replace_route(longer, notice, index: index, what_was_there: old_route)
}
