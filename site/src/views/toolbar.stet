// What applies to the whole route: the friction switch, sharing, printing and starting over.
import browser
import icons { Icon }
import router
import widgets/toasts
import ../planner
import ../rules/link
import ../rules/route { example }
import ./replacing

pub view Toolbar() {
  <div class="toolbar">
    <label>
      <input
        type="checkbox"
        role="switch"
        checked={planner.plan.is_frictionless}
        on.change={planner.change(it => it.is_frictionless = checked)}
      />
      "Zero friction"
    </label>
    <button class="ghost" aria-label="Copy link" on.click={copy_link()}>
      <Icon name={icons.link}/><span class="wide-only">"Copy link"</span>
    </button>
    <button class="ghost" aria-label="Print" on.click={Window.print()}>
      <Icon name={icons.printer}/><span class="wide-only">"Print"</span>
    </button>
    <button
      class="ghost"
      aria-label="Start over"
      disabled={planner.route == example}
      on.click={replacing.replace_route(example, "Back to the example.")}
    >
      <Icon name={icons.rotate_ccw}/><span class="wide-only">"Start over"</span>
    </button>
  </div>
}

action copy_link() {
  skip if running

  if await Clipboard.write("{window.origin}/?plan={link.encode(planner.route)}") {
    toasts.show("A link to this plan has been copied.", kind: :success)
  } else {
    toasts.show("This browser wouldn't copy the link.", kind: :error)
  }
}

// The route is taken out of the address, or a reload would undo every change made since.
task open_link {
  text = router.query("plan") else return
  router.replace("/")
  if link.decode(text) is some(shared) {
    replacing.replace_route(shared, "Opened the plan from the link.")
  } else {
    toasts.show("That link is damaged, so the plan hasn't changed.", kind: :error, duration: 0s)
  }
}
