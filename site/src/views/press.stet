// What a press does, anywhere on the page, and in what order.
//
// A number that's being typed counts when its field loses the focus, which a browser sees to in the
// middle of a press elsewhere. The page could then move under the pointer, and the click would be
// lost. So a press on a control goes like this instead:
//
// 1. It begins, as the mouse goes down or a tap ends. The field keeps the focus, and a button notes
//    what it's saying, if that matters to it (`snapshot`).
// 2. The click comes, and is now sure to reach that control. The number is finished, and the page
//    may change (`finish_entries_in_time`).
// 3. The control acts, on the plan with the new number.
//
// A drag has no click, so a slider or a pulley's handle calls `finish_entry` just before it acts. A
// mouse moves a slider as soon as it goes down, so that finishes the number at once. A finger moves
// one only by dragging it sideways, though its tap there still finishes the number.
//
// A scroll is no press at all, and nor is the second half of a double tap on a split button.
// touch.stet tells those apart.
import browser

// What a button was saying before its press finished a number. Call `remember` on its mousedown.
pub helper snapshot<T: Owned + Copy>(now: T) {
  var remembered = now

  pub fn remember() { @remembered = now }

  // A key's click has no mousedown. Nor does it finish a number, since the button has the focus.
  pub fn before(click: PointerEvent) -> T {
    if click.click_count == 0 { now } else { @remembered }
  }
}

task finish_entries_in_time {
  document.on_mousedown(event => {
    (field, control) = leaving_for(event.target) else return
    if is_slider(control) { field.blur() } else { event.prevent_default() }
  })

  // A slider may keep a tap to itself, with no mousedown or click.
  document.on_pointerup(event => {
    (field, control) = leaving_for(event.target) else return
    if is_slider(control) { field.blur() }
  })

  // This captures the click, so it runs before the control's own handler.
  document.on_click(event => {
    (field, control) = leaving_for(event.target) else return
    field.blur()
    control.focus(focus_visible: false, prevent_scroll: true)
  }, capture: true)
}

pub fn finish_entry() {
  if field_in_use() is some(field) { field.blur() }
}

// The field that's being typed in, and the control that's pressed. A select or another field is
// left to the browser, since it only has to take the focus.
fn leaving_for(target: EventTarget?) -> (HTMLElement, Element)? {
  field = try field_in_use()
  control = try target?.as<Element>()?.closest("button, label, input, select")
  if control.matches("select, {number_field}") { none } else { (field, control) }
}

// dial.stet draws these.
const number_field = ".entry input"

fn field_in_use() -> HTMLElement? {
  document.query_selector("{number_field}:focus")?.as<HTMLElement>()
}

fn is_slider(control: Element) -> Bool { control.matches("[type=range]") }
