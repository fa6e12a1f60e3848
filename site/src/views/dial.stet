import browser
import ./slider { Slider }

const refusal_time = 10s

// A whole number that can be typed or slid. A typed one counts once it's finished, so the page
// never plans for the 1 and the 18 on the way to 180.
pub view Dial(
  label: Str,
  unit: Str,
  number: Int,
  low: Int,
  high: Int,
  on.change: Int,
  hint: Str = "",
  badge: Str = "",
) {
  // A refusal is only shown while the number that it mentions still stands.
  var refused_at: Int? = none

  // It covers what's below the field, so it doesn't stay for long.
  action refuse() {
    restart if running

    @refused_at = number
    await sleep(refusal_time)
    @refused_at = none
  }

  fn accept(entered: Int) {
    @refused_at = none
    on.change(entered)
  }

  fn enter(text: Str) {
    if read_number(text) is some(entered) and low <= entered <= high {
      accept(entered)
    } else {
      refuse()
    }
  }

  <div class="dial">
    <label>
      <span>
        {label}
        if not badge.is_empty() { " " <span class="badge">{badge}</span> }
      </span>
      <span class="entry">
        <input inputmode="numeric" aria-label={label} value="{number}" on.change={enter(value)}/>
        <span class="unit">{unit}</span>
      </span>
    </label>
    <Slider
      aria-label="{label} slider"
      tabindex="-1"
      min={low}
      max={high}
      number={number}
      on.slide={accept(value)}
    />
    if not hint.is_empty() { <small>{hint}</small> }
    if @refused_at == number {
      <small role="alert">"Enter a whole number from {low} to {high}. It's still {number}."</small>
    }
  </div>
}

// A Nepali keyboard types Devanagari digits.
fn read_number(text: Str) -> Int? {
  var respelled: Text = text.trim()
  for digit, letter in ["०", "१", "२", "३", "४", "५", "६", "७", "८", "९"] {
    respelled = respelled.replace(letter, "{digit}")
  }

  respelled.to_int()
}

// A browser finishes an entry in the middle of a press elsewhere. The page can then move or change
// under the pointer, and the click is lost. So an entry is finished just before the control acts.
task finish_entries_in_time {
  // A slider acts as soon as it's pressed. The others wait for the click, so the field keeps the
  // focus until then. A tap comes here too, but a scroll doesn't.
  document.on_mousedown(event => {
    (field, control) = leaving_for(event.target) else return
    if control.matches("[type=range]") { field.blur() } else { event.prevent_default() }
  })

  // A slider may keep a tap to itself, with no mousedown or click.
  document.on_pointerup(event => {
    (field, control) = leaving_for(event.target) else return
    if control.matches("[type=range]") { field.blur() }
  })

  // By now the control is sure to get its click, wherever the entry moves it.
  document.on_click(event => {
    (field, control) = leaving_for(event.target) else return
    field.blur()
    control.focus(focus_visible: false, prevent_scroll: true)
  }, capture: true)
}

// The field that's being typed in, and the control that's pressed. A select or another field is
// left to the browser, since it only has to take the focus.
fn leaving_for(target: EventTarget?) -> (HTMLElement, Element)? {
  field = try field_in_use()
  control = try target?.as<Element>()?.closest("button, label, input, select")
  if control.matches("select, .entry input") { none } else { (field, control) }
}

// This is for a press that ends without a click, as a drag does.
pub fn finish_entry() {
  if field_in_use() is some(field) { field.blur() }
}

fn field_in_use() -> HTMLElement? {
  document.query_selector(".entry input:focus")?.as<HTMLElement>()
}
