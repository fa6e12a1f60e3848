import ./slider { Slider }

const refusal_time = 10s

// A whole number that can be typed or slid. A typed one counts once it's finished, so the page
// never plans for the 1 and the 18 on the way to 180. Enter finishes it, and so does a press on
// another control, as press.stet describes.
pub view Dial(
  label: Str,
  unit: Str,
  number: Int,
  low: Int,
  high: Int,
  on.change: Int,
  hint: Str = "",
  badge: Str = "",
) {
  // A refusal is only shown while the number that it mentions still stands.
  var refused_at: Int? = none

  // It covers what's below the field, so it doesn't stay for long.
  action refuse() {
    restart if running

    @refused_at = number
    await sleep(refusal_time)
    @refused_at = none
  }

  fn accept(entered: Int) {
    @refused_at = none
    on.change(entered)
  }

  fn enter(text: Str) {
    if read_number(text) is some(entered) and low <= entered <= high {
      accept(entered)
    } else {
      refuse()
    }
  }

  <div class="dial">
    <label>
      <span>
        {label}
        if not badge.is_empty() { " " <span class="badge">{badge}</span> }
      </span>
      <span class="entry">
        <input inputmode="numeric" aria-label={label} value="{number}" on.change={enter(value)}/>
        <span class="unit">{unit}</span>
      </span>
    </label>
    <Slider
      aria-label="{label} slider"
      tabindex="-1"
      min={low}
      max={high}
      number={number}
      on.slide={accept(value)}
    />
    if not hint.is_empty() { <small>{hint}</small> }
    if @refused_at == number {
      <small role="alert">"Enter a whole number from {low} to {high}. It's still {number}."</small>
    }
  </div>
}

// A Nepali keyboard types Devanagari digits.
fn read_number(text: Str) -> Int? {
  var respelled: Text = text.trim()
  for digit, letter in ["०", "१", "२", "३", "४", "५", "६", "७", "८", "९"] {
    respelled = respelled.replace(letter, "{digit}")
  }

  respelled.to_int()
}
