import ./press
import ./touch

// A browser moves its slider to wherever a finger lands, even one that's only scrolling past. This
// one stays put unless the finger drags it sideways.
pub view Slider(number: Int, on.slide: Int, ...input) {
  <input
    type="range"
    ...
    value={number}
    on.input={
      if touch.may_slide {
        press.finish_entry()
        on.slide(value)
      }
    }
    // Once a finger has been lifted, a browser may repeat its tap as a mouse's press.
    on.mousedown={if touch.is_by_finger { event.prevent_default() }}
  />
}
