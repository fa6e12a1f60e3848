// What a finger on the screen is doing, so that the controls can ignore what it didn't mean.
import browser

// A finger that taps, or that's about to scroll, can wander this many pixels.
const wander = 16.0

// The second half of a double tap comes down within this time, and this many pixels of the first.
const double_tap_time = 500ms
const double_tap_reach = 40.0

// Once a finger has set off sideways or begun to scroll, it keeps to that until it's lifted.
type Motion = resting | sideways | scrolling | lifted

// `x` and `y` are where it came down.
data Finger { x: F64, y: F64, motion: Motion, is_second_tap: Bool }

// This is none if the latest press was a mouse's.
var finger: Finger? = none

var first_tap: Finger? = none

pub live is_by_finger = @finger is not none
pub live may_slide = @finger?.motion is not some(:resting | :scrolling)

// If a finger made the latest press, a second tap on that spot does nothing, whatever is then
// there.
pub action ignore_second_tap() {
  restart if running

  @first_tap = @finger
  await sleep(double_tap_time)
  @first_tap = none
}

task follow_finger {
  // A finger sends this too, just before its touchstart.
  document.on_pointerdown(_ => @finger = none, capture: true)
  document.on_touchstart(event => put_down(event.touches), capture: true)
  document.on_touchmove(event => follow(event.touches[0]), capture: true)
  document.on_pointercancel(_ => give_way(), capture: true)
  document.on_touchend(event => lift(event), capture: true)
  document.on_touchcancel(event => lift(event), capture: true)
}

// Two fingers scroll or zoom, whichever way they go.
fn put_down(touches: [Touch]) {
  motion: Motion = if touches.size == 1 { :resting } else { :scrolling }
  (x, y) = (touches[0].client_x, touches[0].client_y)
  is_second_tap =
    @first_tap is some(first) and max((x - first.x).abs(), (y - first.y).abs()) <= double_tap_reach
  @finger = Finger { x, y, motion, is_second_tap }
}

fn follow(touch: Touch) {
  if edit @finger is some(finger) and finger.motion == :resting {
    (across, along) = ((touch.client_x - finger.x).abs(), (touch.client_y - finger.y).abs())
    if max(across, along) > wander {
      finger.motion = if across > along { :sideways } else { :scrolling }
    }
  }
}

// The browser has taken the finger for a scroll, which it may do sooner than `follow` would.
fn give_way() {
  if edit @finger is some(finger) and finger.motion != :lifted { finger.motion = :scrolling }
}

fn lift(event: TouchEvent) {
  if edit @finger is some(finger) and event.touches.is_empty() {
    if finger.is_second_tap and event.cancelable { event.prevent_default() }
    finger.motion = :lifted
  }
}
