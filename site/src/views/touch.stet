// What a finger on the screen is doing, so that the controls can ignore what it didn't mean.
import browser

// A finger that taps, or that's about to scroll, can wander this many pixels.
const wander = 12.0

// Once a finger has set off sideways or begun to scroll, it keeps to that until it's lifted.
type Motion = resting | sideways | scrolling | lifted

// `x` and `y` are where it came down.
data Finger { x: F64, y: F64, motion: Motion }

// This is none if the latest press was a mouse's.
var finger: Finger? = none

pub live is_by_finger = @finger is not none
pub live may_slide = @finger?.motion is not some(:resting | :scrolling)

task follow_finger {
  // A finger sends this too, just before its touchstart.
  document.on_pointerdown(_ => @finger = none, capture: true)
  document.on_touchstart(event => put_down(event.touches), capture: true)
  document.on_touchmove(event => follow(event.touches[0]), capture: true)
  document.on_touchend(event => lift(event), capture: true)
  document.on_touchcancel(event => lift(event), capture: true)
}

// Two fingers scroll or zoom, whichever way they go.
fn put_down(touches: [Touch]) {
  motion: Motion = if touches.size == 1 { :resting } else { :scrolling }
  @finger = Finger { x: touches[0].client_x, y: touches[0].client_y, motion }
}

fn follow(touch: Touch) {
  if edit @finger is some(finger) and finger.motion == :resting {
    (across, along) = ((touch.client_x - finger.x).abs(), (touch.client_y - finger.y).abs())
    if max(across, along) > wander {
      finger.motion = if across > along { :sideways } else { :scrolling }
    }
  }
}

fn lift(event: TouchEvent) {
  if edit @finger is some(finger) and event.touches.is_empty() { finger.motion = :lifted }
}
