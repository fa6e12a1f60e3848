// The controls that play the haul, and the count of its resets.
import icons { Icon }
import ../player
import ./press
import ./slider { Slider }

pub view Playback() {
  // A typed length counts just before the click, and stops the haul. Pause mustn't then start it.
  live was_playing = press.snapshot(player.is_playing)

  <div class="playback">
    <button
      class="primary"
      on.mousedown={@was_playing.remember()}
      on.click={if player.is_playing or not @was_playing.before(event) { player.toggle() }}
    >
      <Icon name={if player.is_playing { icons.pause } else { icons.play }}/>
      if player.is_playing {
        "Pause"
      } else if player.now.phase == :arrived {
        "Again"
      } else {
        "Haul"
      }
    </button>
    <Slider
      aria-label="Progress of the haul"
      aria-valuetext={@progress}
      min="0"
      max={player.timeline.duration()}
      number={player.elapsed}
      on.slide={player.seek(value)}
      on.keydown={step(event)}
    />
    <p class.resetting={player.now.phase == :resetting}>
      <b>{@activity}</b><span>{@progress}</span>
    </p>
  </div>
}

live activity = match player.now.phase {
  :ready => "Ready to haul"
  :hauling => "Hauling"
  :resetting => "Pulleys meet, so reset"
  :arrived => "At the top"
}

live progress = {
  length = player.timeline.haul_length
  meters = (player.now.climbed * F64(length)).to_fixed(1)
  "{meters} of {length} m, {player.now.resets} of {player.timeline.resets.with_noun("reset", "resets")}"
}

// The slider counts milliseconds, which would be too small a step for an arrow key.
const key_step = 200

fn step(event: KeyEvent) {
  change = match event.key {
    "ArrowRight" | "ArrowUp" => key_step
    "ArrowLeft" | "ArrowDown" => -key_step
    else => return
  }

  event.prevent_default()
  player.seek((player.elapsed + change).clamp(0, player.timeline.duration()))
}
