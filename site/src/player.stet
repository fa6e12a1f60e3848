// How far the haul has been played back. The rig and the slope are both drawn from this.
import ./drawing/timeline { Timeline }
import ./planner

// A hidden tab gets no frames, so the gap between two is limited.
const longest_frame = 100.0

pub var elapsed = 0
pub var is_playing = false

pub live timeline = Timeline(planner.plan)
pub live now = @timeline.at(@elapsed)

live rig = planner.plan.rig

// Another rig, length or pitch is another haul. A change of force can be watched as it plays.
task start_over {
  restart on @timeline, @rig, planner.selections

  seek(0)
}

task play {
  run while @is_playing

  var last_frame = await Window.next_frame()
  while @elapsed < @timeline.duration() {
    frame = await Window.next_frame()
    @elapsed += min(frame - last_frame, longest_frame).round().to_int_clamped(0)
    last_frame = frame
  }

  @is_playing = false
}

pub fn toggle() {
  if @now.phase == :arrived { @elapsed = 0 }
  @is_playing = not @is_playing
}

pub fn seek(time: Int) { (@elapsed, @is_playing) = (time, false) }
