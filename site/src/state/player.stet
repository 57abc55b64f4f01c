// The playhead, and what the form looks like there.
import ../rules/events { Millis }
import ../rules/scene { scene_after }
import ./project

var position: Millis = 0
pub var is_playing = false

pub live macro = project.edited
pub live time: Millis = min(@position, @macro.length)

// How many events have happened. The scene is only worked out again when this changes.
pub live played = @macro.count_before(@time + 1)
pub live scene = scene_after(@macro.events[..@played])

pub fn seek(time: Int) {
  @is_playing = false
  @position = time.clamp(0, @macro.length)
}

pub fn toggle_play() {
  if not @is_playing and @time == @macro.length { @position = 0 }
  @is_playing = not @is_playing
}

task play {
  run while @is_playing

  var last_frame = await Window.next_frame()
  while @time < @macro.length {
    frame = await Window.next_frame()

    // A hidden tab gets no frames, so a long gap counts as a short one.
    @position = @time + (frame.round() - last_frame.round()).to_int_clamped(0, 250)
    last_frame = frame
  }

  @is_playing = false
}
