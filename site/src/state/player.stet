// The playhead, and what the form looks like there.
import ../rules/events { Millis }
import ../rules/sample
import ../rules/scene { scene_after }
import ../rules/span { Span }
import ./project

pub table Version | label: Str {
  edited          | "Your edit"
  tidied          | "Tidied"
}

pub var version = Version.edited
var position: Millis = if project.is_sample { sample.poster_time } else { project.edited.length }
pub var is_playing = false

// The range of the edit that "Play range" is playing over and over.
var playing_range: Span? = none

pub live macro = if @version == :edited { project.edited } else { project.tidied }
pub live time: Millis = min(@position, @macro.length)

// How many events have happened. The scene is only worked out again when this changes.
pub live played = @macro.count_before(@time + 1)
pub live scene = scene_after(@macro.events[..@played])

pub fn seek(shown: Version, to: Int) {
  @is_playing = false
  @playing_range = none
  @version = shown
  @position = to.clamp(0, @macro.length)
}

// Shows the same moment of the chore in the other version.
pub fn switch_to(shown: Version) {
  if shown == @version { return }
  kept = project.cleaned.kept
  count = if shown == :tidied {
    kept.count(index => index < @played)
  } else {
    kept[..@played].last().map(index => index + 1) else 0
  }

  was_at_end = @time == @macro.length
  stop_playing_range()
  @version = shown
  @position = if was_at_end { @macro.length } else { @macro.events[..count].last()?.at else 0 }
}

pub fn play_tidied() {
  seek(:tidied, 0)
  @is_playing = true
}

pub fn play_range(span: Span) {
  seek(:edited, span.from)
  @playing_range = span
  @is_playing = true
}

pub fn stop_playing_range() {
  if @playing_range.take() is not none { @is_playing = false }
}

pub fn step_back() {
  seek(@version, @macro.events[..@macro.count_before(@time)].last()?.at else 0)
}

pub fn step_forward() {
  seek(@version, @macro.events.get(@played)?.at else @macro.length)
}

pub fn pause() { @is_playing = false }

pub fn toggle_play() {
  if not @is_playing and @time == @macro.length { @position = 0 }
  @is_playing = not @is_playing
}

task play {
  run while @is_playing

  var last_frame = await Window.next_frame()
  while @time < @macro.length or @playing_range is not none {
    frame = await Window.next_frame()

    // A hidden tab gets no frames, so a long gap counts as a short one.
    @position = @time + (frame.round() - last_frame.round()).to_int_clamped(0, 250)
    if @playing_range is some(span) and @position >= span.to { @position = span.from }
    last_frame = frame
  }

  @is_playing = false
}
