// How much of the timeline shows at once.
import page

const closest = 32

var window_width = Window.size().0

task follow_window {
  loop {
    await Window.wait_for(["resize"])
    @window_width = Window.size().0
  }
}

// How many of a ruler's labels fit across the frame, with room between them.
pub live labels_per_frame = (@window_width / 80).clamp(1, 16)

// The timeline is this many times as wide as its frame. A phone starts close enough to read it.
pub var zoom = if @window_width < 640 { 4 } else { 1 }

pub live can_zoom_in = @zoom < closest
pub live can_zoom_out = @zoom > 1

pub fn zoom_in() { @zoom = min(@zoom * 2, closest) }

pub fn zoom_out() { @zoom = max(@zoom / 2, 1) }

// Scrolls sideways to put the playhead in the middle, if it has left the frame. While it's being
// dragged, it's only brought back to the edge, or the timeline would leap under the pointer.
pub fn reveal_playhead() {
  if @zoom == 1 { return }
  frame = page.rect("#frame") else return
  reel = page.rect(".reel") else return
  x = page.rect(".playhead")?.x else return
  if frame.x <= x <= frame.x + frame.width { return }

  is_dragging = not Window.find(".strip:active", "").is_empty()
  wanted = if is_dragging { (x - frame.x).clamp(0.0, frame.width) } else { frame.width / 2.0 }
  Window.scroll("frame", (x - reel.x - wanted).to_int_clamped(0, 1_000_000), 0)
}
