// The part of the edit's strip in which a click picks a clip, and a drag picks a range.
import ../rules/clips { Clip, clips_of, hovers_of }
import ../rules/events { Millis }
import ../rules/report { removals }
import ../state/editor
import ../state/player
import ../state/project
import ./press_area { PressArea }
import ./scale { Scale }
import ./strip { Lanes, Stretch }

// A press has to move this many pixels to become a drag.
const drag_threshold = 4.0

// What a press landed on. An edge of the range is dragged with the other edge as its anchor.
type Grip = lane | clip(Clip) | edge(anchor: Millis)

data Drag { anchor: Millis, start_x: F64, has_moved: Bool = false }

pub view SelectableLanes(scale: Scale) {
  // A clip or an edge sets this, just before its press bubbles up to `press`. That only hears the
  // left button, so no other may leave a grip behind.
  var grip = Grip.lane

  // The drag that the latest press began.
  var drag = Drag { anchor: 0, start_x: 0.0 }

  live removed = Set.of(removals(project.cleaned).flat_map(removal => removal.presses))

  fn press(event: PointerEvent) {
    gripped = replace(edit @grip, :lane)
    time = scale.time_at(event)
    @drag = Drag {
      anchor: if gripped is :edge(anchor) { anchor } else { time },
      start_x: event.client_x,
    }

    match gripped {
      :clip(clip) => editor.select_clip(clip)
      :edge(_) => {}
      :lane => {
        editor.deselect()
        player.seek(:edited, time)
      }
    }
  }

  fn move(event: PointerEvent) {
    if not @drag.has_moved and (event.client_x - @drag.start_x).abs() < drag_threshold { return }
    @drag.has_moved = true
    editor.select_between(@drag.anchor, scale.time_at(event))
    player.seek(:edited, scale.time_at(event))
  }

  <PressArea class="lanes" on.press={press(value)} on.drag={move(value)}>
    <Lanes
      clips={clips_of(project.edited)}
      hovers={hovers_of(project.edited)}
      scale={scale}
      removed={@removed}
      selected={Set.of(editor.selected_clips.map(clip => clip.first))}
      on.press={@grip = :clip(value)}
    />
    if editor.selection is some(:range(span)) {
      <Stretch class="range" from={span.from} to={span.to} scale={scale}>
        <div
          class="edge first"
          on.pointerdown={if event.button == 0 { @grip = :edge(span.to) }}
        ></div>
        <div
          class="edge last"
          on.pointerdown={if event.button == 0 { @grip = :edge(span.from) }}
        ></div>
      </Stretch>
    }
  </PressArea>
}
