// The parts of one strip of the timeline.
import ../rules/clips { Clip }
import ../rules/events { Millis }
import ../rules/lanes { Lane, Placed, place, tick_label, ticks }
import ../state/zoom
import ./press_area { PressArea }
import ./scale { Scale }

// Calls `on.scrub` with the time under the pointer, for as long as it's down.
pub view Scrubber(scale: Scale, on.scrub: Int, children: view(), ...div) {
  <PressArea on.press={on.scrub(scale.time_at(value))} on.drag={on.scrub(scale.time_at(value))} ...>
    children()
  </PressArea>
}

pub view Ruler(scale: Scale, magnified: Int) {
  live most = zoom.labels_per_frame * magnified

  <div class="ruler" aria-hidden="true">
    for time in ticks(scale.length, @most) {
      <span style.left="{scale.percent(time)}%">{tick_label(time)}</span>
    }
  </div>
}

// `removed` and `selected` have the positions of clips' presses.
pub view Lanes(
  clips: [Clip],
  hovers: [(Millis, Millis)],
  scale: Scale,
  removed: Set<Size> = Set(),
  selected: Set<Size> = Set(),
  on.press: Clip,
) {
  for lane in Lane.all {
    <div class="lane lane-{lane.name}">
      if lane == :pointer {
        for index, hover in hovers key index {
          <Stretch class="hover" from={hover.0} to={hover.1} scale={scale}/>
        }
      }
      for placed in place(clips, lane) key placed.clip.first {
        <ClipBox
          placed={placed}
          scale={scale}
          is_removed={removed.has(placed.clip.first)}
          is_selected={selected.has(placed.clip.first)}
          on.press={on.press(placed.clip)}
        />
      }
    </div>
  }
}

// A key's label fits on its clip. Other clips are bars, with a caption over them.
view ClipBox(placed: Placed, scale: Scale, is_removed: Bool, is_selected: Bool, on.press) {
  live clip = placed.clip
  live left = scale.percent(@clip.from)

  <div
    class="slot tone-{@clip.kind.name}"
    class.removed={is_removed}
    class.selected={is_selected}
    class.pinned={@clip.is_pinned}
    style.top="{100 * placed.row / placed.rows}%"
    style.height="{100 / placed.rows}%"
  >
    if @clip.kind != :key {
      <div
        class="caption"
        style.left="{@left}%"
        style.width="{scale.percent((placed.next else scale.length) - @clip.from)}%"
      >
        <span>{@clip.label()}</span>
      </div>
    }
    <div
      class="clip"
      class.repeating={@clip.repeats > 0}
      data-tip={if is_removed { "{@clip.name()}: left no trace" } else { @clip.name() }}
      style.left="{@left}%"
      style.width="{scale.percent(@clip.to - @clip.from)}%"
      on.pointerdown={if event.button == 0 { on.press() }}
    >
      if @clip.kind == :key { {@clip.label()} }
    </div>
  </div>
}

// A box that covers a stretch of time.
pub view Stretch(from: Int, to: Int, scale: Scale, children: view(), ...div) {
  <div
    class="stretch"
    style.left="{scale.percent(from)}%"
    style.width="{scale.percent(to - from)}%"
    ...
  >
    children()
  </div>
}

pub view Playhead(time: Int, scale: Scale) {
  <div class="playhead" style.left="{scale.percent(time)}%"></div>
}
