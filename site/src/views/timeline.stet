// The timeline: a toolbar, and the macro's clips in their lanes.
import icons { Icon }
import ../rules/clips { clips_of, hovers_of }
import ../rules/lanes { Lane }
import ../state/player
import ../state/project
import ../state/zoom
import ./scale { Scale }
import ./strip { Lanes, Playhead, Ruler, Scrubber }

pub view Timeline() {
  task follow_playhead {
    restart on player.time, zoom.zoom

    await next_draw()
    zoom.reveal_playhead()
  }

  <section class="timeline panel" aria-label="Timeline">
    <div class="toolbar">
      <ZoomButtons/>
    </div>
    <div class="tracks">
      <div class="gutter">
        <b>"Your edit"</b>
        for lane in Lane.all { <span>{lane.label}</span> }
      </div>
      <div id="frame">
        <div class="reel" style.width="{100 * zoom.zoom}%">
          <EditStrip/>
        </div>
      </div>
    </div>
  </section>
}

view ZoomButtons() {
  <div class="tools end">
    <button
      class="icon ghost"
      aria-label="Zoom out"
      data-tip="Zoom out"
      disabled={not zoom.can_zoom_out}
      on.click={zoom.zoom_out()}
    >
      <Icon name={icons.zoom_out}/>
    </button>
    <button
      class="icon ghost"
      aria-label="Zoom in"
      data-tip="Zoom in"
      disabled={not zoom.can_zoom_in}
      on.click={zoom.zoom_in()}
    >
      <Icon name={icons.zoom_in}/>
    </button>
  </div>
}

view EditStrip() {
  live scale = Scale { length: project.edited.length }

  <Scrubber class="strip edit-strip" scale={@scale} on.scrub={player.seek(value)}>
    <Ruler scale={@scale}/>
    <Lanes clips={clips_of(project.edited)} hovers={hovers_of(project.edited)} scale={@scale}/>
    <Playhead time={player.time} scale={@scale}/>
  </Scrubber>
}
