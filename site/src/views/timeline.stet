// The timeline. The edit is above the tidied macro, and each is stretched to the full width.
import icons { Icon }
import ../rules/clips { clips_of, hovers_of }
import ../rules/lanes { Lane }
import ../rules/report { idle_spans, waits }
import ../state/player { Version }
import ../state/project
import ../state/zoom
import ./ribbons { Ribbons }
import ./scale { Scale }
import ./selecting { SelectableLanes }
import ./strip { Lanes, Playhead, Ruler, Scrubber, Stretch }
import ./toolbar { Toolbar }

pub view Timeline() {
  task follow_playhead {
    restart on player.time, zoom.zoom

    await next_draw()
    zoom.reveal_playhead()
  }

  <section class="timeline panel" aria-label="Timeline">
    <Toolbar/>
    <div class="tracks">
      <div class="gutter">
        for version in Version.all {
          <div>
            <b class.shown={version == player.version}>{version.label}</b>
            for lane in Lane.all { <span>{lane.label}</span> }
          </div>
        }
      </div>
      <div id="frame">
        <div class="reel" style.width="{100 * zoom.zoom}%">
          <EditStrip/>
          <Ribbons/>
          <TidiedStrip/>
        </div>
      </div>
    </div>
  </section>
}

view EditStrip() {
  live scale = Scale { length: project.edited.length }

  <div class="strip edit-strip">
    <Scrubber scale={@scale} on.scrub={player.seek(:edited, value)}>
      <Ruler scale={@scale}/>
    </Scrubber>
    if project.removes_idle {
      for span in idle_spans(project.edited) key span.from {
        <Stretch class="idle" from={span.from} to={span.to} scale={@scale}/>
      }
    }
    <SelectableLanes scale={@scale}/>
    if player.version == :edited { <Playhead time={player.time} scale={@scale}/> }
  </div>
}

view TidiedStrip() {
  live scale = Scale { length: project.tidied.length }

  <Scrubber class="strip tidied-strip" scale={@scale} on.scrub={player.seek(:tidied, value)}>
    <Lanes clips={clips_of(project.tidied)} hovers={hovers_of(project.tidied)} scale={@scale}/>
    if project.removes_idle {
      for wait in waits(project.tidied, project.pace) {
        <Stretch
          class="wait"
          data-tip="This pause stays, or the two clicks would be a double click."
          from={wait.span.from}
          to={wait.span.to}
          scale={@scale}
        >
          <Icon name={icons.shield_check}/><span>"kept apart"</span>
        </Stretch>
      }
    }
    <Ruler scale={@scale}/>
    if player.version == :tidied { <Playhead time={player.time} scale={@scale}/> }
  </Scrubber>
}
