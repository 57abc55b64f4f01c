// The timeline. The edit is above the tidied macro, and each is stretched to the full width.
import icons { Icon }
import ../rules/clips { clips_of, hovers_of }
import ../rules/lanes { Lane }
import ../rules/report { idle_spans, waits }
import ../state/player { Version }
import ../state/project
import ../state/recording
import ../state/zoom
import ./ribbons { Ribbons }
import ./scale { Scale }
import ./selecting { SelectableLanes }
import ./strip { Lanes, Playhead, Ruler, Scrubber, Stretch }
import ./toolbar { Toolbar }

pub view Timeline() {
  task follow_playhead {
    restart on player.time, player.version, zoom.zoom

    await next_draw()
    zoom.reveal_playhead()
  }

  <section id="timeline" class="timeline panel" aria-label="Timeline" tabindex="-1">
    <Toolbar/>
    <div class="tracks">
      <div class="gutter">
        for version in Version.all {
          <LaneNames title={version.label} is_shown={version == player.version}/>
        }
      </div>
      <div id="frame">
        <div class="reel" style.width="{100 * zoom.zoom}%">
          <EditStrip/>
          <Ribbons/>
          <TidiedStrip/>
        </div>
      </div>
    </div>
    <Legend/>
  </section>
}

view Legend() {
  <ul class="legend" aria-label="Legend">
    <li><i class="idle-swatch"></i>"Idle time"</li>
    <li><i class="removed-swatch"></i>"Left no trace"</li>
    <li><i class="hover-swatch"></i>"Pointer moving"</li>
    <li><i class="pin-swatch"></i>"Pinned"</li>
  </ul>
}

// The strip grows ten seconds at a time, so that its clips don't creep.
pub view LiveTimeline() {
  live scale = Scale {
    length: (max(recording.elapsed, recording.draft.length) / 10_000 + 1) * 10_000,
  }

  <section class="timeline live panel" aria-label="Timeline">
    <div class="tracks">
      <div class="gutter"><LaneNames title="Recording" is_shown={false}/></div>
      <div id="frame">
        <div class="strip live-strip">
          <Ruler scale={@scale} magnified={1}/>
          <Lanes
            clips={clips_of(recording.draft)}
            hovers={hovers_of(recording.draft)}
            scale={@scale}
          />
          <Playhead time={recording.elapsed} scale={@scale}/>
        </div>
      </div>
    </div>
  </section>
}

view LaneNames(title: Str, is_shown: Bool) {
  <div>
    <b class.shown={is_shown}>{title}</b>
    for lane in Lane.all { <span>{lane.label}</span> }
  </div>
}

view EditStrip() {
  live scale = Scale { length: project.edited.length }

  <div class="strip edit-strip">
    <Scrubber scale={@scale} on.scrub={player.seek(:edited, value)}>
      <Ruler scale={@scale} magnified={zoom.zoom}/>
    </Scrubber>
    if project.removes_idle {
      for span in idle_spans(project.edited) key span.from {
        <Stretch class="idle" from={span.from} to={span.to} scale={@scale}/>
      }
    }
    <SelectableLanes scale={@scale}/>
    if player.version == :edited { <Playhead time={player.time} scale={@scale}/> }
  </div>
}

view TidiedStrip() {
  live scale = Scale { length: project.tidied.length }

  <Scrubber class="strip tidied-strip" scale={@scale} on.scrub={player.seek(:tidied, value)}>
    <Lanes clips={clips_of(project.tidied)} hovers={hovers_of(project.tidied)} scale={@scale}/>
    if project.removes_idle {
      for wait in waits(project.tidied, project.pace) {
        <Stretch
          class="wait"
          data-tip="This pause stays, or the two clicks would be a double click."
          from={wait.span.from}
          to={wait.span.to}
          scale={@scale}
        >
          <Icon name={icons.shield_check}/><span>"kept apart"</span>
        </Stretch>
      }
    }
    <Ruler scale={@scale} magnified={zoom.zoom}/>
    if player.version == :tidied { <Playhead time={player.time} scale={@scale}/> }
  </Scrubber>
}
