// The settings for tidying, and what came of them.
import icons { Icon }
import ../rules/report { clicks_aimed, hovers_removed, removals, waits }
import ../rules/words { seconds }
import ../state/editor
import ../state/player
import ../state/project

pub view Summary() {
  <section class="summary panel" aria-label="Tidying">
    <dl>
      <Figure
        name="Length"
        before={seconds(project.edited.length)}
        after={seconds(project.tidied.length)}
      />
      <Figure
        name="Events"
        before="{project.edited.events.size}"
        after="{project.tidied.events.size}"
      />
      <div>
        <dt>"Final form"</dt>
        <dd class="verdict" class.changed={project.differences > 0}>
          <a href="#comparison">
            if project.differences == 0 {
              "Identical"
            } else {
              {project.differences.with_noun("change", "changes")}
            }
          </a>
        </dd>
      </div>
    </dl>
    <Settings/>
    <Findings/>
  </section>
}

pub view RecordingTips() {
  <section class="summary tips panel">
    <h2>"Add a test account, and don’t be careful"</h2>
    <ul>
      <li>"Click in the form or press Tab, and then type."</li>
      <li>"Make typos, hesitate and change your mind. That’s what gets tidied."</li>
      <li>"Double clicks, drags, Shift with the arrows, copy and paste all work."</li>
      <li>"Press " <kbd>"Esc"</kbd> " to stop."</li>
    </ul>
  </section>
}

view Figure(name: Str, before: Str, after: Str) {
  <div><dt>{name}</dt><dd class="figure"><span>"{before} → "</span><b>{after}</b></dd></div>
}

view Settings() {
  <div class="settings">
    <label>
      <input
        type="checkbox"
        role="switch"
        checked={project.removes_idle}
        on.change={project.set_removes_idle(checked)}
      />
      "Remove idle time"
    </label>
    <div class="pace">
      <input
        type="range"
        aria-label="Longest pause"
        min="10"
        max="300"
        step="10"
        disabled={not project.removes_idle}
        value={Int(project.pace)}
        on.input={project.set_pace(value)}
      />
      <span>"over {project.pace} ms"</span>
    </div>
    <label class="whole-row">
      <input
        type="checkbox"
        role="switch"
        checked={project.removes_traceless}
        on.change={project.set_removes_traceless(checked)}
      />
      "Remove actions that left no trace"
    </label>
    <label>
      <input
        type="checkbox"
        role="switch"
        checked={project.aims_clicks}
        on.change={project.set_aims_clicks(checked)}
      />
      "Aim clicks at the middle"
    </label>
    <button
      class="small end"
      disabled={project.tidied.events.is_empty()}
      on.click={player.play_tidied()}
    >
      <Icon name={icons.fast_forward}/>"Play tidied"
    </button>
  </div>
}

view Findings() {
  live aimed = clicks_aimed(project.cleaned, project.tidied)
  live removed = removals(project.cleaned)
  live hovers = hovers_removed(project.cleaned)
  live pauses = if project.removes_idle { waits(project.tidied, project.pace) } else { [] }

  <ul class="findings" aria-label="What the tidying did" tabindex="0">
    if @aimed > 0 {
      <li>
        <Icon name={icons.crosshair}/>
        <p>"{@aimed.with_noun("click", "clicks")} aimed at the middle"</p>
      </li>
    }
    for removal in @removed {
      <li>
        <Icon name={icons.eraser}/>
        <p>{removal.text}</p>
        <button class="link" on.click={player.seek(:edited, removal.from)}>
          "at {seconds(removal.from)}"
        </button>
        <button
          class="small ghost"
          aria-label="Keep {removal.text} at {seconds(removal.from)}"
          on.click={editor.pin(removal.presses, true)}
        >
          "Keep"
        </button>
      </li>
    }
    if @hovers > 0 {
      <li>
        <Icon name={icons.eraser}/>
        <p>"{@hovers.with_noun("pointer move", "pointer moves")} with the button up"</p>
      </li>
    }
    for pause in @pauses {
      <li class="guarded">
        <Icon name={icons.shield_check}/>
        <p>"Waits {seconds(pause.span.length())} to avoid a double click on {pause.target}"</p>
      </li>
    }
    if @aimed == 0 and @removed.is_empty() and @hovers == 0 and @pauses.is_empty() {
      <li class="muted">"No actions were removed."</li>
    }
  </ul>
}
