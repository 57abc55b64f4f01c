// The timeline's buttons, and a line that says what's selected.
import icons { Icon }
import ../rules/limits { Turns }
import ../state/editor
import ../state/player
import ../state/project
import ../state/zoom

pub view Toolbar() {
  live has_nothing = editor.selection is none

  <div class="toolbar">
    <div class="tools">
      <Tool
        label="Start the range at the playhead"
        icon={icons.arrow_left_to_line}
        on.click={editor.mark_start()}
      />
      <Tool
        label="End the range at the playhead"
        icon={icons.arrow_right_to_line}
        on.click={editor.mark_end()}
      />
      <button disabled={@has_nothing} on.click={editor.cut()}>
        <Icon name={icons.scissors}/>"Cut"
      </button>
      <button disabled={@has_nothing} on.click={editor.keep_only()}>
        <Icon name={icons.crop}/>"Keep only this"
      </button>
      <LoopTool/>
      <button disabled={editor.selected_clips.is_empty()} on.click={editor.ask_for_values(true)}>
        <Icon name={icons.list_ordered}/>"Loop with values"
      </button>
      <button
        disabled={editor.selected_clips.is_empty()}
        data-tip="The cleanup keeps a pinned clip, and the form as it is when that’s pressed."
        on.click={editor.toggle_pin()}
      >
        <Icon name={icons.pin}/>
        if editor.is_pinned { "Unpin" } else { "Pin" }
      </button>
      <button
        class="ghost"
        disabled={@has_nothing}
        on.click={player.play_range(editor.selection?.passage(project.edited).span else return)}
      >
        <Icon name={icons.play}/>"Play range"
      </button>
    </div>
    <div class="tools end">
      <Tool
        label="Undo"
        icon={icons.undo_2}
        disabled={not project.can_undo}
        on.click={editor.undo()}
      />
      <Tool
        label="Redo"
        icon={icons.redo_2}
        disabled={not project.can_redo}
        on.click={editor.redo()}
      />
      <Tool
        label="Discard all edits"
        icon={icons.rotate_ccw}
        disabled={not project.has_edits}
        on.click={editor.revert()}
      />
      <Tool
        label="Zoom out"
        icon={icons.zoom_out}
        disabled={not zoom.can_zoom_out}
        on.click={zoom.zoom_out()}
      />
      <Tool
        label="Zoom in"
        icon={icons.zoom_in}
        disabled={not zoom.can_zoom_in}
        on.click={zoom.zoom_in()}
      />
    </div>
  </div>
  <Status/>
}

view Tool(label: Str, icon: icons.Drawing, ...button) {
  <button class="icon ghost" aria-label={label} data-tip={label} ...><Icon name={icon}/></button>
}

view LoopTool() {
  var turns: Turns? = 3

  <form class="loop" on.submit={editor.loop_selection(@turns else return)}>
    <button disabled={editor.selected_clips.is_empty() or @turns is none}>
      <Icon name={icons.repeat}/>"Loop"
    </button>
    <span aria-hidden="true">"×"</span>
    <input
      inputmode="numeric"
      aria-label="Times to play the loop"
      data-tip="From 2 to 50 times in all"
      value={edit @turns}
    />
  </form>
}

view Status() {
  <p class="selection-status" role="status">
    if editor.selection is some(selection) {
      <b>"{selection.title(project.edited)}."</b>
      for index, warning in selection.warnings(project.edited) key index {
        <span>" {warning}"</span>
      }
    } else if project.edited.events.is_empty() {
      "There’s nothing here. Record a chore, or undo."
    } else {
      "Click a clip, or drag across your edit to select a range."
      if project.is_sample and not project.has_edits { <b>" Try cutting the stray “z” at 6 s."</b> }
    }
  </p>
}
