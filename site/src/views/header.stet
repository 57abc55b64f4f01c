import icons { Icon }
import ../rules/document { Document }
import ../rules/sample { sample }
import ../state/commands
import ../state/editor
import ../state/project
import ../state/recording

pub view Header() {
  <header class="masthead">
    <hgroup>
      <h1><Icon name={icons.scissors}/>"Macro Trimmer"</h1>
      <p>"Record a chore, cut the fumbles, and get a brisk replay with no key left held."</p>
    </hgroup>
    if recording.is_on {
      <button class="record" on.click={recording.stop(event.time_stamp)}>
        <span class="lamp square"></span>"Stop recording"
      </button>
    } else {
      <button
        class="icon ghost wide-only"
        aria-label="Keyboard shortcuts"
        data-tip="Keyboard shortcuts"
        on.click={commands.show_help(true)}
      >
        <Icon name={icons.keyboard}/>
      </button>
      if not project.is_sample {
        <button class="ghost" on.click={editor.open(Document.of(sample()))}>
          "Open the sample"
        </button>
      } else if project.set_aside is some(document) {
        <button class="ghost" on.click={editor.open(document)}>"Open your recording"</button>
      }
      <button class="record" on.click={recording.start(event.time_stamp)}>
        <span class="lamp"></span>"Record your own"
      </button>
    }
  </header>
}

pub view UnsavedWarning() {
  <p class="unsaved alert warning" role="alert">
    <Icon name={icons.triangle_alert}/>
    "Your latest change isn’t saved. The browser’s storage may be full. Download still works."
  </p>
}

pub view StoppedNotice() {
  <p class="stopped alert warning" role="alert">
    <Icon name={icons.triangle_alert}/>
    "The recording has stopped, as it’s as long as one can be. Keys do nothing until you press Esc, or click or tap outside the practice form."
  </p>
}
