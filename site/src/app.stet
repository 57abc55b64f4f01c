import browser
import widgets/toasts
import widgets/tooltips
import ./state/commands
import ./state/editor
import ./state/key_lock
import ./state/project
import ./state/recording
import ./views/comparison { Comparison }
import ./views/header { Header, StoppedNotice, UnsavedWarning }
import ./views/help { Help }
import ./views/output { Output }
import ./views/stage { Stage }
import ./views/summary { RecordingTips, Summary }
import ./views/timeline { LiveTimeline, Timeline }
import ./views/values { ValuesDialog }

view Page() {
  <div
    class="app dark"
    on.keydown={commands.key_down(event)}
    on.keyup={recording.key_up(event)}
    on.mount={recording.watch_for_lost_releases(element)}
  >
    <Header/>
    if key_lock.is_locked { <StoppedNotice/> }
    if project.is_unsaved { <UnsavedWarning/> }
    <main>
      <Stage/>
      if recording.is_on {
        <RecordingTips/>
        <LiveTimeline/>
      } else {
        <Summary/>
        <Timeline/>
        <div class="results"><Output/><Comparison/></div>
      }
    </main>
    if commands.shows_help { <Help/> }
    if editor.asks_for_values and editor.selection is some(selection) {
      <ValuesDialog passage={selection.passage(project.edited)}/>
    }
    <tooltips.Tooltips/>
    <toasts.ToastList/>
  </div>
}
