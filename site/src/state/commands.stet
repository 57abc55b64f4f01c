// The keyboard's shortcuts, for when nothing is being recorded.
import widgets/shortcuts { Command, Listener }
import ./editor
import ./player
import ./recording
import ./zoom

pub type Id =
  | play
  | step_back
  | step_forward
  | previous_clip
  | next_clip
  | mark_start
  | mark_end
  | cut
  | deselect
  | undo
  | redo
  | zoom_in
  | zoom_out
  | record
  | help

pub const commands: List<Command<Id>> = [
  Command { id: :play, label: "Play or pause", keys: "space" },
  Command { id: :step_back, label: "Go back one event", keys: "left" },
  Command { id: :step_forward, label: "Go forward one event", keys: "right" },
  Command { id: :previous_clip, label: "Select the previous clip", keys: "j" },
  Command { id: :next_clip, label: "Select the next clip", keys: "k" },
  Command { id: :mark_start, label: "Start the range at the playhead", keys: "i" },
  Command { id: :mark_end, label: "End the range at the playhead", keys: "o" },
  Command { id: :cut, label: "Cut the selection", keys: "backspace" },
  Command { id: :deselect, label: "Clear the selection", keys: "escape" },
  Command { id: :undo, label: "Undo", keys: "mod+z" },
  Command { id: :redo, label: "Redo", keys: "mod+shift+z" },
  Command { id: :zoom_in, label: "Zoom in", keys: "=" },
  Command { id: :zoom_out, label: "Zoom out", keys: "-" },
  Command { id: :record, label: "Record", keys: "r" },
  Command { id: :help, label: "Show these shortcuts", keys: "?" },
]

// Delete cuts too, but isn't listed twice.
const aliases: List<Command<Id>> = [Command { id: :cut, label: "Cut", keys: "delete" }]

pub var shows_help = false
var listener = Listener()

pub fn show_help(is_shown: Bool) { @shows_help = is_shown }

pub fn key_down(event: KeyEvent) {
  if recording.is_on { return recording.key_down(event) }
  if belongs_to_focus(event.key) { return }
  if @listener.press(event, commands + aliases) is some(id) { run(id, event.time_stamp) }
}

// Space presses a button that has the focus, and the arrows move a slider or choose a tab.
fn belongs_to_focus(key: Str) -> Bool {
  match key {
    " " => has_focus(`button:focus, input[type="checkbox"]:focus`)
    "ArrowLeft" | "ArrowRight" => has_focus(`input:focus, .results :focus`)
    else => false
  }
}

fn has_focus(selector: Str) -> Bool { not Window.find(selector, "").is_empty() }

fn run(id: Id, stamp: F64) {
  match id {
    :play => player.toggle_play()
    :step_back => player.step_back()
    :step_forward => player.step_forward()
    :previous_clip => editor.select_previous_clip()
    :next_clip => editor.select_next_clip()
    :mark_start => editor.mark_start()
    :mark_end => editor.mark_end()
    :cut => editor.cut()
    :deselect => editor.deselect()
    :undo => editor.undo()
    :redo => editor.redo()
    :zoom_in => zoom.zoom_in()
    :zoom_out => zoom.zoom_out()
    :record => recording.start(stamp)
    :help => @shows_help = true
  }
}
