// A recording that's under way.
import browser
import router
import widgets/toasts
import ../rules/document { Document }
import ../rules/events { Millis, Point }
import ../rules/layout
import ../rules/limits
import ../rules/meaning { Modifiers }
import ../rules/recorder { KeyReport, PointerReport, Recorder }
import ../rules/scene { scene_after }
import ./editor
import ./key_lock
import ./mouse { is_left_down }
import ./player

pub var is_on = false
var recorder = Recorder()

// When it began, on the clock of the browser's events and frames.
var start_stamp = 0.0
pub var elapsed: Millis = 0

// The pointer that made the latest press. The recorder alone knows whether that press is over.
var last_pointer_id = 0

pub live scene = scene_after(@recorder.events())

live has_press = @recorder.events().any(event => event.action.pressed() is not none)

// A clip grows for as long as it's held. Otherwise the draft needn't follow the clock.
live draft_end = if @scene.held.is_empty() { 0 } else { @elapsed }
pub live draft = @recorder.draft(@draft_end)

pub fn start(stamp: F64) {
  editor.deselect()
  player.pause()
  (@is_on, @recorder, @start_stamp, @elapsed) = (true, Recorder(), stamp, 0)
  Window.focus("form")
}

pub fn stop(stamp: F64) {
  if not @is_on { return }
  @is_on = false
  if @has_press {
    editor.open(Document.of(@recorder.macro(time_of(stamp))))
  } else {
    toasts.show("Nothing was pressed, so the last recording is still here.")
  }

  Window.focus("timeline")
}

fn time_of(stamp: F64) -> Millis {
  (stamp - @start_stamp).round().to_int_clamped(0, limits.longest_time - 1)
}

task keep_time {
  run while @is_on

  loop {
    stamp = await Window.next_frame()
    @elapsed = time_of(stamp)
    stop_if_full(stamp)
  }
}

// A recording isn't saved until it stops.
task ask_before_losing {
  run while @is_on and @has_press

  await router.ask_before_leaving("Leave, and lose the recording?")
}

// A key that's let go in another window is never reported.
task release_on_leaving {
  run while @is_on

  loop {
    await Window.wait_for(["blur"])
    @recorder.release_all(@elapsed)
  }
}

fn stop_if_full(stamp: F64) {
  if not @recorder.is_full(time_of(stamp)) { return }
  key_lock.lock()
  stop(stamp)
}

pub fn key_down(event: KeyEvent) {
  if event.key == "Escape" { return stop(event.time_stamp) }
  if @recorder.key_down(key_report(event), is_repeat: event.repeat) { event.prevent_default() }
  stop_if_full(event.time_stamp)
}

pub fn key_up(event: KeyEvent) {
  if not @is_on { return }
  event.prevent_default()
  @recorder.key_up(key_report(event))
  stop_if_full(event.time_stamp)
}

// The pointer whose press is under way.
fn pressing_pointer() -> Int? {
  if @is_on and @recorder.is_button_down() { @last_pointer_id } else { none }
}

// A second finger is ignored.
fn follows(event: PointerEvent) -> Bool {
  @is_on and (pressing_pointer() else event.id) == event.id
}

// Interrupts a press whose pointer is seen with the left button up, anywhere in the page. These
// listeners run before the form's handlers, so those never see a press that has lost its release.
pub fn watch_for_lost_releases(page: HTMLElement) {
  page.on_pointerdown(event => interrupt_if_up(event), capture: true)
  page.on_pointermove(event => interrupt_if_up(event), capture: true)
  page.on_pointerup(event => if event.button != 0 { interrupt_if_up(event) }, capture: true)
}

fn interrupt_if_up(event: browser.PointerEvent) {
  if pressing_pointer() == event.pointer_id and not is_left_down(event) {
    @recorder.interrupt_press(time_of(event.time_stamp))
  }
}

pub fn pointer_down(event: PointerEvent) {
  if not follows(event) or event.button != 0 { return }
  @last_pointer_id = event.id
  @recorder.button_down(pointer_report(event))
  stop_if_full(event.time_stamp)
}

pub fn pointer_move(event: PointerEvent) {
  if not follows(event) { return }
  @recorder.pointer_move(pointer_report(event))
  stop_if_full(event.time_stamp)
}

// This needs no `stop_if_full`, since `is_full` has already counted the release. A move or a
// modifier that comes with it fits in the room that's left, until the next frame or report checks.
pub fn pointer_up(event: PointerEvent) {
  if pressing_pointer() == event.id and event.button == 0 {
    @recorder.button_up(pointer_report(event))
  }
}

// The browser gives no position when it takes a pointer over.
pub fn pointer_cancel(event: PointerEvent) {
  if pressing_pointer() == event.id { @recorder.release_all(time_of(event.time_stamp)) }
}

fn key_report(event: KeyEvent) -> KeyReport {
  modifiers = modifiers_of(event.ctrl, event.alt, event.shift, event.meta)
  KeyReport { at: time_of(event.time_stamp), name: event.key, code: event.code, modifiers }
}

fn pointer_report(event: PointerEvent) -> PointerReport {
  modifiers = modifiers_of(event.ctrl, event.alt, event.shift, event.meta)
  scale = F64(layout.width) / max(event.width, 1.0)
  point = Point {
    x: (event.x * scale).round().to_int_clamped(0, layout.width),
    y: (event.y * scale).round().to_int_clamped(0, layout.height),
  }

  PointerReport { at: time_of(event.time_stamp), point, modifiers }
}

// A key's event and a pointer's have these same flags, but share no type.
fn modifiers_of(control: Bool, alt: Bool, shift: Bool, meta: Bool) -> Modifiers {
  Modifiers { control, alt, shift, meta }
}
