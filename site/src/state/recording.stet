// A recording that's under way.
import router
import widgets/toasts
import ../rules/document { Document }
import ../rules/events { Millis, Point }
import ../rules/layout
import ../rules/limits
import ../rules/meaning { Modifiers }
import ../rules/recorder { KeyReport, PointerReport, Recorder }
import ../rules/scene { scene_after }
import ./editor
import ./key_lock
import ./mouse { is_left_down }
import ./player

pub var is_on = false
var recorder = Recorder()

// When it began, on the clock of the browser's events and frames.
var start_stamp = 0.0
pub var elapsed: Millis = 0

// The pointer that's down. A second finger is ignored.
var pointer_id: Int? = none

pub live scene = scene_after(@recorder.events())

live has_press = @recorder.events().any(event => event.action.pressed() is not none)

// A clip grows for as long as it's held. Otherwise the draft needn't follow the clock.
live draft_end = if @scene.held.is_empty() { 0 } else { @elapsed }
pub live draft = @recorder.draft(@draft_end)

pub fn start(stamp: F64) {
  editor.deselect()
  player.pause()
  (@is_on, @recorder, @start_stamp, @elapsed, @pointer_id) = (true, Recorder(), stamp, 0, none)
  Window.focus("form")
}

pub fn stop(stamp: F64) {
  if not @is_on { return }
  @is_on = false
  if @has_press {
    editor.open(Document.of(@recorder.macro(time_of(stamp))))
  } else {
    toasts.show("Nothing was pressed, so the last recording is still here.")
  }

  Window.focus("timeline")
}

fn time_of(stamp: F64) -> Millis {
  (stamp - @start_stamp).round().to_int_clamped(0, limits.longest_time - 1)
}

task keep_time {
  run while @is_on

  loop {
    stamp = await Window.next_frame()
    @elapsed = time_of(stamp)
    stop_if_full(stamp)
  }
}

// A recording isn't saved until it stops.
task ask_before_losing {
  run while @is_on and @has_press

  await router.ask_before_leaving("Leave, and lose the recording?")
}

// A key that's let go in another window is never reported.
task release_on_leaving {
  run while @is_on

  loop {
    await Window.wait_for(["blur"])
    @recorder.release_all(@elapsed)
    @pointer_id = none
  }
}

fn stop_if_full(stamp: F64) {
  if not @recorder.is_full(time_of(stamp)) { return }
  key_lock.lock()
  stop(stamp)
}

pub fn key_down(event: KeyEvent) {
  if event.key == "Escape" { return stop(event.time_stamp) }
  if @recorder.key_down(key_report(event), is_repeat: event.repeat) { event.prevent_default() }
  stop_if_full(event.time_stamp)
}

pub fn key_up(event: KeyEvent) {
  if not @is_on { return }
  event.prevent_default()
  @recorder.key_up(key_report(event))
  stop_if_full(event.time_stamp)
}

// Interrupts the press if its pointer is seen with the left button up, in the form or outside it.
pub fn check_press(event: PointerEvent) {
  if not @is_on or @pointer_id != event.id or is_left_down(event) { return }
  @pointer_id = none
  @recorder.interrupt_press(time_of(event.time_stamp))
}

pub fn pointer_down(event: PointerEvent) {
  check_press(event)
  if not @is_on or event.button != 0 or is_another_pointer(event) { return }
  @pointer_id = event.id
  @recorder.button_down(pointer_report(event))
  stop_if_full(event.time_stamp)
}

pub fn pointer_move(event: PointerEvent) {
  check_press(event)
  if not @is_on or is_another_pointer(event) { return }
  @recorder.pointer_move(pointer_report(event))
  stop_if_full(event.time_stamp)
}

pub fn pointer_up(event: PointerEvent) {
  if event.button != 0 { return check_press(event) }
  if not @is_on or @pointer_id != event.id { return }
  @pointer_id = none
  @recorder.button_up(pointer_report(event))
}

// The browser gives no position when it takes a pointer over.
pub fn pointer_cancel(event: PointerEvent) {
  if not @is_on or @pointer_id != event.id { return }
  @pointer_id = none
  @recorder.release_all(time_of(event.time_stamp))
}

fn is_another_pointer(event: PointerEvent) -> Bool { @pointer_id is some(id) and id != event.id }

fn key_report(event: KeyEvent) -> KeyReport {
  modifiers = Modifiers {
    control: event.ctrl,
    alt: event.alt,
    shift: event.shift,
    meta: event.meta,
  }

  KeyReport { at: time_of(event.time_stamp), name: event.key, code: event.code, modifiers }
}

fn pointer_report(event: PointerEvent) -> PointerReport {
  modifiers = Modifiers {
    control: event.ctrl,
    alt: event.alt,
    shift: event.shift,
    meta: event.meta,
  }

  scale = F64(layout.width) / max(event.width, 1.0)
  point = Point {
    x: (event.x * scale).round().to_int_clamped(0, layout.width),
    y: (event.y * scale).round().to_int_clamped(0, layout.height),
  }

  PointerReport { at: time_of(event.time_stamp), point, modifiers }
}
