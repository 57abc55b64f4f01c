// Turns what a browser reports into a macro. A browser leaves out some releases, and reports others
// whose presses it never did, so the recorder can't just write down what it hears.
import ./events { Event, Key, Millis, NamedKey, Point, other_case }
import ./limits { longest_time, most_events }
import ./macro { Builder, Macro }
import ./meaning { Modifiers }

// With the button up, only one move in this many milliseconds is worth keeping.
const hover_interval = 50

// `name` and `code` are the browser's names for what the key means and for where it is.
pub data KeyReport { at: Millis, name: Text, code: Text, modifiers: Modifiers = Modifiers {} }

pub data PointerReport { at: Millis, point: Point, modifiers: Modifiers = Modifiers {} }

pub type Recorder {
  builder: Builder = Builder(),
  // The keys that may be down, by code, since a key's name changes if Shift is released before it.
  keys: Map<Text, Key> = Map(),
  last_pointer: PointerReport? = none,
}

pub fn Recorder.new() -> Recorder { Recorder {} }

pub fn Recorder.events(self) -> [Event] { @builder.events }

pub fn Recorder.is_button_down(self) -> Bool { @builder.held.has(:button) }

// This leaves room for one more report, and for the releases that are owed.
pub fn Recorder.is_full(self, at: Millis) -> Bool {
  @builder.events.size + @builder.held.size > most_events - 20 or at > longest_time - 1000
}

// Returns false for a key that the form has no use for, which is left to the browser.
pub fn Recorder.key_down(edit self, report: KeyReport, is_repeat: Bool = false) -> Bool {
  @catch_up(report.at, report.modifiers)
  key = key_of(report) else return false
  if is_repeat {
    // A key that was taken to be released with Meta shows by this that it's still down.
    if @keys.get(report.code) is some(held) {
      @builder.add(if @builder.held.has(:key(held)) { :key_repeat(held) } else { :key_down(held) })
    }

    return true
  }

  // If it seems to be down already, its release went unreported.
  if @keys.get(report.code) is some(held) { @builder.add(:key_up(held)) }
  @builder.add(:key_up(key))
  @builder.add(:key_down(key))

  // Two keys can have one name, like the two Enters. The hold now belongs to the later one.
  @keys.retain((_, other) => other != key)
  @keys[report.code] = key
  true
}

pub fn Recorder.key_up(edit self, report: KeyReport) {
  @catch_up(report.at, report.modifiers)
  if @keys.swap_remove(report.code) is some(key) { @builder.add(:key_up(key)) }
}

pub fn Recorder.button_down(edit self, report: PointerReport) {
  @catch_up(report.at, report.modifiers)
  @builder.release(:button)
  @builder.add(:button_down(report.point))
  @last_pointer = report
}

pub fn Recorder.pointer_move(edit self, report: PointerReport) {
  @catch_up(report.at, report.modifiers)
  if @last_pointer is some(last) {
    is_too_soon = report.at - last.at < hover_interval and not @is_button_down()
    if is_too_soon or report.point == last.point { return }
  }

  @builder.add(:pointer_move(report.point))
  @last_pointer = report
}

pub fn Recorder.button_up(edit self, report: PointerReport) {
  @pointer_move(report)
  @builder.add(:button_up(report.point))
}

// For when the button turns out to be up, with no release of its own.
pub fn Recorder.interrupt_press(edit self, at: Millis) {
  @builder.wait_until(at)
  @builder.release(:button)
}

// For when the page loses the focus, and so won't hear of the releases.
pub fn Recorder.release_all(edit self, at: Millis) {
  @builder.wait_until(at)
  @builder.release_all()
  @keys.clear()
}

// The macro as it would be if the recording stopped at this time.
pub fn Recorder.macro(self, at: Millis) -> Macro {
  var builder = copy @builder
  builder.wait_until(at)
  builder.finish()
}

// The clips so far, to draw. A press that's still down isn't yet shown as sliding off.
pub fn Recorder.draft(self, at: Millis) -> Macro {
  var builder = copy @builder
  builder.wait_until(at)
  if @last_pointer is some(last) { builder.add(:button_up(last.point)) }
  builder.finish()
}

// Modifiers are taken from the flags on every report, and not from their own keys. That covers the
// two Shift keys, and one that was pressed or released in another window.
fn Recorder.catch_up(edit self, at: Millis, modifiers: Modifiers) {
  @builder.wait_until(at)

  // A Mac reports no releases of other keys while Meta is down.
  if @builder.held.has(:key(:modifier(:meta))) and not modifiers.meta {
    for _, key in @keys { @builder.add(:key_up(key)) }
  }

  @builder.hold_just(modifiers)
}

fn key_of(report: KeyReport) -> Key? {
  if NamedKey.all.first_where(named => named.web_name == report.name) is some(named) {
    return :named(named)
  }

  if report.name.char_count() != 1 { return none }
  for character in report.name.chars {
    return :character(if report.modifiers.shift { other_case(character) } else { character })
  }

  none
}
