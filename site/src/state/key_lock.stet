// She may still be typing when a recording stops by itself, so the keys are locked until she
// chooses to go on.
import browser

pub var is_locked = false

// The latest press was outside the form and the notice, and came after the keys were locked.
var is_clicking_outside = false

pub fn lock() { (@is_locked, @is_clicking_outside) = (true, false) }

// These hear each event before anything in the page does, wherever the focus is.
task listen {
  window.on_keydown(event => swallow(event), capture: true)

  // A disabled button reports no click, and a finger that scrolls reports no release.
  window.on_pointerdown(
    event => @is_clicking_outside = event.button == 0 and not is_in(event, "#form, .stopped"),
    capture: true,
  )
  window.on_pointerup(_ => if @is_clicking_outside { @is_locked = false }, capture: true)
  window.on_click(event => hear_click(event), capture: true)
}

// The notice stays until its own click, or a tap would land on what it was covering. And a screen
// reader may click with no pointer.
fn hear_click(event: MouseEvent) {
  if is_in(event, ".stopped") or (event.detail == 0 and not is_in(event, "#form")) {
    @is_locked = false
  }
}

fn is_in(event: Event, selector: Str) -> Bool {
  event.target?.as<Element>()?.closest(selector) is not none
}

fn swallow(event: KeyboardEvent) {
  if not @is_locked { return }
  event.stop_immediate_propagation()
  if event.key == "Escape" { @is_locked = false }
  if acts_in_page(event.key, event.ctrl_key or event.meta_key, event.alt_key) {
    event.prevent_default()
  }
}

// Whether the browser would type, press, select, scroll or move the focus for this key. The others
// are its own, like F5, Ctrl+R and Alt+Left.
fn acts_in_page(key: Str, has_control: Bool, has_alt: Bool) -> Bool {
  is_plain = not (has_control or has_alt)
  match key {
    "Escape" | "Enter" | " " | "ArrowUp" | "ArrowDown" | "End" => true
    "Home" | "a" => not has_alt
    "Tab" | "Backspace" | "Delete" | "ArrowLeft" | "ArrowRight" | "PageUp" | "PageDown" => is_plain
    else => is_plain and key.char_count() == 1
  }
}

expect ["F5", "F12", "BrowserBack"].all(key => not acts_in_page(key, false, false))
expect ["r", "R", "l", "+", "Tab", "PageDown"].all(key => not acts_in_page(key, true, false))
expect ["ArrowLeft", "Home", "d"].all(key => not acts_in_page(key, false, true))
