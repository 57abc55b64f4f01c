import test_tabs { BrowserTab, css, open_blank_tab, open_tab, role, wait }
import ../pages {
  download, final_accounts, has_focus, keys_in, name_in, point_in_form, press_all, selection_in,
  status_of, text_in,
}
import ../rules/events { NamedKey }
import ../rules/layout { Part }
import ./commands

with test_tabs

fn start_recording() -> BrowserTab {
  tab = open_tab("/")
  tab.set_frame_rate(10)
  tab.click("Record your own")
  tab
}

fn click_at(tab: BrowserTab, point: Point) {
  point_in_form(tab, point)
  tab.pointer_down()
  wait(50ms)
  tab.pointer_up()
  wait(50ms)
}

test "a chore is recorded, shown as it's done, and tidied" {
  tab = start_recording()
  click_at(tab, Part.name.middle())
  press_all(tab, "shift+j x backspace o tab j", pause: 100ms)
  expect name_in(tab) == "Jo" and keys_in(tab, "live") == "Jx⌫o⇥j"
  point_in_form(tab, Part.storage.point_at(30))
  tab.pointer_down()
  point_in_form(tab, Part.storage.point_at(171))
  tab.pointer_up()
  click_at(tab, Part.add.middle())
  tab.press("escape")
  expect keys_in(tab, "edit") == "Jx⌫o⇥j" and keys_in(tab, "tidied") == "Jo⇥j"
  expect text_in(tab, ".tidied-strip .lane-pointer .caption") == "Name|Storage|Add account"
  expect text_in(tab, ".accounts li > *") == "Jo|j · 1 seat · 80 GB"
}

test "Enter works the seats' buttons and the arrows work the slider, each up to its limit" {
  tab = start_recording()
  press_all(tab, "tab tab tab tab")
  expect has_focus(tab, "more")
  press_all(tab, "shift+enter ".repeat(10))
  expect text_in(tab, ".seats") == "99" and text_in(tab, ".accounts h2") == "Test accounts 0"
  press_all(tab, "shift+tab enter tab tab up shift+down shift+down enter escape")
  expect final_accounts(tab) == ["No name · no email · 98 seats · 0 GB"]
}

test "Up and Down go to a box's ends, Ctrl+Alt types, and Ctrl+Q and F2 do nothing" {
  tab = start_recording()
  press_all(tab, "tab b c up a down d ctrl+alt+e ctrl+q f2 escape")
  expect name_in(tab) == "abcde"
  expect keys_in(tab, "edit") == "⇥bc↑a↓deq" and keys_in(tab, "tidied") == "⇥bc↑a↓de"
}

test "a key that goes on repeating after Meta is let go is pressed again" {
  tab = start_recording()
  tab.press("tab")
  tab.key_down("a")
  tab.press("meta")
  for _ in 0..2 { tab.key_repeat("a") }
  tab.key_up("a")
  tab.press("escape")
  expect name_in(tab) == "aaa"
  expect download(tab).map(entry => {
    "{if entry.repeat == true { "repeat" } else { entry.kind.name }} {entry.key else ""}"
  }) == ["keydown Tab", "keyup Tab", "keydown a", "keyup a", "keydown a", "repeat a", "keyup a"]
}

test "two quick clicks select a word, and two slow ones don't" {
  tab = start_recording()
  press_all(tab, "tab a b", pause: 100ms)
  click_at(tab, Part.name.point_at(20))
  wait(600ms)
  click_at(tab, Part.name.point_at(20))
  expect selection_in(tab) == ""
  click_at(tab, Part.name.point_at(20))
  expect selection_in(tab) == "ab"
}

test "keys that are down when the recording stops are released" {
  tab = start_recording()
  tab.press("tab")
  tab.key_down("shift")
  tab.key_down("a")
  tab.key_repeat("a")
  expect text_in(tab, ".held kbd") == "Shift|a" and name_in(tab) == "AA"
  tab.click("Stop recording")
  expect tab.is_visible("Nothing held") and name_in(tab) == "AA"
}

test "a clip grows while its key is held" {
  tab = start_recording()
  tab.key_down("shift")
  wait(5s)
  share = tab.bounding_box(css(".clip")).width / tab.bounding_box(css(".live-strip")).width
  expect 0.48 < share < 0.52
}

test "keys are released when the window loses the focus" {
  tab = start_recording()
  tab.key_down("shift")
  expect text_in(tab, ".held kbd") == "Shift"
  tab.hide()
  tab.show()
  expect tab.is_visible("Nothing held")
}

test "a second finger is ignored, and a touch that's interrupted is released" {
  tab = open_blank_tab()
  tab.add_touch_screen()
  tab.visit("/")
  tab.click("Record your own")
  tab.finger_down(css("#form"), 130.0, 180.0)
  tab.finger_down(css("#form"), 330.0, 230.0, finger: 2)
  tab.finger_up(finger: 2)
  expect text_in(tab, ".held kbd") == "Button"
  tab.cancel_touch()
  expect tab.is_visible("Nothing held") and text_in(tab, ".live-strip .caption") == "Storage"
}

// What the two final forms have in one row of the comparison.
fn final_values(tab: BrowserTab, part: Str) -> Text {
  row = tab.texts(css(".comparison tbody td")).chunks(3).first_where(cells => cells[0] == part)
  row.map(cells => cells[1..].join("|")) else "no row"
}

test "a button that's down when the recording stops, or the window loses the focus, doesn't act" {
  set_time_limit(120s)
  tab = start_recording()
  press_all(tab, "tab a", pause: 100ms)
  part = each(Part.add, Part.admin, Part.more, Part.storage)
  point_in_form(tab, part.middle())
  tab.pointer_down()
  expect text_in(tab, ".live-strip .tone-click") == part.label
  if each(false, true) {
    tab.hide()
    tab.show()
    expect tab.is_visible("Nothing held") and text_in(tab, ".accounts h2") == "Test accounts 0"
  }

  tab.press("escape")
  tab.pointer_up()
  expect final_values(tab, "Account 1") == "no row" and final_values(tab, "Admin") == "no|no"
  expect final_values(tab, "Seats") == "1|1"
  expect final_values(tab, "Storage")
    == if part == :storage { "50 GB|50 GB" } else { "10 GB|10 GB" }
  expect final_values(tab, "Focus") == "{part.label}|{part.label}"
  expect text_in(tab, ".output header p") == "3 presses and 3 releases"
}

test "a touch that's canceled on a button doesn't act" {
  tab = open_blank_tab()
  tab.add_touch_screen()
  tab.visit("/")
  tab.click("Record your own")
  scale = tab.bounding_box(css("#form")).width / 420.0
  tab.finger_down(css("#form"), 335.0 * scale, 232.0 * scale)
  tab.cancel_touch()
  expect has_focus(tab, "add") and text_in(tab, ".accounts h2") == "Test accounts 0"
  tab.press("escape")
  expect final_values(tab, "Account 1") == "no row"
  expect text_in(tab, ".output header p") == "1 press and 1 release"
}

test "an empty recording replaces nothing, and a real one can be undone" {
  tab = start_recording()
  point_in_form(tab, Part.name.middle())
  tab.press("escape")
  expect tab.has_text(css(".toast"), "Nothing was pressed") and tab.is_disabled("Undo")
  tab.click("Record your own")
  press_all(tab, "tab k escape", pause: 100ms)
  tab.click("Open the sample")
  expect name_in(tab) == "Bea King"
  tab.click("Undo")
  expect keys_in(tab, "edit") == "⇥k"
}

test "the browser asks before a reload throws away a recording that's under way" {
  tab = start_recording()
  press_all(tab, "tab k", pause: 100ms)
  tab.reload()
  expect tab.browser_messages() == ["Leave site?"]
}

test "the browser only asks before a reload while there's a press that isn't saved" {
  tab = start_recording()
  point_in_form(tab, Part.name.middle())
  is_clicked = each(false, true)
  if is_clicked { click_at(tab, Part.name.middle()) }
  is_stopped = each(false, true)
  if is_stopped { tab.press("escape") }
  tab.reload()
  expect tab.browser_messages().size == if is_clicked and not is_stopped { 1 } else { 0 }
}

test "the form can't be changed unless it's recording" {
  tab = open_tab("/")
  before = tab.name_of(css("#form"))
  click_at(tab, Part.admin.middle())
  tab.press("x")
  expect tab.name_of(css("#form")) == before and tab.is_disabled("Undo")
}

// She records Tab and "k", and leaves it running.
fn stopped_by_itself() -> BrowserTab {
  tab = start_recording()
  tab.set_frame_rate(1)
  press_all(tab, "tab k", pause: 100ms)
  wait(10m)
  tab
}

test "a recording that's left running stops by itself" {
  tab = stopped_by_itself()
  expect tab.is_visible("Record your own") and keys_in(tab, "tidied") == "⇥k"
}

fn says_how_to_go_on(tab: BrowserTab) -> Bool {
  tab.texts(role(:alert))
    .any(text => text.contains("recording has stopped") and text.contains("Esc"))
}

test "the rest of her typing does nothing to a recording that stopped by itself" {
  set_time_limit(120s)
  tab = stopped_by_itself()
  press_all(tab, "b o backspace", pause: 100ms)
  expect keys_in(tab, "edit") == "⇥k"
  press_all(tab, "c a r t e r tab enter space", pause: 100ms)
  click_at(tab, Part.name.middle())
  press_all(tab, "r", pause: 100ms)
  wait(10s)
  expect keys_in(tab, "edit") == "⇥k" and status_of(tab).starts_with("Click a clip")
  expect tab.is_visible("Play") and tab.is_visible("Record your own") and says_how_to_go_on(tab)
  tab.press("escape")
  expect not says_how_to_go_on(tab)
  tab.press("r")
  expect tab.is_visible("Stop recording")
  tab.reload()
  expect keys_in(tab, "edit") == "⇥k"
}

// What the page shows and has saved, and where it's scrolled to.
fn state_of(tab: BrowserTab) -> (Text, Text?, F64) {
  (tab.screen(), tab.stored(:local, "macro"), tab.bounding_box(css("h1")).y)
}

fn expect_dead_keys(tab: BrowserTab, target: Str) {
  keys = commands.commands.map(command => command.keys.replace("mod", "ctrl"))
    + NamedKey.all.map(key => "{key.name}")
    + ["shift+tab", "pagedown", "ctrl+end", "ctrl+enter"].map(key => "{key}")
  tab.focus(target)
  wait(10s)
  before = state_of(tab)
  for key in keys.filter(key => key != "escape") {
    tab.press(key)
    expect (key, state_of(tab)) == (key, before) and tab.is_focused(target)
  }

  expect says_how_to_go_on(tab)
}

test "after a recording stops by itself, no key does anything in the page, wherever the focus is" {
  set_time_limit(120s)
  tab = stopped_by_itself()
  for target in [css("#timeline"), css("#form"), "Record your own", "Playhead", "Table"] {
    expect_dead_keys(tab, target)
  }
}

test "a click or a tap outside the form goes on, and does what it usually does" {
  set_time_limit(120s)
  tab = stopped_by_itself()
  if each(false, true) { tab.tap("Zoom in") } else { tab.click("Zoom in") }
  expect not says_how_to_go_on(tab) and tab.is_enabled("Zoom out")
  tab.press("j")
  expect status_of(tab).starts_with("“k” at ")
}

test "a click on a disabled button unlocks the keys, but not a scroll or a drag out of the form" {
  set_time_limit(120s)
  tab = stopped_by_itself()
  point_in_form(tab, Part.name.middle())
  tab.pointer_down()
  tab.hover(css(".summary dl"))
  tab.pointer_up()
  tab.finger_down(css(".summary dl"), 20.0, 20.0)
  tab.cancel_touch()
  expect says_how_to_go_on(tab)
  (cut, toolbar) = (tab.bounding_box("Cut"), tab.bounding_box(css(".toolbar")))
  tab.point_at(css(".toolbar"), cut.x - toolbar.x + 9.0, cut.y - toolbar.y + 9.0)
  tab.pointer_down()
  tab.pointer_up()
  expect not says_how_to_go_on(tab)
}

test "a tap on the notice goes on, and doesn't press what the notice was covering" {
  set_time_limit(120s)
  tab = stopped_by_itself()
  tab.resize(390, 500)
  notice = css(".stopped")
  tab.scroll_by(css("#form"), 0.0, tab.bounding_box("Undo").y - tab.bounding_box(notice).y - 10.0)
  wait(2s)
  (undo, box) = (tab.bounding_box("Undo"), tab.bounding_box(notice))
  expect undo.overlaps(box)
  tab.finger_down(notice, undo.x - box.x + 15.0, undo.y - box.y + 15.0)
  tab.finger_up()
  wait(2s)
  expect not says_how_to_go_on(tab) and keys_in(tab, "edit") == "⇥k"
}

test "one Esc goes on, though the form's tooltip is showing" {
  set_time_limit(120s)
  tab = stopped_by_itself()
  point_in_form(tab, Part.name.middle())
  wait(2s)
  expect tab.is_visible(role(:tooltip))
  tab.press("escape")
  expect not says_how_to_go_on(tab)
}

test "the keys are locked even if nothing was pressed, but not if she stops it herself" {
  set_time_limit(120s)
  tab = start_recording()
  tab.set_frame_rate(1)
  is_left_running = each(false, true)
  if is_left_running { wait(10m) } else { press_all(tab, "tab k escape", pause: 100ms) }
  tab.press("r")
  expect says_how_to_go_on(tab) == is_left_running
  expect tab.is_visible("Stop recording") != is_left_running
}
