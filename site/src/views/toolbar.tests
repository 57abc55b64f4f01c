import test_tabs { BrowserTab, css, open_tab, wait }
import ../pages {
  keys_in, name_in, open_with, scrub, scrub_to_end, select_range, status_of, text_in,
}
import ../rules/events { Event, Key, Point }
import ../rules/helpers { timed_clicks }
import ../rules/layout { Part }
import ../rules/macro { Macro }
import ../rules/script { Script }

with test_tabs

const recorded_keys = "Ada␣Kign⌫⌫ng⇥qa@ex.devzBea↵"

// Points at a time in the sample, between two lanes, where there's no clip.
fn point_at_time(tab: BrowserTab, seconds: F64) {
  lanes = css(".edit-strip .lanes")
  tab.point_at(lanes, tab.bounding_box(lanes).width * seconds / 14.8, 30.0)
}

test "a clip is cut, and the cut can be undone and redone" {
  tab = open_tab("/")
  expect tab.is_disabled("Cut") and tab.is_disabled("Undo") and status_of(tab).contains("stray")
  tab.click(css(".edit-strip .clip", text: "z"))
  expect status_of(tab) == "“z” at 6.10 s."
  tab.click("Cut")
  expect keys_in(tab, "tidied") == "Ada␣King⇥qa@ex.devBea↵"
  expect tab.is_disabled("Cut") and not status_of(tab).contains("stray")
  tab.click("Undo")
  expect keys_in(tab, "edit") == recorded_keys
  tab.click("Redo")
  expect keys_in(tab, "edit") == recorded_keys.replace("z", "")
  tab.click("Discard all edits")
  expect keys_in(tab, "edit") == recorded_keys and tab.is_disabled("Discard all edits")
}

test "a drag selects a range in either direction, and its edges can be moved" {
  tab = open_tab("/")
  point_at_time(tab, 5.8)
  tab.pointer_down()
  point_at_time(tab, 3.8)
  tab.pointer_up()
  point_at_time(tab, 1.0)
  expect text_in(tab, ".edit-strip .tone-key.selected") == "⇥|q|a|@|e|x|.|d|e|v"
  tab.hover(css(".edge.first"))
  tab.pointer_down()
  point_at_time(tab, 4.98)
  tab.pointer_up()
  tab.click("Cut")
  expect keys_in(tab, "edit") == "Ada␣Kign⌫⌫ng⇥qa@exzBea↵"
}

test "a finger selects a range too" {
  tab = open_tab("/")
  lanes = css(".edit-strip .lanes")
  second = tab.bounding_box(lanes).width / 14.8
  tab.finger_down(lanes, 5.8 * second, 30.0)
  tab.finger_move(lanes, 3.8 * second, 30.0)
  tab.finger_up()
  expect text_in(tab, ".edit-strip .tone-key.selected") == "⇥|q|a|@|e|x|.|d|e|v"
}

test "a click on an empty part of a lane clears the selection" {
  tab = open_tab("/")
  select_range(tab, 1000, 2000)
  point_at_time(tab, 2.8)
  tab.pointer_down()
  tab.pointer_up()
  expect tab.count(css(".range")) == 0 and name_in(tab) == "Ada Kign"
}

test "a right click on a clip or on a range's edge leaves nothing for the next click to grab" {
  tab = open_tab("/")
  select_range(tab, 1000, 2000)
  tab.right_click(each(css(".edit-strip .clip", text: "z"), css(".edge.first"), css(".edge.last")))
  expect status_of(tab).starts_with("1.00 s to 2.00 s")
  point_at_time(tab, 2.8)
  tab.pointer_down()
  tab.pointer_up()
  expect status_of(tab).starts_with("Click a clip") and name_in(tab) == "Ada Kign"
}

test "the page says what a cut through a hold will do, and does it" {
  tab = open_tab("/")
  select_range(tab, 1250, 1420)
  expect status_of(tab)
    == "1.25 s to 1.42 s, with 1 press. If you cut it: Shift is released at the cut; "
      + "“A” is released at the cut; “d” goes, with its release."
  tab.click("Cut")
  expect tab.is_visible("Nothing held")
  scrub(tab, 2000)
  expect name_in(tab) == "Aa Ki"
}

// She types "ab cd", double clicks "cd" with presses at 4.0 s and 4.2 s, and types "x" over it.
fn replacing_a_word() -> Macro {
  var script = Script()
  script.click(Part.name.middle())
  script.write("ab cd")
  (word, x) = (Point { x: 145, y: 36 }, Key.character('x'))
  typing = [Event { at: 5000, action: :key_down(x) }, Event { at: 5080, action: :key_up(x) }]
  Macro.of(script.macro().events + timed_clicks([(4000, word), (4200, word)]) + typing, 5500)
}

test "the page says when a selection parts a double click" {
  tab = open_with(replacing_a_word())
  note = "The selection parts the double click on Name."
  select_range(tab, 3950, 4150)
  expect status_of(tab) == "3.95 s to 4.15 s, with 1 press. {note}"
  select_range(tab, 4150, 5200)
  expect status_of(tab) == "4.15 s to 5.20 s, with 2 presses. {note}"
  select_range(tab, 3950, 4400)
  expect status_of(tab) == "3.95 s to 4.40 s, with 2 presses."
  select_range(tab, 4040, 4240)
  expect status_of(tab).starts_with("4.04 s to 4.24 s, with 1 press. {note} If you cut it: ")
  tab.click(css(`.edit-strip .clip[data-tip="Double click on Name"]`))
  expect status_of(tab) == "Double click on Name at 4.20 s. {note}"

  // It's only a warning.
  tab.click("Cut")
  scrub(tab, 5500)
  expect name_in(tab) == "ab cxd"
}

test "the page says that a range between a double click's presses parts it, if it has a press" {
  var script = Script()
  script.click(Part.name.middle())
  script.write("ab cd")
  script.wait(1100)
  word = Point { x: 115, y: 36 }
  script.click(word)
  script.tap(:modifier(:shift))
  script.wait(40)
  script.click(word)
  script.write("x")

  // The presses are at 2.00 s and 2.34 s, and Shift is down from 2.15 s to 2.25 s.
  tab = open_with(script.macro())
  select_range(tab, 2120, 2300)
  expect status_of(tab)
    == "2.12 s to 2.30 s, with 1 press. The selection parts the double click on Name."
  select_range(tab, 1950, 2470)
  expect status_of(tab) == "1.95 s to 2.47 s, with 3 presses."
  select_range(tab, 2270, 2320)
  expect status_of(tab) == "2.27 s to 2.32 s, with 0 presses."
}

test "a modifier whose press is cut still applies" {
  tab = open_tab("/")
  select_range(tab, 1000, 1150)
  expect status_of(tab).ends_with("If you cut it: Shift is pressed at the cut.")
  tab.click("Cut")
  scrub(tab, 1500)
  expect name_in(tab) == "Ada"
}

test "a modifier that's held on both sides of a cut becomes one hold" {
  tab = open_tab("/")
  select_range(tab, 1320, 1900)
  expect status_of(tab).ends_with("If you cut it: Shift stays down across the cut.")
  tab.click("Cut")
  expect text_in(tab, ".edit-strip .tone-modifier") == "Shift|Shift|Ctrl|Shift"
}

test "a pinned modifier isn't joined to the hold before the cut" {
  tab = open_tab("/")
  select_range(tab, 1800, 1900)
  tab.click("Pin")
  select_range(tab, 1320, 1900)
  expect status_of(tab).ends_with("Shift is released at the cut; Shift is pressed at the cut.")
  tab.click("Cut")
  expect text_in(tab, ".edit-strip .tone-modifier") == "Shift|Shift|Shift|Ctrl|Shift"
  expect text_in(tab, ".edit-strip .pinned") == "Shift"
}

test "looping a click and the Add button adds accounts with more seats" {
  tab = open_tab("/")
  select_range(tab, 9400, 11_200)
  tab.type("Times to play the loop", "4")
  tab.click("Loop")
  expect tab.texts(css(".accounts small"))
    == [3, 4, 5, 6].map(n => "qa@ex.devz · {n} seats · 50 GB")
  expect text_in(tab, ".clock") == "16.60 s of 20.20 s"
}

test "a loop needs a press to repeat, and a count that makes sense" {
  tab = open_tab("/")
  select_range(tab, 6300, 6600)
  expect tab.is_disabled("Loop")
  select_range(tab, 0, 14_800)
  for count in ["", "1", "51", "x"] {
    tab.type("Times to play the loop", count)
    expect tab.is_disabled("Loop")
  }

  tab.type("Times to play the loop", "25")
  tab.click("Loop")
  expect tab.has_text(css(".toast"), "That’s too long.") and tab.is_disabled("Undo")
}

test "a range can be all that's kept" {
  tab = open_tab("/")
  select_range(tab, 500, 1680)
  tab.click("Keep only this")
  expect keys_in(tab, "edit") == "Ada" and text_in(tab, ".clock") == "0.00 s of 1.18 s"
}

test "a key is looped or kept alone, though the next one went down before it came up" {
  events = [
    Event { at: 100, action: :key_down(:character('a')) },
    Event { at: 170, action: :key_down(:character('b')) },
    Event { at: 200, action: :key_up(:character('a')) },
    Event { at: 270, action: :key_up(:character('b')) },
  ]
  for (button, keys) in [("Loop", "aaab"), ("Keep only this", "a")] {
    tab = open_with(Macro.of(events, 400))
    tab.click(css(".edit-strip .clip", text: "a"))
    tab.click(button)
    expect keys_in(tab, "edit") == keys
  }
}

test "a key is looped or kept alone, though another went down in the same millisecond" {
  (a, b) = (Key.character('a'), Key.character('b'))
  typing = [
    Event { at: 500, action: :key_down(a) },
    Event { at: 500, action: :key_down(b) },
    Event { at: 580, action: :key_up(a) },
    Event { at: 580, action: :key_up(b) },
  ]
  tab = open_with(Macro.of(timed_clicks([(100, Part.name.middle())]) + typing, 1000))
  for (key, name) in [("a", "aaab"), ("b", "abbb")] {
    tab.click(css(".edit-strip .clip", text: key))
    tab.click("Loop")
    scrub_to_end(tab)
    expect name_in(tab) == name
    tab.click("Undo")
  }

  tab.click(css(".edit-strip .clip", text: "a"))
  tab.click("Keep only this")
  expect text_in(tab, ".edit-strip .clip") == "a"
}

test "a key is looped or kept without a Shift that went down after it" {
  (a, b, shift) = (Key.character('a'), Key.character('b'), Key.modifier(:shift))
  typing = [
    Event { at: 1000, action: :key_down(a) },
    Event { at: 1040, action: :key_down(shift) },
    Event { at: 1080, action: :key_up(a) },
    Event { at: 1200, action: :key_down(b) },
    Event { at: 1280, action: :key_up(b) },
    Event { at: 1400, action: :key_up(shift) },
  ]
  tab = open_with(Macro.of(timed_clicks([(100, Part.name.middle())]) + typing, 1500))
  tab.click(css(".edit-strip .clip", text: "a"))
  tab.click("Loop")
  scrub_to_end(tab)
  expect name_in(tab) == "aaaB" and text_in(tab, ".edit-strip .tone-modifier") == "Shift"
  tab.click("Undo")
  tab.click(css(".edit-strip .clip", text: "a"))
  tab.click("Keep only this")
  expect text_in(tab, ".edit-strip .clip") == "a"
}

test "cutting everything leaves a page that still works" {
  tab = open_tab("/")
  select_range(tab, 0, 14_800)
  tab.click("Cut")
  expect status_of(tab) == "There’s nothing here. Record a chore, or undo."
  expect text_in(tab, ".figure") == "0.00 s → 0.00 s|0 → 0" and tab.is_disabled("Play tidied")
  tab.click("Play")
  wait(1s)
  expect tab.is_visible("Play")
}

test "a removal can be kept, and let go again" {
  tab = open_tab("/")
  tab.click("Keep “gn”, Backspace ×2 at 2.30 s")
  expect keys_in(tab, "tidied") == recorded_keys and tab.count(css(".edit-strip .pinned")) == 4
  select_range(tab, 2280, 3380)
  tab.click("Unpin")
  expect keys_in(tab, "tidied") == "Ada␣King⇥qa@ex.devzBea↵"
}

test "a range plays over and over, until it's cut" {
  tab = open_tab("/")
  tab.set_frame_rate(10)
  select_range(tab, 2600, 3000)
  tab.click("Play range")
  wait(5s)
  expect tab.is_visible("Pause") and name_in(tab) == "Ada Kign"
  tab.click("Cut")
  wait(1s)
  expect tab.is_visible("Play") and text_in(tab, ".clock") == "2.60 s of 14.40 s"
}
