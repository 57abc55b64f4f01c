import test_tabs { BrowserTab, css, open_blank_tab, open_tab }
import ./pages { keys_in, open_with, select_range, text_in }
import ./rules/layout { Part }
import ./rules/macro { Macro }
import ./rules/pins { set_pinned }
import ./rules/script { Script }

with test_tabs

// This is near the limit, and is hard work for the cleanup: some 1,400 keys, of which all but the
// last few are typed over.
fn longest_scribble() -> Macro {
  var script = Script()
  script.press(:tab)
  for _ in 0..107 {
    script.write("lorem ipsum.")
    script.chord(:control, :character('a'))
  }

  script.macro()
}

test "the longest recording is tidied" {
  set_time_limit(120s)
  tab = open_with(longest_scribble())
  expect keys_in(tab, "tidied") == "⇥lorem␣ipsum.a" and text_in(tab, ".verdict") == "Identical"
}

// A pair can only go from the end of the run, since any other gap would part two of its clicks.
test "the longest run of quick clicks is tidied" {
  set_time_limit(120s)
  var script = Script()
  script.click(Part.admin.middle(), times: 1490)
  tab = open_with(script.macro())
  expect text_in(tab, ".tidied-strip .caption") == "Admin|Admin ×2"
}

fn aimed_clicks_in(script: Script) -> Text {
  tab = open_with(set_pinned(script.macro(), List.filled_by(1500, i => Size(2 * i)), true))
  tab.click("Aim clicks at the middle")
  expect text_in(tab, ".verdict") == "Identical"
  tab.texts(css(".findings p")).filter(line => line.contains("aimed")).join("")
}

test "the most clicks that there can be are aimed, each with a pause" {
  set_time_limit(120s)
  var script = Script()
  for i in 0..1500 { script.click(Part.more.point_at(i % 2 * 31)) }
  expect aimed_clicks_in(script) == "1,500 clicks aimed at the middle"
}

test "the longest run of quick clicks is held back by its last, which misses the button" {
  set_time_limit(120s)
  var script = Script()
  script.click(Part.fewer.point_at(1))
  script.click(Part.more.point_at(1), times: 1498)
  script.click(Part.more.point_at(-1))
  expect aimed_clicks_in(script) == "1 click aimed at the middle"
}

// Each removal has to be checked at the pins, where the form has more and more accounts.
test "the longest recording is tidied around hundreds of pins" {
  set_time_limit(120s)
  var script = Script()
  script.press(:tab)
  for _ in 0..495 {
    script.write("x")
    script.press(:backspace)
    script.press(:enter)
  }

  enters = List.filled_by(495, turn => Size(6 + 6 * turn))
  tab = open_with(set_pinned(script.macro(), enters, true))
  expect keys_in(tab, "tidied") == "⇥" + "↵".repeat(495) and text_in(tab, ".verdict") == "Identical"
}

test "the sample can be looped up to the limit" {
  set_time_limit(120s)
  tab = open_tab("/")
  select_range(tab, 0, 14_800)
  tab.type("Times to play the loop", "24")
  tab.click("Loop")
  expect text_in(tab, ".accounts h2") == "Test accounts 48"
}

// She clicks Name and types "a", and the rest is up to the test.
fn naming() -> Script {
  var script = Script()
  script.click(Part.name.middle())
  script.write("a")
  script
}

fn fifty_turns_of(macro: Macro) -> BrowserTab {
  tab = open_with(macro)
  select_range(tab, 0, macro.length)
  tab.click("Loop with values")
  tab.paste(css("textarea"), "Name" + "\nq\{n}".repeat(50))
  tab
}

test "a loop with values can reach the limit, with over a thousand accounts" {
  set_time_limit(120s)
  var script = naming()
  script.press(:enter, times: 24)
  tab = fifty_turns_of(script.macro())
  expect text_in(tab, ".outcome p") == "50 turns would add 1,200 accounts."
  tab.click("Make the loop")
  expect text_in(tab, ".accounts h2") == "Test accounts 1200"
}

test "fifty turns of the longest recording are refused" {
  set_time_limit(120s)
  var script = naming()
  script.press(:enter, times: 1490)
  expect text_in(fifty_turns_of(script.macro()), ".outcome p").contains(": 1 turn would fit.")
}

test "Tab stops in every part of the page that scrolls" {
  var script = Script()
  for _ in 0..30 {
    script.click(Part.add.middle())
    script.wait(900)
  }

  tab = open_with(script.macro())
  tab.click("Zoom in")
  tab.focus("Record your own")
  var unreached: List<Text> = [
    ".accounts ol", ".findings", "#frame", ".output table", ".comparison table",
  ]
  for _ in 0..40 {
    tab.press("tab")
    unreached.retain(part => tab.count(css("{part}:focus-within, {part}:is(:focus > *)")) == 0)
  }

  expect unreached == []
}

test "the page fits a phone" {
  tab = open_blank_tab()
  tab.resize(360, 740)
  tab.visit("/")
  expect not tab.overflows_horizontally(css("html"))
  tab.click("JSON")
  expect not tab.overflows_horizontally(css("html"))
  tab.click("Record your own")
  expect not tab.overflows_horizontally(css("html"))
}

test "nothing that's done at random breaks the page" {
  set_time_limit(120s)
  tab = open_tab("/")
  tab.set_frame_rate(2)
  tab.run_random_steps(150)
}
