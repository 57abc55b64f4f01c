import test_tabs { css, open_tab }
import ../pages { keys_in, name_in, press_all, scrub, status_of, text_in }

with test_tabs

test "a clip can be found, cut and brought back from the keyboard" {
  tab = open_tab("/")
  scrub(tab, 5550)
  tab.press("k")
  expect status_of(tab) == "“z” at 6.10 s."
  tab.press("k")
  expect status_of(tab) == "Click on Admin at 7.10 s."
  tab.press("j")
  tab.press("delete")
  tab.press("delete")
  expect keys_in(tab, "tidied") == "Ada␣King⇥qa@ex.devBea↵"
  tab.press("ctrl+z")
  expect keys_in(tab, "tidied").contains("z") and tab.is_disabled("Undo")
  tab.press("ctrl+shift+z")
  expect not keys_in(tab, "tidied").contains("z")
}

test "the arrows step by events, and I and O mark a range" {
  tab = open_tab("/")
  scrub(tab, 1000)
  tab.focus(css("#timeline"))
  press_all(tab, "right i right right right right left o")
  expect status_of(tab).starts_with("1.10 s to 1.35 s, with 2 presses.") and name_in(tab) == "A"
  tab.press("escape")
  expect tab.count(css(".range")) == 0
}

test "Space plays, unless a button has the focus" {
  tab = open_tab("/")
  tab.press_in("Zoom in", "space")
  expect tab.is_visible("Play") and tab.is_enabled("Zoom out")
  tab.press_in(css("#timeline"), "space")
  expect tab.is_visible("Pause")
}

test "Backspace in the loop's count cuts nothing" {
  tab = open_tab("/")
  tab.press("j")
  tab.press("k")
  tab.press_in("Times to play the loop", "backspace")
  expect tab.is_enabled("Cut") and tab.is_disabled("Undo")
}

test "while recording, the shortcuts' keys are typed" {
  tab = open_tab("/")
  press_all(tab, "r tab r i space o k backspace escape", pause: 100ms)
  expect name_in(tab) == "ri o" and tab.is_visible("Record your own")
}

test "the shortcuts are listed" {
  tab = open_tab("/")
  tab.click("Keyboard shortcuts")
  expect tab.count(css("dialog dt")) == commands.size
  tab.click("Close")
  expect tab.count(css("dialog")) == 0
}
