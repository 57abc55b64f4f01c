import test_tabs { css, open_tab }
import ../pages { open_with, select_range, text_in }
import ../rules/script { Script }

with test_tabs

test "automatic tidying alone leaves the form identical" {
  tab = open_tab("/")
  expect text_in(tab, ".verdict") == "Identical" and tab.count(css(".comparison mark")) == 0
  expect tab.texts(css(".comparison tbody td:nth-child(3)")) == [
    "“Bea King”",
    "“qa@ex.devz”",
    "3",
    "50 GB",
    "no",
    "Name",
    "caret at 3",
    "empty",
    "Ada King · qa@ex.devz · 3 seats · 50 GB",
    "Bea King · qa@ex.devz · 3 seats · 50 GB",
  ]
}

test "a cut by hand is compared with the original, and not with the edit" {
  tab = open_tab("/")
  select_range(tab, 6000, 6300)
  tab.click("Cut")
  expect text_in(tab, ".verdict") == "3 changes"
  expect tab.has_text(css(".comparison header"), "Your edits changed 3 parts of it.")
  expect text_in(tab, ".comparison tr:has(mark) td")
    .starts_with("Email|“qa@ex.devz”|“qa@ex.dev”|Account 1|")
}

test "cutting a fumble that left no trace changes nothing" {
  tab = open_tab("/")
  select_range(tab, 7000, 8100)
  tab.click("Cut")
  expect text_in(tab, ".verdict") == "Identical"
}

test "a cut that changes only the clipboard isn't called identical" {
  var script = Script()
  script.press(:tab)
  script.write("a")
  script.chord(:control, :character('a'))
  from = script.now()
  script.chord(:control, :character('c'))
  tab = open_with(script.macro())
  expect text_in(tab, ".verdict") == "Identical"
  select_range(tab, from, script.now())
  tab.click("Cut")
  expect text_in(tab, ".verdict") == "1 change"
  expect text_in(tab, ".comparison tr:has(mark) td") == "Clipboard|“a”|empty"
}
