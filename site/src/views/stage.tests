import test_tabs { css, open_tab, wait }
import ../pages { email_in, has_focus, name_in, scrub, selection_in, text_in }

with test_tabs

test "scrubbing shows the form's text, focus and held keys" {
  tab = open_tab("/")
  scrub(tab, 1250)
  expect name_in(tab) == "A" and has_focus(tab, "name")
  expect text_in(tab, ".held kbd") == "Shift|a"
  scrub(tab, 2800)
  expect name_in(tab) == "Ada Kign" and tab.is_visible("Nothing held")
  expect tab.attribute(css(".caret"), "x") == "90"
  scrub(tab, 6000)
  expect (name_in(tab), email_in(tab)) == ("Ada King", "qa@ex.dev") and has_focus(tab, "email")
  scrub(tab, 0)
  expect name_in(tab) == "" and tab.count(css(".part.focused")) == 0
}

test "scrubbing shows the other controls, the selection and the accounts" {
  tab = open_tab("/")
  scrub(tab, 7400)
  expect tab.count(css(".ticked")) == 1 and text_in(tab, ".seats, .gigabytes") == "1|10 GB"
  scrub(tab, 12_750)
  expect tab.count(css(".ticked")) == 0 and text_in(tab, ".seats, .gigabytes") == "3|50 GB"
  expect tab.attribute(css(".thumb"), "cx") == "110"
  expect tab.attribute(css(".highlight"), "x") == "10"
    and tab.attribute(css(".highlight"), "width") == "30"
  expect selection_in(tab) == "Ada" and tab.count(css(".ring")) == 2
  expect text_in(tab, ".accounts li > *") == "Ada King|qa@ex.devz · 3 seats · 50 GB"
}

test "playing runs in real time, stops at the end, and starts over" {
  tab = open_tab("/")
  tab.set_frame_rate(10)
  scrub(tab, 0)
  tab.click("Play")
  wait(3s)
  tab.click("Pause")
  wait(3s)
  expect name_in(tab) == "Ada Kign"
  tab.click("Play")
  wait(13s)
  expect text_in(tab, ".clock") == "14.80 s of 14.80 s" and name_in(tab) == "Bea King"
  tab.click("Play")
  expect name_in(tab) == ""
}
