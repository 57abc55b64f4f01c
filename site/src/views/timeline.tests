import test_tabs { BrowserTab, css, open_blank_tab, open_tab, wait }
import ../pages { name_in, open_sample_at, open_with, scrub, text_in }
import ../rules/macro { Macro }

with test_tabs

test "holds, clicks and drags are clips in their lanes" {
  tab = open_tab("/")
  expect text_in(tab, ".edit-strip .lane-modifiers .caption") == "Shift|Shift|Shift|Ctrl|Shift"
  expect tab.texts(css(".edit-strip .lane-keys .clip")).join("") == "Ada␣Kign⌫⌫ng⇥qa@ex.devzBea↵"
  expect text_in(tab, ".edit-strip .tone-drag") == "Storage"
  expect text_in(tab, ".edit-strip .tone-click")
    == "Name|Admin|Admin|More seats|More seats|Add account|Name|Name ×2"
}

test "a clip is drawn at its time, for as long as it's held" {
  tab = open_tab("/")
  (strip, drag) =
    (tab.bounding_box(css(".edit-strip")), tab.bounding_box(css(".edit-strip .tone-drag .clip")))
  expect ((drag.x - strip.x) / strip.width * 14_800.0 - 10_000.0).abs() < 10.0
  expect (drag.width / strip.width * 14_800.0 - 500.0).abs() < 10.0
}

test "dragging along the ruler scrubs, until the button is released" {
  tab = open_tab("/")
  ruler = css(".edit-strip .ruler")
  second = tab.bounding_box(ruler).width / 14.8
  tab.point_at(ruler, 1.6 * second, 10.0)
  tab.pointer_down()
  expect name_in(tab) == "Ada"
  tab.point_at(ruler, 2.8 * second, 10.0)
  tab.pointer_up()
  tab.point_at(ruler, 5.0 * second, 10.0)
  expect name_in(tab) == "Ada Kign"
}

test "zooming widens the timeline, and keeps the playhead in view" {
  tab = open_tab("/")
  width = tab.bounding_box(css(".edit-strip")).width
  expect tab.is_disabled("Zoom out")
  scrub(tab, 12_000)
  tab.click("Zoom in")
  tab.click("Zoom in")
  expect (tab.bounding_box(css(".edit-strip")).width - 4.0 * width).abs() < 1.0
  (frame, playhead) = (tab.bounding_box(css("#frame")), tab.bounding_box(css(".playhead")))
  expect frame.x < playhead.x < frame.x + frame.width
}

test "a phone opens zoomed in on the playhead" {
  tab = open_blank_tab()
  tab.resize(390, 800)
  tab.visit("/")
  wait(100ms)
  (frame, playhead) = (tab.bounding_box(css("#frame")), tab.bounding_box(css(".playhead")))
  expect frame.x < playhead.x < frame.x + frame.width and tab.is_enabled("Zoom out")
}

test "the ruler's marks and the playhead are at their times" {
  tab = open_tab("/")
  scrub(tab, 10_000)
  drag = tab.bounding_box(css(".edit-strip .tone-drag .clip"))
  expect (tab.bounding_box(css(".edit-strip .ruler span", text: "10 s")).x - drag.x).abs() < 1.0
  expect (tab.bounding_box(css(".playhead")).x - drag.x).abs() < 2.0
}

fn expect_labels_apart(tab: BrowserTab, strip: Str) {
  labels = tab.bounding_boxes(css(".{strip}-strip .ruler span"))
  expect labels.size >= 2
  for index in 1..labels.size {
    expect labels[index - 1].x + labels[index - 1].width + 4.0 < labels[index].x
  }
}

test "a ruler's labels are apart, even if the window has been narrowed" {
  (opened, shown) = each((1360, 1360), (390, 390), (1360, 390))
  tab = open_sample_at(opened)
  tab.resize(shown, 900)
  wait(100ms)
  for strip in ["edit", "tidied"] { expect_labels_apart(tab, strip) }
}

test "a ruler's labels are apart at any width and zoom, however long the macro is" {
  set_time_limit(120s)
  tab = open_with(Macro.of([], each(800, 16_000, 320_000, 600_000)))
  for _ in 0..2 {
    for width in [1360, 700, 640, 390, 320] {
      tab.resize(width, 900)
      wait(100ms)
      expect_labels_apart(tab, "edit")
    }

    tab.click("Zoom in")
  }
}

test "the tidied strip scrubs the tidied macro, and marks the wait between the two clicks" {
  tab = open_tab("/")
  clicks = tab.bounding_boxes(css(".tidied-strip .tone-click .clip"))
  pause = tab.bounding_box(css(".wait"))
  expect (pause.x - clicks[1].x - clicks[1].width).abs() < 1.0
  expect (pause.x + pause.width - clicks[2].x).abs() < 1.0
  tab.click(css(".wait"))
  expect text_in(tab, ".clock").ends_with(" of 4.38 s") and text_in(tab, ".seats") == "2"
}
