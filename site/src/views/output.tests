import json
import test_tabs { BrowserTab, becomes_true, css, open_tab }
import ../pages { open_sample_at, open_with, select_range, text_in }
import ../rules/events { Action, Event, Key, Modifier, Point }
import ../rules/macro { Macro }
import ../rules/script { Script }

with test_tabs

test "the table lists the tidied events" {
  tab = open_tab("/")
  expect text_in(tab, ".output header p") == "34 presses and 34 releases"
  expect tab.texts(css(".output tbody td"))[..20].chunks(4).map(row => row.join("|")) == [
    "60|pointerdown|250, 36|1st click",
    "120|pointerup|250, 36|",
    "180|keydown|Shift|",
    "240|keydown|a|“A” with Shift",
    "300|keyup|a|",
  ]
}

fn expect_whole_table(tab: BrowserTab) {
  expect not tab.overflows_horizontally(css(".output .data-table"))
  expect not tab.overflows_horizontally(css(".output :is(th, td), .output :is(th, td) *"))
  (table, panel) = (tab.bounding_box(css(".output table")), tab.bounding_box(css(".output header")))
  expect table.width < panel.width + 1.0
}

test "the table shows an event's name and meaning whole, with no scrolling sideways" {
  tab = open_sample_at(each(1360, 390))
  expect tab.texts(css(".output tbody td"))[..4] == ["60", "pointerdown", "250, 36", "1st click"]
  expect_whole_table(tab)
}

test "the longest time, name, key, place and meaning all fit, at any width" {
  set_time_limit(120s)
  (arrow, corner) = (Key.named(:right), Point { x: 420, y: 268 })
  actions: List<Action> = Modifier.all.map(modifier => Action.key_down(:modifier(modifier))) + [
    :key_down(arrow), :key_repeat(arrow), :key_down(:named(:backspace)), :key_down(:named(:down)),
    :button_down(corner), :pointer_move(corner),
  ]
  tab = open_with(Macro.of(actions.map(action => Event { at: 588_888, action }), 590_000))
  tab.click("Remove idle time")
  tab.click("Remove actions that left no trace")
  for width in [1360, 1010, 700, 490, 390, 360] {
    tab.resize(width, 900)
    expect tab.is_visible("1st click with Control+Alt+Shift+Meta")
    expect_whole_table(tab)
  }
}

test "a long table whose meanings wrap can be scrolled to its last row" {
  var script = Script()
  for _ in 0..100 { script.chord(:control, :named(:enter)) }
  script.chord(:shift, :named(:tab))
  tab = open_with(script.macro())
  tab.resize(360, 900)
  tab.click("Remove actions that left no trace")
  (box, last) = (css(".output .data-table"), css(".output td", text: "Shift"))
  tab.press_in(box, "end")
  expect becomes_true(5s, () => {
    tab.count(last) >= 2
      and tab.bounding_boxes(last).all(cell => cell.overlaps(tab.bounding_box(box)))
  })
}

test "the download is the tidied macro, after the latest cut" {
  tab = open_tab("/")
  select_range(tab, 1250, 14_800)
  tab.click("Cut")
  tab.click("Download")
  [file] = tab.downloads() else panic("one download was expected")
  expect file.name == "macro.json"
  expect json.decode<List<Entry>>(file.body)
      .map(entry => "{entry.at} {entry.kind.name} {entry.key else ""}")
    == [
      "60 pointerdown ", "120 pointerup ", "180 keydown Shift", "240 keydown a", "290 keyup a",
      "290 keyup Shift",
    ]
}

test "the JSON can be copied" {
  tab = open_tab("/")
  tab.click("JSON")
  tab.click("Copy code")
  expect json.decode<List<Entry>>(tab.copied() else "").size == 74
}
