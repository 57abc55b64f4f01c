import json
import test_tabs { BrowserTab, css, open_tab }
import ../pages { open_sample_at, select_range, text_in }

with test_tabs

test "the table lists the tidied events" {
  tab = open_tab("/")
  expect text_in(tab, ".output header p") == "34 presses and 34 releases"
  expect tab.texts(css(".output tbody td"))[..20].chunks(4).map(row => row.join("|")) == [
    "60|pointerdown|250, 36|1st click",
    "120|pointerup|250, 36|",
    "180|keydown|Shift|",
    "240|keydown|a|“A” with Shift",
    "300|keyup|a|",
  ]
}

fn expect_whole_table(tab: BrowserTab) {
  expect not tab.overflows_horizontally(css(".output :is(th, td), .output :is(th, td) *"))
  (table, panel) = (tab.bounding_box(css(".output table")), tab.bounding_box(css(".output header")))
  expect table.width < panel.width + 1.0
}

test "the table shows an event's name and meaning whole, with no scrolling sideways" {
  tab = open_sample_at(each(1360, 390))
  expect tab.texts(css(".output tbody td"))[..4] == ["60", "pointerdown", "250, 36", "1st click"]
  expect_whole_table(tab)
}

test "the download is the tidied macro, after the latest cut" {
  tab = open_tab("/")
  select_range(tab, 1250, 14_800)
  tab.click("Cut")
  tab.click("Download")
  [file] = tab.downloads() else panic("one download was expected")
  expect file.name == "macro.json"
  expect json.decode<List<Entry>>(file.body)
      .map(entry => "{entry.at} {entry.kind.name} {entry.key else ""}")
    == [
      "60 pointerdown ", "120 pointerup ", "180 keydown Shift", "240 keydown a", "290 keyup a",
      "290 keyup Shift",
    ]
}

test "the JSON can be copied" {
  tab = open_tab("/")
  tab.click("JSON")
  tab.click("Copy code")
  expect json.decode<List<Entry>>(tab.copied() else "").size == 74
}
