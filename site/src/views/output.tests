import json
import test_tabs { css, open_tab }
import ../pages { select_range, text_in }

with test_tabs

test "the table lists the tidied events" {
  tab = open_tab("/")
  expect text_in(tab, ".output header p") == "34 presses and 34 releases"
  expect tab.texts(css(".output tbody td"))[..20].chunks(4).map(row => row.join("|")) == [
    "60|pointerdown|250, 36|1st click",
    "120|pointerup|250, 36|",
    "180|keydown|Shift|",
    "240|keydown|a|“A” with Shift",
    "300|keyup|a|",
  ]
}

test "the download is the tidied macro, after the latest cut" {
  tab = open_tab("/")
  select_range(tab, 1250, 14_800)
  tab.click("Cut")
  tab.click("Download")
  [file] = tab.downloads() else panic("one download was expected")
  expect file.name == "macro.json"
  expect json.decode<List<Entry>>(file.body)
      .map(entry => "{entry.at} {entry.kind.name} {entry.key else ""}")
    == [
      "60 pointerdown ", "120 pointerup ", "180 keydown Shift", "240 keydown a", "290 keyup a",
      "290 keyup Shift",
    ]
}

test "the JSON can be copied" {
  tab = open_tab("/")
  tab.click("JSON")
  tab.click("Copy code")
  expect json.decode<List<Entry>>(tab.copied() else "").size == 74
}
