// What the page tests share.
import json
import test_tabs { BrowserTab, css, open_blank_tab, wait }
import ./rules/document { Document }
import ./rules/events { Point }
import ./rules/listing { Entry }
import ./rules/macro { Macro }

pub fn open_with(macro: Macro) -> BrowserTab {
  tab = open_blank_tab()
  tab.store(:local, "macro", json.encode(Document.of(macro).saved()))
  tab.visit("/")
  tab
}

pub fn open_sample_at(width: Int) -> BrowserTab {
  tab = open_blank_tab()
  tab.resize(width, 900)
  tab.visit("/")
  tab
}

pub fn text_in(tab: BrowserTab, selector: Str) -> Text { tab.texts(css(selector)).join("|") }

// The characters that match, in one of the form's boxes. A space reads back as no text.
fn characters(tab: BrowserTab, selector: Str) -> Text {
  tab.texts(css(selector)).map(text => if text.is_empty() { " " } else { text }).join("")
}

pub fn name_in(tab: BrowserTab) -> Text { characters(tab, ".part-name tspan") }

pub fn email_in(tab: BrowserTab) -> Text { characters(tab, ".part-email tspan") }

pub fn selection_in(tab: BrowserTab) -> Text { characters(tab, "tspan.selected") }

pub fn has_focus(tab: BrowserTab, part: Str) -> Bool {
  tab.count(css(".part.focused")) == 1 and tab.count(css(".part-{part}.focused")) == 1
}

// Moves the pointer to a place on the practice form.
pub fn point_in_form(tab: BrowserTab, point: Point) {
  scale = tab.bounding_box(css("#form")).width / 420.0
  tab.point_at(css("#form"), F64(point.x) * scale, F64(point.y) * scale)
}

// The keys are parted by spaces, as in "tab shift+a".
pub fn press_all(tab: BrowserTab, keys: Str, pause: Duration? = none) {
  for key in keys.words() {
    tab.press(key)
    if pause is some(time) { wait(time) }
  }
}

pub fn show_version(tab: BrowserTab, label: Str) {
  tab.click(css(".transport button", text: label))
}

pub fn scrub(tab: BrowserTab, time: Int) { tab.type("Playhead", "{time}") }

pub fn scrub_to_end(tab: BrowserTab) { tab.press_in("Playhead", "end") }

pub fn select_range(tab: BrowserTab, from: Int, to: Int) {
  scrub(tab, from)
  tab.click("Start the range at the playhead")
  scrub(tab, to)
  tab.click("End the range at the playhead")
}

// The labels in a strip's lane of keys.
pub fn keys_in(tab: BrowserTab, strip: Str) -> Text {
  tab.texts(css(".{strip}-strip .lane-keys .clip")).join("")
}

pub fn status_of(tab: BrowserTab) -> Text { text_in(tab, ".selection-status") }

pub fn download(tab: BrowserTab) -> List<Entry> {
  count = tab.downloads().size
  tab.click("Download")
  [file] = tab.downloads()[count..] else panic("one download was expected")
  expect file.name == "macro.json"
  json.decode<List<Entry>>(file.body)
}

// The accounts that the macro ends with. The comparison and the ends of both versions have to agree
// on them. This leaves the playhead at the end of her edit.
pub fn final_accounts(tab: BrowserTab) -> List<Text> {
  tidied_column = tab.texts(css(".comparison tbody td:nth-child(3)"))
  compared = tidied_column[8..].filter(text => text != "not added")
  for version in ["Tidied", "Your edit"] {
    show_version(tab, version)
    scrub_to_end(tab)
    expect tab.texts(css(".accounts li > *")).chunks(2).map(parts => parts.join(" · ")) == compared
  }

  compared
}
