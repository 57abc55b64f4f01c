// What the page tests share.
import test_tabs { BrowserTab, css }

pub fn text_in(tab: BrowserTab, selector: Str) -> Text { tab.texts(css(selector)).join("|") }

// The characters that match, in one of the form's boxes. A space reads back as no text.
fn characters(tab: BrowserTab, selector: Str) -> Text {
  tab.texts(css(selector)).map(text => if text.is_empty() { " " } else { text }).join("")
}

pub fn name_in(tab: BrowserTab) -> Text { characters(tab, ".part-name tspan") }

pub fn email_in(tab: BrowserTab) -> Text { characters(tab, ".part-email tspan") }

pub fn selection_in(tab: BrowserTab) -> Text { characters(tab, "tspan.selected") }

pub fn has_focus(tab: BrowserTab, part: Str) -> Bool {
  tab.count(css(".part.focused")) == 1 and tab.count(css(".part-{part}.focused")) == 1
}

pub fn scrub(tab: BrowserTab, time: Int) { tab.type("Playhead", "{time}") }
