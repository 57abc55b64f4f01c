import test_tabs { BrowserTab, css, open_tab }
import ../pages {
  download, final_accounts, keys_in, open_sample_at, open_with, press_all, scrub, select_range,
  status_of, text_in,
}
import ../rules/events { Point }
import ../rules/helpers { typing_an_account }
import ../rules/layout { Part }
import ../rules/macro { Macro }
import ../rules/script { Script }

with test_tabs

fn open_dialog_on(macro: Macro) -> BrowserTab {
  tab = open_with(macro)
  select_range(tab, 0, macro.length)
  tab.click("Loop with values")
  tab
}

// The list has " / " for a new line.
fn enter(tab: BrowserTab, list: Str) { tab.type(css("textarea"), list.replace(" / ", "\n")) }

fn previewed(tab: BrowserTab) -> Text { text_in(tab, ".values li > *") }

fn outcome(tab: BrowserTab) -> Text { text_in(tab, ".outcome p") }

test "a list's accounts are shown, added in one step, and saved" {
  tab = open_dialog_on(typing_an_account())
  enter(tab, "Name,Email / Bea King,bea@ex.dev / Cy, c@x / Zoë O'Neil,")
  accounts = ["Bea King · bea@ex.dev", "Cy · c@x", "Zoë O'Neil · no email"].map(
    person => "{person} · 1 seat · 10 GB"
  )
  expect outcome(tab) == "3 turns would add 3 accounts."
  expect previewed(tab).replace("|", " · ") == accounts.join(" · ")
  tab.click("Make the loop")
  expect tab.count(css("dialog")) == 0 and final_accounts(tab) == accounts
  expect keys_in(tab, "edit") == "aBea␣King⇥abea@ex.dev↵aCy⇥ac@x↵aZoë␣O'Neil⇥a⌫↵"
  tab.click("Undo")
  expect final_accounts(tab) == ["Ada · a@x · 1 seat · 10 GB"] and tab.is_disabled("Undo")
  tab.click("Redo")
  tab.reload()
  expect final_accounts(tab) == accounts
}

test "a lone numbered row is asked how many turns" {
  tab = open_dialog_on(typing_an_account())
  enter(tab, "Name,Email / QA \{n},qa\{n}@x")
  for count in ["", "1", "51", "x"] {
    tab.type("Turns", count)
    expect outcome(tab) == "Say how many turns, from 2 to 50." and tab.is_disabled("Make the loop")
  }

  tab.type("Turns", "12")
  expect tab.texts(css(".values li b")) == List.filled_by(12, index => "QA {index + 1}")
  enter(tab, "Email / b@x / c\{n}@x")
  expect tab.count(css(".values input")) == 0
    and tab.texts(css(".values li b")) == ["Ada", "AdaAda"]
  expect outcome(tab).starts_with("2 turns would add 2 accounts.|Name differs ")
}

test "a refused list says why, and leaves nothing to undo" {
  tab = open_dialog_on(typing_an_account())
  refused = [
    ("Phone / 1", "The heading has “Phone”"),
    ("Name,Name / a,b", "The heading has Name twice"),
    ("Name", "There are no rows"),
    ("Name" + " / a".repeat(51), "There are 51 rows"),
    ("Name,Email / a,b /  / a,b,c", "Line 4 "),
    ("Name / {"a".repeat(29)}", "Line 2 "),
  ]
  for (list, reason) in refused {
    enter(tab, list)
    expect outcome(tab).starts_with(reason) and previewed(tab) == ""
    expect tab.is_disabled("Make the loop")
  }

  enter(tab, "Name / {"a".repeat(28)}")
  expect tab.is_enabled("Make the loop")
  enter(tab, "Name / {"a".repeat(27)}\{n}")
  tab.type("Turns", "9")
  expect tab.is_enabled("Make the loop")
  tab.type("Turns", "10")
  tab.press_in("Turns", "enter")
  expect outcome(tab).starts_with("Line 2 ")
  tab.click("Cancel")
  expect tab.is_disabled("Undo") and keys_in(tab, "edit") == "Ada⇥a@x↵"
}

test "the sample's first account is looped, and its second follows from the last turn" {
  tab = open_sample_at(390)
  select_range(tab, 0, 11_500)
  tab.click("Loop with values")
  enter(tab, "Name,Email / Al Ng,al@x / Cy Wu,cy@x")
  expect previewed(tab) == "Al Ng|al@x · 3 seats · 50 GB|Cy Wu|cy@x · 5 seats · 50 GB"
  expect text_in(tab, ".values .warning").starts_with("Seats differs ")
  expect_fits(tab, 390.0)
  tab.click("Make the loop")
  expect final_accounts(tab) == [
    "Al Ng · al@x · 3 seats · 50 GB",
    "Cy Wu · cy@x · 5 seats · 50 GB",
    "Bea Wu · cy@x · 5 seats · 50 GB",
  ]
}

fn expect_fits(tab: BrowserTab, width: F64) {
  for part in ["html", "dialog", "textarea", ".outcome", ".values ol", ".values footer"] {
    box = tab.bounding_box(css(part))
    expect box.x >= 0.0 and box.x + box.width <= width and not tab.overflows_horizontally(css(part))
  }
}

test "the widest values fit a phone" {
  tab = open_dialog_on(typing_an_account())
  tab.resize(390, 800)
  tab.paste(css("textarea"), "Name,Email" + "\n{"W".repeat(28)},{"@".repeat(28)}".repeat(12))
  expect_fits(tab, 390.0)
}

test "a selected Shift clip has just the capital that it made replaced" {
  tab = open_tab("/")
  scrub(tab, 13_000)
  tab.press_in(css("#timeline"), "k")
  expect status_of(tab) == "Shift at 13.05 s."
  tab.click("Loop with values")
  enter(tab, "Name / Al / Cy")
  expect outcome(tab) == "2 turns would add 0 accounts."
  tab.click("Make the loop")
  expect final_accounts(tab)
    == ["Ada King", "Cyea"].map(name => "{name} · qa@ex.devz · 3 seats · 50 GB")
}

test "each turn's click on Add account is aimed" {
  var script = Script()
  script.click(Part.name.middle())
  script.write("Ada")
  script.click(Point { x: 272, y: 218 })
  tab = open_dialog_on(script.macro())
  enter(tab, "Name / Al / Bo / Cy")
  tab.click("Make the loop")
  tab.click("Aim clicks at the middle")
  expect final_accounts(tab) == ["Al", "Bo", "Cy"].map(name => "{name} · no email · 1 seat · 10 GB")
  expect download(tab).filter_map(entry => entry.x.map(x => "{x},{entry.y else -1}"))
    == ["250,36", "250,36", "335,232", "335,232"].map(place => "{place}").repeat(3)
  expect tab.is_visible("3 clicks aimed at the middle")
}

test "Loop with values is available whenever Loop is, and its list stays until a reload" {
  tab = open_tab("/")
  expect tab.is_disabled("Loop with values")
  select_range(tab, 6300, 6600)
  expect tab.is_disabled("Loop with values")
  tab.click(css(".edit-strip .clip", text: "z"))
  tab.click("Loop with values")
  enter(tab, "Email / x")
  tab.click("Make the loop")
  tab.click("Record your own")
  tab.press("escape")
  select_range(tab, 0, 2000)
  tab.click("Loop with values")
  expect tab.value(css("textarea")) == "Email\nx"
  expect outcome(tab) == "The selection doesn’t type in Email."
  tab.reload()
  select_range(tab, 0, 2000)
  tab.click("Loop with values")
  expect tab.value(css("textarea")) == ""
}

test "the dialog works by keyboard alone, and its keys aren't shortcuts" {
  tab = open_with(typing_an_account())
  scrub(tab, 0)
  tab.press_in(css("#timeline"), "i")
  tab.press_in("Times to play the loop", "tab")
  tab.press("enter")
  press_all(tab, "n a m e enter r o i k backspace \{ n } tab")
  expect tab.is_focused("Turns") and tab.count(css(".values li")) == 3
  press_all(tab, "tab tab backspace r escape")
  expect tab.count(css("dialog")) == 0 and tab.is_disabled("Undo")
  expect tab.is_focused("Loop with values")
  press_all(tab, "enter tab tab tab tab")
  expect tab.is_focused("Make the loop")
  tab.press("enter")
  expect tab.texts(css(".accounts li b")) == ["roi1", "roi2", "roi3"]
  expect tab.is_focused(css("#timeline"))
}

test "the dialog closes if another tab changes the edit" {
  tab = open_dialog_on(typing_an_account())
  enter(tab, "Name / Bo")
  other = open_tab("/")
  select_range(other, 0, 100)
  other.click("Cut")
  expect tab.count(css("dialog")) == 0
  select_range(tab, 0, 1000)
  expect tab.count(css("dialog")) == 0 and tab.is_enabled("Loop with values")
}
