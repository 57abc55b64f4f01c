import json
import test_tabs { BrowserTab, css, open_blank_tab, open_tab, role, wait }
import ../pages {
  download, keys_in, name_in, open_with, press_all, select_range, selection_in, text_in,
}
import ../rules/layout { Part }
import ../rules/script { Script }

with test_tabs

test "the sample opens at its double click" {
  tab = open_tab("/")
  expect name_in(tab) == "Ada King" and selection_in(tab) == "Ada"
}

test "an edit, its pins and its original outlast a reload, and so does an undo" {
  tab = open_tab("/")
  tab.click("Keep Ctrl with no other key at 11.70 s")
  select_range(tab, 6000, 6300)
  tab.click("Cut")
  tab.reload()
  expect keys_in(tab, "tidied") == "Ada␣King⇥qa@ex.devBea↵"
    and text_in(tab, ".verdict") == "3 changes"
  expect text_in(tab, ".tidied-strip .pinned") == "Ctrl"
  tab.click("Discard all edits")
  tab.click("Undo")
  tab.reload()
  expect text_in(tab, ".verdict") == "3 changes"
}

fn record(tab: BrowserTab, keys: Str) { press_all(tab, "r tab {keys} escape") }

test "an edit in a tab that was left open doesn't erase a recording from another" {
  (older, newer) = (open_tab("/"), open_tab("/"))
  record(newer, "a b")
  newer.close()
  press_all(older, "j delete")
  older.reload()
  expect keys_in(older, "edit").starts_with("⇥a")
}

test "a look at the sample doesn't erase her recording" {
  tab = open_tab("/")
  record(tab, "a b")
  tab.click("Open the sample")
  tab.reload()
  tab.click("Open your recording")
  expect keys_in(tab, "edit") == "⇥ab"
}

type Step = record | cut | undo | open_sample

fn take_step(tab: BrowserTab, step: Step) {
  match step {
    :record => record(tab, "x y")
    :cut => press_all(tab, "j delete")
    :undo => tab.press("ctrl+z")
    :open_sample => tab.click("Open the sample")
  }
}

test "however she gets to the sample, her recording and its edits outlast a reload" {
  set_time_limit(120s)
  tab = open_tab("/")
  expect tab.count("Open your recording") == 0
  record(tab, "a b")
  take_step(tab, :cut)
  (steps, edit_left) = each<(List<Step>, Str)>(
    ([:open_sample], "⇥a"),
    ([:open_sample, :cut, :cut], "⇥a"),
    ([:undo, :undo], "⇥ab"),
    ([:open_sample, :record, :open_sample], "⇥xy"),
  )
  for step in steps { take_step(tab, step) }
  tab.reload()
  tab.click("Open your recording")
  expect keys_in(tab, "edit") == edit_left
  expect tab.is_enabled("Discard all edits") == (edit_left == "⇥a")
}

test "two tabs show the same edit, and either can undo what the other did" {
  set_time_limit(120s)
  (first, second) = (open_tab("/"), open_tab("/"))
  record(first, "a b")
  second.press("j")
  take_step(first, each(Step.record, Step.cut, Step.undo, Step.open_sample))
  expect keys_in(second, "edit") == keys_in(first, "edit")

  // What was selected belongs to the macro that has gone.
  expect second.is_disabled("Cut")
  take_step(second, :undo)
  expect keys_in(second, "edit") == "⇥ab" and keys_in(first, "edit") == "⇥ab"
}

test "a tab that was frozen catches up with what it didn't hear" {
  (frozen, elsewhere) = (open_tab("/"), open_tab("/", browser: "other"))
  record(elsewhere, "a b")
  frozen.hide()
  frozen.store(:local, "macro", elsewhere.stored(:local, "macro"), is_heard: false)
  frozen.show()
  expect keys_in(frozen, "edit") == "⇥ab"
}

test "coming back to a tab doesn't take away a recording that there was no room to save" {
  tab = open_tab("/")
  record(tab, "a")
  tab.set_storage_full(true)
  record(tab, "b c")
  tab.hide()
  tab.show()
  expect keys_in(tab, "edit") == "⇥bc"
}

fn warns(tab: BrowserTab) -> Bool {
  tab.texts(role(:alert)).any(text => {
    text.contains("Your latest change isn’t saved") and text.contains("Download still works")
  })
}

test "a save that fails has a warning, until one succeeds" {
  tab = open_tab("/")
  record(tab, "a")
  expect not warns(tab)
  tab.set_storage_full(true)
  record(tab, "b c")
  expect warns(tab)
  wait(1m)
  expect warns(tab) and tab.count(role(:alert)) == 1
  expect download(tab).map(entry => entry.key else "") == ["Tab", "Tab", "b", "b", "c", "c"]
  tab.set_storage_full(false)
  take_step(tab, :cut)
  expect tab.count(role(:alert)) == 0
  tab.reload()
  expect keys_in(tab, "edit") == "⇥b"
}

test "whichever step can't be saved, the warning shows just while a reload would lose it" {
  set_time_limit(120s)
  tab = open_tab("/")
  record(tab, "a b c")
  take_step(tab, :cut)
  (unsaved, saved) = each<(Step, Step)>(
    (:record, :open_sample),
    (:cut, :undo),
    (:undo, :record),
    (:open_sample, :undo),
    (:open_sample, :cut),
  )
  tab.set_storage_full(true)
  take_step(tab, unsaved)
  tab.hide()
  tab.show()
  expect warns(tab) and tab.count(role(:alert)) == 1
  tab.set_storage_full(false)
  expect warns(tab)
  take_step(tab, saved)
  expect tab.count(role(:alert)) == 0
  shown = keys_in(tab, "edit")
  tab.reload()
  expect keys_in(tab, "edit") == shown
}

test "another tab's save only ends the warning if this tab then shows what it saved" {
  set_time_limit(120s)
  (tab, elsewhere) = (open_tab("/"), open_tab("/", browser: "other"))
  record(tab, "a")
  tab.set_storage_full(true)
  (step, shown) = each<(Step, Str)>((:open_sample, "⇥b"), (:record, "⇥xy"))
  take_step(tab, step)
  expect warns(tab)
  tab.set_storage_full(false)
  record(elsewhere, "b")
  tab.store(:local, "macro", elsewhere.stored(:local, "macro"))
  expect keys_in(tab, "edit") == shown and warns(tab) == (shown != "⇥b")
}

// Chromium gives a site this many characters, for its keys and values together.
const quota = 5 * 1024 * 1024

test "the sample doesn't take her recording's place if there's no room to set that aside" {
  set_time_limit(120s)
  var script = Script()
  script.click(Part.name.middle())
  for _ in 0..40 {
    script.write("ab")
    script.press(:backspace, times: 2)
  }

  script.write("Zed")
  tab = open_with(script.macro())

  // The sample is smaller than her recording, so it would fit in its place.
  saved = tab.stored(:local, "macro") else ""
  expect json.encode(Document.of(sample()).saved()).size < saved.size
  tab.store(:local, "filler", "x".repeat(quota - saved.size - 2000))
  tab.click("Open the sample")
  expect name_in(tab) == "Bea King" and tab.stored(:local, "set-aside") is none
  is_warned = warns(tab)
  tab.reload()
  expect name_in(tab) == "Zed" and is_warned
}

test "two tabs can record at once, and neither recording is lost" {
  (first, second) = (open_tab("/"), open_tab("/"))
  press_all(first, "r tab a")
  record(second, "b")
  press_all(first, "c escape")
  expect keys_in(first, "edit") == "⇥ac" and keys_in(second, "edit") == "⇥ac"
  take_step(first, :undo)
  expect keys_in(first, "edit") == "⇥b"
}

fn saved_with(events: Str) -> Text {
  macro = `{"length":100,"events":[` + events + `]}`
  `{"original":` + macro + `,"edited":` + macro + `}`
}

test "a saved press that has no release is given one" {
  tab = open_blank_tab()
  tab.store(:local, "macro", saved_with(`{"at":5,"action":{"key_down":{"named":"tab"}}}`))
  tab.visit("/")
  expect keys_in(tab, "edit") == "⇥" and text_in(tab, ".output header p") == "1 press and 1 release"
}

test "if what's saved can't be used, the sample opens" {
  for text in ["nonsense", saved_with(`{"at":9000000000,"action":{"key_down":{"named":"tab"}}}`)] {
    tab = open_blank_tab()
    tab.store(:local, "macro", text)
    tab.visit("/")
    expect name_in(tab) == "Ada King"
  }
}
