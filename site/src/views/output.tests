import json
import test_tabs { BrowserTab, becomes_true, css, open_tab, wait }
import ../pages {
  download, final_accounts, name_in, open_sample_at, open_with, point_in_form, scrub_to_end,
  select_range, text_in,
}
import ../rules/events { Action, Event, Key, Modifier, Point }
import ../rules/helpers { spaced }
import ../rules/macro { Macro }
import ../rules/script { Script }

with test_tabs

test "the table lists the tidied events" {
  tab = open_tab("/")
  expect text_in(tab, ".output header p") == "34 presses and 34 releases"
  expect tab.texts(css(".output tbody td"))[..20].chunks(4).map(row => row.join("|")) == [
    "60|pointerdown|250, 36|1st click",
    "120|pointerup|250, 36|",
    "180|keydown|Shift|",
    "240|keydown|a|“A” with Shift",
    "300|keyup|a|",
  ]
}

fn expect_whole_table(tab: BrowserTab) {
  expect not tab.overflows_horizontally(css(".output .data-table"))
  expect not tab.overflows_horizontally(css(".output :is(th, td), .output :is(th, td) *"))
  (table, panel) = (tab.bounding_box(css(".output table")), tab.bounding_box(css(".output header")))
  expect table.width < panel.width + 1.0
}

test "the table shows an event's name and meaning whole, with no scrolling sideways" {
  tab = open_sample_at(each(1360, 390))
  expect tab.texts(css(".output tbody td"))[..4] == ["60", "pointerdown", "250, 36", "1st click"]
  expect_whole_table(tab)
}

test "the longest time, name, key, place and meaning all fit, at any width" {
  set_time_limit(120s)
  (arrow, corner) = (Key.named(:right), Point { x: 420, y: 268 })
  actions: List<Action> = Modifier.all.map(modifier => Action.key_down(:modifier(modifier))) + [
    :key_down(arrow), :key_repeat(arrow), :key_down(:named(:backspace)), :key_down(:named(:down)),
    :button_down(corner), :pointer_move(corner),
  ]
  tab = open_with(Macro.of(actions.map(action => Event { at: 588_888, action }), 590_000))
  tab.click("Remove idle time")
  tab.click("Remove actions that left no trace")
  for width in [1360, 1010, 700, 490, 390, 360] {
    tab.resize(width, 900)
    expect tab.is_visible("1st click with Control+Alt+Shift+Meta")
    expect_whole_table(tab)
  }
}

test "a long table whose meanings wrap can be scrolled to its last row" {
  var script = Script()
  for _ in 0..100 { script.chord(:control, :named(:enter)) }
  script.chord(:shift, :named(:tab))
  tab = open_with(script.macro())
  tab.resize(360, 900)
  tab.click("Remove actions that left no trace")
  (box, last) = (css(".output .data-table"), css(".output td", text: "Shift"))
  tab.press_in(box, "end")
  expect becomes_true(5s, () => {
    tab.count(last) >= 2
      and tab.bounding_boxes(last).all(cell => cell.overlaps(tab.bounding_box(box)))
  })
}

test "the download is the tidied macro, after the latest cut" {
  tab = open_tab("/")
  select_range(tab, 1250, 14_800)
  tab.click("Cut")
  expect download(tab).map(entry => "{entry.at} {entry.kind.name} {entry.key else ""}") == [
    "60 pointerdown ", "120 pointerup ", "180 keydown Shift", "240 keydown a", "290 keyup a",
    "290 keyup Shift",
  ]
}

fn place_of(entry: Entry) -> Point? { Point { x: try entry.x, y: try entry.y } }

fn releases_in(entries: [Entry]) -> List<Point> {
  entries.filter(entry => entry.kind == :pointerup).filter_map(place_of)
}

// Performs the list in the practice form, while that records.
fn play_back(tab: BrowserTab, entries: [Entry]) {
  tab.set_frame_rate(2)
  tab.click("Record your own")
  var time = 0
  for entry in entries {
    wait(Duration.from_ms(entry.at - time))
    time = entry.at
    if place_of(entry) is some(point) { point_in_form(tab, point) }
    key = if entry.key == " " { "space" } else { entry.key?.lower_ascii() else "" }
    match entry.kind {
      :keydown => tab.key_down(key)
      :keyup => tab.key_up(key)
      :pointerdown => tab.pointer_down()
      :pointerup => tab.pointer_up()
      :pointermove => {}
    }
  }

  tab.press("escape")
}

test "after a cut in the sample's drag, the download plays back as the page showed it" {
  set_time_limit(120s)
  tab = open_tab("/")
  select_range(tab, 10_270, 10_460)
  tab.click("Cut")
  shown = final_accounts(tab)
  expect shown == ["Ada", "Bea"].map(name => "{name} King · qa@ex.devz · 3 seats · 30 GB")
  entries = download(tab)
  play_back(tab, entries)
  expect final_accounts(tab) == shown
  expect releases_in(entries).filter(point => point.y == 180) == [Point { x: 170, y: 180 }]
}

test "keeping just the start of the sample's drag releases it at its last move" {
  tab = open_tab("/")
  select_range(tab, 9950, 10_270)
  tab.click("Keep only this")
  scrub_to_end(tab)
  expect text_in(tab, ".gigabytes") == "30 GB"
  expect download(tab).map(entry => "{entry.kind.name} {entry.x else -1},{entry.y else -1}") == [
    "pointerdown 130,180",
    "pointermove 143,180",
    "pointermove 156,180",
    "pointermove 170,180",
    "pointerup 170,180",
  ]
}

// After `before`, she drags through these places from 2 s on, an event every 100 ms, and then taps
// the key.
fn dragging(before: [Event], xs: [Int], y: Int, key: Key) -> Macro {
  path = xs.map(x => Point { x, y })
  actions = [Action.button_down(path[0])]
    + path[1..].map(point => Action.pointer_move(point))
    + [Action.button_up(path[path.size - 1]), :key_down(key), :key_up(key)]
  Macro.of(before + spaced(actions, from: 2000), 3000)
}

test "a drag on the slider is released where what's left of it has got to" {
  tab = open_with(dragging([], [130, 170, 210, 250, 290], 180, :named(:enter)))
  for (from, x, storage) in [(2250, 210, 50), (2050, 130, 10)] {
    select_range(tab, from, 2450)
    tab.click("Cut")
    expect final_accounts(tab) == ["No name · no email · 1 seat · {storage} GB"]
    expect releases_in(download(tab)) == [Point { x, y: 180 }]
    tab.click("Undo")
  }
}

test "a drag in a box is released where what's left of it has got to" {
  var script = Script()
  script.click(Point { x: 250, y: 36 })
  script.write("ab cd")
  tab = open_with(dragging(script.macro().events, [110, 130, 160], 36, :character('x')))
  expect name_in(tab) == "x"
  select_range(tab, 2150, 2250)
  tab.click("Cut")
  scrub_to_end(tab)
  expect name_in(tab) == "x cd" and releases_in(download(tab)).last() == Point { x: 130, y: 36 }
}

test "the JSON can be copied" {
  tab = open_tab("/")
  tab.click("JSON")
  tab.click("Copy code")
  expect json.decode<List<Entry>>(tab.copied() else "").size == 74
}
