// The switch that aims clicks at the middle of their buttons.
import json
import test_tabs { BrowserTab, css, open_tab, wait }
import ../pages { download, final_accounts, open_sample_at, open_with, show_version, text_in }
import ../rules/document { Document }
import ../rules/events { Event, Point }
import ../rules/helpers { timed_clicks }
import ../rules/listing { Entry }
import ../rules/macro { Macro }
import ../rules/script { Script }

with test_tabs

const switch = "Aim clicks at the middle"

fn Script.click_later(edit self, x: Int, y: Int, times: Size = 1) {
  @wait(1000)
  @click(Point { x, y }, times: times)
}

// The pointer hovers over Add account on its way to the last click.
fn recording_a() -> Macro {
  var script = Script()
  script.click_later(300, 36)
  script.write("Ada")
  script.click_later(208, 118)
  script.click_later(103, 245)
  script.glide(Point { x: 397, y: 221 })
  script.click_later(398, 217)
  script.macro()
}

fn open_aiming(macro: Macro) -> BrowserTab {
  tab = open_with(macro)
  tab.click(switch)
  tab
}

// The places of these kinds of event, as in "1,2 3,4".
fn places(entries: [Entry], kinds: Str = "pointerdown pointermove pointerup") -> Text {
  entries
    .filter(entry => kinds.contains(entry.kind.name))
    .map(entry => "{entry.x else -1},{entry.y else -1}")
    .join(" ")
}

fn aimed_line(tab: BrowserTab) -> Text {
  tab.texts(css(".findings li")).filter(line => line.contains("aimed")).join("|")
}

test "clicks on the buttons' edges are downloaded at their middles, however the rest is set" {
  tab = open_aiming(recording_a())
  (keeps_idle, keeps_traceless) = (each(false, true), each(false, true))
  if keeps_idle { tab.click("Remove idle time") }
  if keeps_traceless { tab.click("Remove actions that left no trace") }
  entries = download(tab)
  for kind in ["pointerdown", "pointerup"] {
    expect places(entries, kinds: kind) == "300,36 196,132 150,232 335,232"
  }

  expect places(entries, kinds: "pointermove")
    == if keeps_traceless { "152,241 201,237 250,233 299,229 348,225 397,221" } else { "" }
  expect aimed_line(tab) == "3 clicks aimed at the middle"
  expect final_accounts(tab) == ["Ada · no email · 2 seats · 10 GB · admin"]
  expect text_in(tab, ".verdict") == "Identical"
}

test "the table, the JSON and Play tidied have the new places, and your edit has the old" {
  tab = open_aiming(recording_a())
  expect text_in(tab, ".output tbody td").contains("pointerdown|196, 132|1st click")
  tab.click("JSON")
  tab.click("Copy code")
  expect json.decode<List<Entry>>(tab.copied() else "") == download(tab)
  tab.click("Play tidied")
  wait(2s)
  expect tab.attribute(css("#form .pointer"), "style") == "translate: 335px 232px;"
  show_version(tab, "Your edit")
  expect tab.attribute(css("#form .pointer"), "style") == "translate: 398px 217px;"
}

test "the switch saves nothing, leaves nothing to undo, and is off after a reload" {
  tab = open_with(recording_a())
  before = download(tab)
  expect places(before, kinds: "pointerup") == "300,36 208,118 103,245 398,217"
  tab.click(switch)
  expect download(tab) != before and aimed_line(tab) != "" and tab.is_disabled("Undo")
  expect tab.stored(:local, "macro") == json.encode(Document.of(recording_a()).saved())
  tab.click(switch)
  expect download(tab) == before and aimed_line(tab) == ""
  tab.click(switch)
  tab.reload()
  expect not tab.is_checked(switch) and download(tab) == before
}

// A press on the corner of Add account, which is released at the last of these moves.
fn press_and_move(moves: [Point]) -> Macro {
  events = [Event { at: 1000, action: :button_down(Point { x: 272, y: 218 }) }]
    + moves.map(point => Event { at: 1050, action: :pointer_move(point) })
    + [Event { at: 1100, action: :button_up(moves[moves.size - 1]) }]
  Macro.of(events, 2000)
}

test "a click's moves go to the middle with it" {
  tab = open_aiming(press_and_move([Point { x: 280, y: 222 }, Point { x: 290, y: 230 }]))
  expect places(download(tab)) == "335,232 335,232 335,232 335,232"
  expect tab.texts(css(".findings li")) == ["1 click aimed at the middle"]
  expect final_accounts(tab) == ["No name · no email · 1 seat · 10 GB"]
}

test "a press that's released off its button stays where it was" {
  tab = open_aiming(press_and_move([Point { x: 260, y: 200 }]))
  expect places(download(tab)) == "272,218 260,200 260,200"
  expect aimed_line(tab) == "" and final_accounts(tab) == []
}

test "a pinned click is aimed, and keeps its Shift and its pin" {
  var script = Script()
  script.modifier_down(:shift)
  script.click_later(181, 147)
  script.modifier_up(:shift)
  script.click_later(131, 116)
  tab = open_aiming(script.macro())
  tab.click(css(`.edit-strip .clip[data-tip="Shift+Click on More seats"]`))
  tab.click("Pin")
  clicks = download(tab).filter(entry => entry.x is not none)
  expect places(clicks) == "196,132 196,132 116,132 116,132"
  expect clicks.map(entry => entry.modifiers?.join("+") else "") == ["Shift", "Shift", "", ""]
  expect text_in(tab, ".tidied-strip .pinned") == "More seats"
  expect final_accounts(tab) == []
  show_version(tab, "Tidied")
  expect text_in(tab, ".seats") == "10"
}

test "clicks and drags in a box and on the slider stay where they were" {
  var script = Script()
  script.click_later(300, 36)
  script.write("Ada King")
  script.click_later(124, 40, times: 2)
  script.write("Bea")
  script.wait(1000)
  script.drag(Point { x: 130, y: 170 }, Point { x: 210, y: 190 })
  script.press(:enter)
  tab = open_with(script.macro())
  before = download(tab)
  tab.click(switch)
  expect download(tab) == before and aimed_line(tab) == ""
  expect final_accounts(tab) == ["Bea King · no email · 1 seat · 50 GB"]
}

test "the sample has nothing to aim" {
  tab = open_tab("/")
  before = download(tab)
  tab.click(switch)
  expect download(tab) == before and aimed_line(tab) == ""
}

test "two quick clicks on opposite corners stay two clicks, with idle time removed or not" {
  presses = [(1000, Point { x: 272, y: 218 }), (1300, Point { x: 398, y: 246 })]
  tab = open_aiming(Macro.of(timed_clicks(presses), 2000))
  keeps_idle = each(false, true)
  if keeps_idle { tab.click("Remove idle time") }
  expect download(tab).filter_map(entry => entry.clicks.map(count => (entry.at, count)))
    == if keeps_idle { [(1000, 1), (1550, 1)] } else { [(60, 1), (610, 1)] }
  expect aimed_line(tab) == "2 clicks aimed at the middle"
}

test "the switch is under the other two at any width, and Tab and Space work it" {
  width = each(390, 900, 1360)
  tab = open_sample_at(width)
  [idle, traceless, aiming] =
    tab.bounding_boxes(css(".settings label")) else panic("three switches were expected")
  expect idle.y + idle.height <= traceless.y and traceless.y + traceless.height <= aiming.y
  expect [idle, traceless, aiming].all(box => box.x >= 0.0 and box.x + box.width <= F64(width))
  expect not tab.overflows_horizontally(css("html"))
  tab.press_in("Remove actions that left no trace", "tab")
  expect tab.is_focused(switch) and not tab.is_checked(switch)
  tab.press("space")
  expect tab.is_checked(switch) and tab.is_visible("Play")
}
