import test_tabs { becomes_true, css, open_tab, wait }
import ../pages {
  download, keys_in, name_in, open_with, scrub, selection_in, show_version, text_in,
}
import ../rules/events { Point }
import ../rules/helpers { timed_clicks }
import ../rules/layout { Part }
import ../rules/listing { as_json }
import ../rules/macro { Macro }
import ../rules/script { Script }

with test_tabs

// The sample has 41 clips, 6 moves in its drag and 36 other moves. Seven clips leave no trace.
test "the figures and the findings say what was tidied" {
  tab = open_tab("/")

  // There are 45 pauses of 60 ms, 22 of 50 ms, six moves of 15 ms, and a wait of 490 ms.
  expect text_in(tab, ".figure") == "14.80 s → 4.38 s|124 → 74"
  expect tab.texts(css(".findings p")) == [
    "“gn”, Backspace ×2",
    "Click on Admin ×2",
    "Ctrl with no other key",
    "36 pointer moves with the button up",
    "Waits 0.49 s to avoid a double click on More seats",
  ]
  expect text_in(tab, ".edit-strip .removed") == "Ctrl|g|n|⌫|⌫|Admin|Admin"
  expect tab.texts(css(".tidied-strip .lane-keys .clip")).join("") == "Ada␣King⇥qa@ex.devzBea↵"
  expect tab.count(css(".ribbons path")) == 23 + 7 and tab.count(css(".wait")) == 1
}

// This is README.md's example.
test "cutting the sample's stray z gives the figures, the verdict and the list" {
  tab = open_tab("/")
  tab.click(css(".edit-strip .clip", text: "z"))
  tab.click("Cut")
  expect text_in(tab, ".summary dl :is(dt, dd)")
    == "Length|14.80 s → 4.26 s|Events|122 → 72|Final form|3 changes"
  expect as_json(download(tab)).lines()[..4] == [
    `[`,
    `  {"at":60,"type":"pointerdown","x":250,"y":36,"clicks":1},`,
    `  {"at":120,"type":"pointerup","x":250,"y":36},`,
    `  {"at":180,"type":"keydown","key":"Shift"},`,
  ]
}

test "each kind of tidying can be turned off" {
  tab = open_tab("/")
  expect tab.count(css(".idle")) == 15
  tab.click("Remove idle time")
  expect text_in(tab, ".figure") == "14.80 s → 14.80 s|124 → 74"
  expect tab.count(css(".idle, .wait, .guarded")) == 0 and tab.is_disabled("Longest pause")
  tab.click("Remove actions that left no trace")
  expect text_in(tab, ".figure") == "14.80 s → 14.80 s|124 → 124"
  expect tab.count(css(".removed")) == 0 and tab.is_visible("No actions were removed.")
}

test "at the fastest pace, the two clicks still add two seats and the double click still selects" {
  tab = open_tab("/")
  tab.type("Longest pause", "10")

  // There are 67 pauses of 10 ms, six moves of 2 ms, and a wait of 540 ms.
  expect text_in(tab, ".figure") == "14.80 s → 1.22 s|124 → 74"
  tab.click("Play tidied")
  wait(2s)
  expect text_in(tab, ".clock") == "1.22 s of 1.22 s"
  expect text_in(tab, ".accounts li > *")
    == "Ada King|qa@ex.devz · 3 seats · 50 GB|Bea King|qa@ex.devz · 3 seats · 50 GB"
}

test "two clicks that are nearly on one spot are kept apart, and the page shows the wait" {
  (first_x, second_x, second_at, second_row, shown_wait) = each<(Int, Int, Int, Str, Str?)>(
    (184, 200, 3000, "610|pointerdown|200, 132|1st click", "0.49 s"),
    (184, 201, 3000, "180|pointerdown|201, 132|1st click", none),
    (190, 195, 1300, "360|pointerdown|195, 132|1st click", "0.24 s"),
    (190, 193, 1300, "180|pointerdown|193, 132|2nd click", none),
  )
  events =
    timed_clicks([(1000, Point { x: first_x, y: 132 }), (second_at, Point { x: second_x, y: 132 })])
  tab = open_with(Macro.of(events, 4000))
  expect text_in(tab, ".output tbody td").starts_with("60|pointerdown|{first_x}, 132|1st click|")
  expect tab.texts(css(".output tbody td"))[8..12].join("|") == second_row
  expect text_in(tab, ".guarded")
    == (shown_wait.map(time => "Waits {time} to avoid a double click on More seats") else "")
  expect tab.count(css(".wait")) == tab.count(css(".guarded"))
  show_version(tab, "Tidied")
  expect text_in(tab, ".seats") == "3"
}

test "switching versions keeps the moment" {
  tab = open_tab("/")
  scrub(tab, 12_750)
  show_version(tab, "Tidied")
  expect selection_in(tab) == "Ada" and tab.count(css(".tidied-strip .playhead")) == 1
  show_version(tab, "Your edit")
  expect text_in(tab, ".clock") == "12.70 s of 14.80 s"
}

test "a pin protects the form as it was at that press, whether Pin or Keep made it" {
  var script = Script()
  script.click(Part.name.middle())
  script.write("drx")
  script.press(:backspace)
  script.write("aft")
  script.wait(2000)
  script.chord(:control, :character('s'))
  script.wait(2000)
  script.chord(:control, :character('a'))
  script.write("final")
  tab = open_with(script.macro())
  expect keys_in(tab, "tidied") == "final" and text_in(tab, ".verdict") == "Identical"
  if each("Pin", "Keep") == "Pin" {
    tab.click(css(".edit-strip .clip", text: "s"))
    tab.click("Pin")
  } else {
    tab.click("Keep Ctrl+s at 3.20 s")
  }

  expect keys_in(tab, "tidied") == "draftsafinal" and text_in(tab, ".verdict") == "Identical"
  expect text_in(tab, ".tidied-strip .caption") == "Ctrl|Ctrl|Name"
}

test "a finding leads to its place in the edit" {
  tab = open_tab("/")
  tab.click("at 2.30 s")
  expect name_in(tab) == "Ada Kig"
}

test "a long list of findings can be scrolled from the keyboard" {
  var script = Script()
  for _ in 0..20 {
    script.click(Part.more.middle())
    script.wait(900)
  }

  tab = open_with(script.macro())
  (list, last) = (css(".findings"), css(".findings li:last-child"))
  expect not tab.bounding_box(last).overlaps(tab.bounding_box(list))
  tab.press_in("Play tidied", "tab")
  tab.press("end")
  expect becomes_true(2s, () => tab.bounding_box(last).overlaps(tab.bounding_box(list)))
}

test "a ribbon joins a clip to the same clip below" {
  tab = open_tab("/")
  ribbon = tab.bounding_box(css(".ribbons .tone-drag"))
  [above, below] = tab.bounding_boxes(css(".tone-drag .clip")) else panic("two drags were expected")
  expect (ribbon.x - min(above.x, below.x)).abs() < 1.5
  expect (ribbon.x + ribbon.width - max(above.x + above.width, below.x + below.width)).abs() < 1.5
}
