import ./helpers { Recordings }
import ./layout { Part }
import ./script { Script }

test "holds, clicks and drags become clips" {
  var script = Script()
  script.write("A ")
  script.hold(:named(:backspace), 2)
  script.glide(Part.name.middle())
  script.click(Part.name.middle(), times: 2)
  script.drag(Part.storage.point_at(20), Part.storage.point_at(90))
  script.click(Point { x: 3, y: 3 })
  clips = clips_of(script.macro())
  expect clips.map(clip => (clip.name(), clip.from, clip.to)) == [
    ("Shift", 0, 250),
    ("“A”", 100, 200),
    ("Space", 300, 400),
    ("Backspace held for 3 strokes", 450, 930),
    ("Click on Name", 1280, 1380),
    ("Double click on Name", 1430, 1530),
    ("Drag on Storage", 1580, 2080),
    ("Click on the background", 2130, 2230),
  ]
  expect hovers_of(script.macro()) == [(1030, 1280)]
}

test "every event is in one clip, or else is a hover" (recordings: Recordings) {
  macro = recordings.each_macro()
  (clips, hovers) = (clips_of(macro), hover_positions(macro))
  for index, event in macro.events {
    expect clips.count(clip => clip.has(index, event)) + hovers.count(hover => hover == index) == 1
  }
}
