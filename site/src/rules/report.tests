import ./events { Point }
import ./layout { Part }
import ./macro { Builder }
import ./sample { sample }
import ./script { Script }
import ./tighten { tighten }
import ./traceless { clean }

test "the sample's removals are named" {
  cleaned = clean(sample())
  expect removals(cleaned).map(removal => (removal.from, removal.text)) == [
    (2300, "“gn”, Backspace ×2"),
    (7100, "Click on Admin ×2"),
    (11_700, "Ctrl with no other key"),
  ]
  expect hovers_removed(cleaned) == 6 * 6
}

test "a run ends at a long pause, and between the keys and the pointer" {
  var script = Script()
  script.chord(:control, :character('s'))
  script.hold(:character('x'), 2)
  script.wait(2000)
  script.write("Hi")
  script.click(Part.name.middle())
  script.click(Part.email.middle())
  expect removals(clean(script.macro())).map(removal => removal.text)
    == ["Ctrl+s, “x” held for 3 strokes", "“Hi”", "Click on Name"]
}

test "a click counts as aimed once, if any of its events was moved" {
  (middle, edge) = (Part.add.middle(), Point { x: 272, y: 218 })
  places = [each(middle, edge), each(middle, edge), each(middle, edge)]
  var builder = Builder()
  builder.add(:key_down(:modifier(:shift)))
  builder.add(:button_down(places[0]))
  builder.add(:pointer_move(places[1]))
  builder.add(:button_up(places[2]))
  cleaned = clean(builder.finish())
  expect clicks_aimed(cleaned, cleaned.tidied(60, aims_clicks: true))
    == if places.has(edge) { 1 } else { 0 }
  expect clicks_aimed(cleaned, cleaned.tidied(60)) == 0
}

test "the sample's two clicks beside Admin's middle only count as aimed if they aren't removed" {
  (cleaned, count) = each((clean(sample()), 0), (Cleaned(sample()), 2))
  expect clicks_aimed(cleaned, cleaned.tidied(60, aims_clicks: true)) == count
}

test "the only wait in the tidied sample is between the two clicks on one button" {
  [wait] = waits(tighten(clean(sample()).macro, 60), 60) else panic("one wait was expected")
  expect wait.target == "More seats" and wait.span.length() == 550 - 60
}

test "hovering counts as idle" {
  var script = Script()
  script.glide(Part.name.middle())
  script.wait(100)
  script.click(Part.name.middle())
  script.wait(1000)
  expect idle_spans(script.macro()) == [Span { from: 0, to: 400 }, Span { from: 500, to: 1550 }]
}
