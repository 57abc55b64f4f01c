import ./helpers { clicks_in, timed_clicks }
import ./script { Script }

const spot = Point { x: 100, y: 100 }

test "a double click is two presses within 500 ms" {
  expect clicks_in(timed_clicks([(0, spot), (500, spot)])) == [:single, :double]
  expect clicks_in(timed_clicks([(0, spot), (501, spot)])) == [:single, :single]
}

test "a double click is two presses within 4 pixels" {
  expect clicks_in(timed_clicks([(0, spot), (9, Point { x: 104, y: 96 })])) == [:single, :double]
  expect clicks_in(timed_clicks([(0, spot), (9, Point { x: 95, y: 100 })])) == [:single, :single]
  expect clicks_in(timed_clicks([(0, spot), (9, Point { x: 100, y: 105 })])) == [:single, :single]
}

test "each click is timed from the one before" {
  expect clicks_in(timed_clicks([(0, spot), (400, spot), (800, spot), (1200, spot), (1800, spot)]))
    == [:single, :double, :triple, :triple, :single]
}

test "a modifier applies from its press to its release, and to nothing else" (modifier: Modifier) {
  var script = Script()
  script.chord(modifier, :named(:tab))
  script.press(:tab)
  [:nothing, :stroke(_, during), :nothing, :nothing, :stroke(_, after), :nothing] =
    inputs(script.macro().events) else panic("two strokes were expected")
  expect Modifier.all.filter(each => during.has(each)) == [modifier]
  expect after == Modifiers {}
}

test "each repeat of a held key is a stroke" {
  var script = Script()
  script.hold(:named(:backspace), 3)
  expect inputs(script.macro().events).count(input => input is :stroke(_, _)) == 4
}
