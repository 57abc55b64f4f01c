import ./events { Point }
import ./helpers { Recordings, clicks_in, times_of }
import ./script { Script }

const spot = Point { x: 100, y: 100 }

fn two_clicks(pause: Millis, second: Point) -> Macro {
  var script = Script()
  script.click(spot)
  script.wait(pause)
  script.click(second)
  script.macro()
}

test "long pauses shrink to the pace, and short ones stay" {
  var script = Script()
  script.wait(3000)
  script.write("ab")
  script.wait(3000)
  tight = tighten(script.macro(), 60)
  expect times_of(tight) == [60, 120, 170, 230] and tight.length == 231
}

test "two clicks on one spot stay two clicks" {
  tight = tighten(two_clicks(2000, spot), 20)
  expect times_of(tight) == [0, 20, 550, 570]
  expect clicks_in(tight.events) == [:single, :single]
}

test "clicks that were only just separate aren't pushed further apart" {
  expect times_of(tighten(two_clicks(351, spot), 20)) == [0, 20, 501, 521]
}

test "a double click, and clicks in two places, don't wait" {
  expect times_of(tighten(two_clicks(350, spot), 20)) == [0, 20, 40, 60]
  expect times_of(tighten(two_clicks(2000, Point { x: 117, y: 100 }), 20)) == [0, 20, 40, 60]
}

test "separate clicks wait just if they're within 16 pixels, both across and down" {
  offsets = [-17, -16, -5, 0, 5, 16, 17]
  (across, down, gap) = (each(offsets), each(offsets), each(150, 500, 501, 549, 550, 551))
  is_double = across == 0 and down == 0 and gap <= 500
  is_near = across.abs() != 17 and down.abs() != 17
  tight = tighten(two_clicks(gap - 150, Point { x: 100 + across, y: 100 + down }), 20)
  expect tight.events[2].at == if is_near and not is_double { min(gap, 550) } else { 40 }
}

test "keys typed between two clicks count toward keeping them apart" {
  var script = Script()
  script.click(spot)
  script.write("abc")
  script.click(spot)
  expect times_of(tighten(script.macro(), 20)) == [0, 20, 40, 60, 80, 100, 120, 140, 550, 570]
}

test "tightening twice is the same as once" (recordings: Recordings, pace: Pace) {
  macro = recordings.each_macro()
  once = tighten(macro, pace)
  expect tighten(once, pace) == once
  expect inputs(once.events) == inputs(macro.events)
}
