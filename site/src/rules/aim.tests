import ./cleaned { Cleaned }
import ./events { Action, Key, Point }
import ./form { final_form }
import ./helpers { clicks_at, clicks_in, times_of }
import ./macro { Builder }
import ./splice { set_pinned }

fn at(x: Int, y: Int) -> Point { Point { x, y } }

// The actions come 100 ms apart.
fn doing(actions: [Action]) -> Macro {
  var builder = Builder()
  for action in actions {
    builder.add(action)
    builder.wait(100)
  }

  builder.finish()
}

fn places_in(macro: Macro) -> List<Point> { macro.events.filter_map(event => event.action.point()) }

test "a click on any corner of a button goes to its middle, and one just outside stays" {
  (left, top, right, bottom, middle) = each(
    (100, 116, 131, 147, at(116, 132)),
    (180, 116, 211, 147, at(196, 132)),
    (100, 216, 199, 247, at(150, 232)),
    (270, 216, 399, 247, at(335, 232)),
  )
  (x, y) = (each(left - 1, left, right, right + 1), each(top - 1, top, bottom, bottom + 1))
  expected = if left <= x <= right and top <= y <= bottom { middle } else { at(x, y) }
  expect aim(doing([:button_down(at(x, y)), :button_up(at(x, y))]))
    == doing([:button_down(expected), :button_up(expected)])
}

test "a click's moves go with it, however far they wander, and the hovering around it stays" {
  macro = doing([
    :pointer_move(at(271, 217)), :button_down(at(272, 218)), :pointer_move(at(120, 36)),
    :pointer_move(at(290, 230)), :button_up(at(290, 230)), :pointer_move(at(291, 231)),
  ])
  expect places_in(aim(macro)) == [at(271, 217)] + List.filled(4, at(335, 232)) + [at(291, 231)]
}

test "a press stays unless it's released on the button that it began on" {
  (start, end) = each(
    (at(272, 218), at(260, 200)),
    (at(260, 200), at(272, 218)),
    (at(272, 218), at(199, 218)),
    (at(110, 22), at(130, 22)),
    (at(110, 70), at(110, 70)),
    (at(130, 170), at(210, 190)),
  )
  macro = doing([:button_down(start), :pointer_move(end), :button_up(end)])
  expect aim(macro) == macro
}

test "an interrupted press isn't aimed back onto its button" {
  macro = doing([:button_down(at(272, 218))])
  expect aim(macro) == macro and final_form(aim(macro)).accounts.is_empty()
}

// Shift goes down while the button is.
fn pinned_shift_click(point: Point) -> Macro {
  shift = Key.modifier(:shift)
  macro = doing([:button_down(point), :key_down(shift), :button_up(point), :key_up(shift)])
  set_pinned(macro, [0], true)
}

test "an aimed click keeps its time, its pin and the keys that come during it" {
  aimed = aim(pinned_shift_click(at(181, 147)))
  expect aimed == pinned_shift_click(at(196, 132)) and final_form(aimed).seats == 11
}

test "two clicks that would join at the middle get a pause, and slower ones don't" {
  (gap, aimed_gap) = each((80, 550), (300, 550), (500, 550), (501, 501), (2000, 2000))
  aimed = aim(Macro.of(clicks_at([(1000, at(272, 218)), (1000 + gap, at(398, 246))]), 5000))
  expect aimed.events == clicks_at([(1000, at(335, 232)), (1000 + aimed_gap, at(335, 232))])
  expect aimed.length == 5000 + aimed_gap - gap
}

test "a pause delays all that follows, so a later double click stays one" {
  presses = [(0, at(182, 118)), (200, at(210, 146)), (400, at(209, 145)), (600, at(182, 118))]
  aimed = aim(Macro.of(clicks_at(presses), 1000))
  expect places_in(aimed) == List.filled(8, at(196, 132))
  expect times_of(aimed) == [0, 80, 550, 630, 750, 830, 1300, 1380]
  expect clicks_in(aimed) == [:single, :single, :double, :single]
}

fn click(point: Point) -> List<Action> { [:button_down(point), :button_up(point)] }

fn slide_off(point: Point) -> List<Action> { [:button_down(point), :button_up(at(3, 3))] }

test "an aimed click doesn't join a press that slid off from the middle" {
  (edge, near_middle) = (click(at(272, 218)), slide_off(at(337, 230)))
  aimed = aim(doing(each(edge + near_middle, near_middle + edge)))
  expect times_of(aimed) == [0, 100, 550, 650] and places_in(aimed).count(p => p.x == 335) == 2
}

test "a run of clicks stays where it was if one of its presses can't be aimed" {
  (edge, stray) = (click(at(181, 120)), each(click(at(178, 120)), slide_off(at(182, 120))))
  macro = doing(each(edge + stray, stray + edge, edge + edge + edge + stray + edge + edge))
  expect aim(macro) == macro
}

test "half of a double click is aimed if that doesn't part it from the other" {
  aimed = aim(doing(click(at(202, 132)) + slide_off(at(200, 132))))
  expect aimed == doing(click(at(196, 132)) + slide_off(at(200, 132)))
}

test "clicks on opposite corners are tightened as clicks on the middle are" {
  (gap, tidied_gap) = each((300, 550), (520, 520), (2000, 550))
  macro = Macro.of(clicks_at([(0, at(272, 218)), (gap, at(398, 246))]), 5000)
  expect times_of(Cleaned(macro).tidied(20)) == [0, 20, 40, 60]
  expect times_of(Cleaned(macro).tidied(20, aims_clicks: true))
    == [0, 20, tidied_gap, tidied_gap + 20]
}
