import ./events { Action, Key, Point }
import ./form { final_form }
import ./macro { Builder }
import ./splice { set_pinned }

fn at(x: Int, y: Int) -> Point { Point { x, y } }

// The actions come 100 ms apart.
fn doing(actions: [Action]) -> Macro {
  var builder = Builder()
  for action in actions {
    builder.add(action)
    builder.wait(100)
  }

  builder.finish()
}

fn places_in(macro: Macro) -> List<Point> { macro.events.filter_map(event => event.action.point()) }

test "a click on any corner of a button goes to its middle, and one just outside stays" {
  (left, top, right, bottom, middle) = each(
    (100, 116, 131, 147, at(116, 132)),
    (180, 116, 211, 147, at(196, 132)),
    (100, 216, 199, 247, at(150, 232)),
    (270, 216, 399, 247, at(335, 232)),
  )
  (x, y) = (each(left - 1, left, right, right + 1), each(top - 1, top, bottom, bottom + 1))
  expected = if left <= x <= right and top <= y <= bottom { middle } else { at(x, y) }
  expect aim(doing([:button_down(at(x, y)), :button_up(at(x, y))]))
    == doing([:button_down(expected), :button_up(expected)])
}

test "a click's moves go with it, however far they wander, and the hovering around it stays" {
  macro = doing([
    :pointer_move(at(271, 217)), :button_down(at(272, 218)), :pointer_move(at(120, 36)),
    :pointer_move(at(290, 230)), :button_up(at(290, 230)), :pointer_move(at(291, 231)),
  ])
  expect places_in(aim(macro)) == [at(271, 217)] + List.filled(4, at(335, 232)) + [at(291, 231)]
}

test "a press stays unless it's released on the button that it began on" {
  (start, end) = each(
    (at(272, 218), at(260, 200)),
    (at(260, 200), at(272, 218)),
    (at(272, 218), at(199, 218)),
    (at(110, 22), at(130, 22)),
    (at(110, 70), at(110, 70)),
    (at(130, 170), at(210, 190)),
  )
  macro = doing([:button_down(start), :pointer_move(end), :button_up(end)])
  expect aim(macro) == macro
}

test "an interrupted press isn't aimed back onto its button" {
  macro = doing([:button_down(at(272, 218))])
  expect aim(macro) == macro and final_form(aim(macro)).accounts.is_empty()
}

// Shift goes down while the button is.
fn pinned_shift_click(point: Point) -> Macro {
  shift = Key.modifier(:shift)
  macro = doing([:button_down(point), :key_down(shift), :button_up(point), :key_up(shift)])
  set_pinned(macro, [0], true)
}

test "an aimed click keeps its time, its pin and the keys that come during it" {
  aimed = aim(pinned_shift_click(at(181, 147)))
  expect aimed == pinned_shift_click(at(196, 132)) and final_form(aimed).seats == 11
}
