import ./helpers { spaced }

const shift = Key.modifier(:shift)
const letter = Key.character('a')

fn mended(actions: [Action]) -> List<Action> {
  Macro.of(spaced(actions, gap: 10), 100).events.map(event => event.action)
}

test "sound events are kept as they are" {
  events = spaced(
    [:key_down(shift), :key_down(letter), :key_repeat(letter), :key_up(shift), :key_up(letter)],
    gap: 10,
  )
  expect Macro.of(events, 100).events == events
  expect Macro.of(events, 100).length == 100
}

test "a second press, and a repeat or a release with no press, are left out" {
  expect mended([:key_up(letter), :key_repeat(letter)]) == []
  expect mended([:key_down(letter), :key_down(letter), :key_up(letter), :key_up(letter)])
    == [:key_down(letter), :key_up(letter)]
}

test "what's still down at the end is released, the latest press first" {
  (start, end) = (Point { x: 5, y: 5 }, Point { x: 50, y: 9 })
  expect mended([:key_down(shift), :button_down(start), :pointer_move(end)])
    == [:key_down(shift), :button_down(start), :pointer_move(end), :button_up(end), :key_up(shift)]
}

// Edits that were saved before this rule can have such releases.
test "a drag is released where it has got to, and any other press where it says" {
  (middle, away) = (Point { x: 150, y: 9 }, Point { x: 50, y: 9 })
  for (y, moves, end) in [(36, 1, middle), (180, 1, middle), (232, 2, away), (5, 2, away)] {
    (press, move) = (Action.button_down(Point { x: 130, y }), Action.pointer_move(middle))
    expect mended([press, move, move, :button_up(away)])
      == [press] + [move].repeat(moves) + [Action.button_up(end)]
  }
}

test "time never runs backward" {
  events = [Event { at: 50, action: :key_down(letter) }, Event { at: 20, action: :key_up(letter) }]
  macro = Macro.of(events, 0)
  expect macro.events.map(event => event.at) == [50, 50] and macro.length == 51
}
