const shift = Key.modifier(:shift)
const letter = Key.character('a')

fn timed(actions: [Action]) -> List<Event> {
  List.filled_by(actions.size, i => Event { at: 10 * i, action: actions[i] })
}

fn mended(actions: [Action]) -> List<Action> {
  Macro.of(timed(actions), 100).events.map(event => event.action)
}

test "sound events are kept as they are" {
  events = timed([
    :key_down(shift),
    :key_down(letter),
    :key_repeat(letter),
    :key_up(shift),
    :key_up(letter),
  ])
  expect Macro.of(events, 100).events == events
  expect Macro.of(events, 100).length == 100
}

test "a second press, and a repeat or a release with no press, are left out" {
  expect mended([:key_up(letter), :key_repeat(letter)]) == []
  expect mended([:key_down(letter), :key_down(letter), :key_up(letter), :key_up(letter)])
    == [:key_down(letter), :key_up(letter)]
}

test "what's still down at the end is released, the latest press first" {
  (start, end) = (Point { x: 5, y: 5 }, Point { x: 50, y: 9 })
  expect mended([:key_down(shift), :button_down(start), :pointer_move(end)])
    == [:key_down(shift), :button_down(start), :pointer_move(end), :button_up(end), :key_up(shift)]
}

test "time never runs backward" {
  events = [Event { at: 50, action: :key_down(letter) }, Event { at: 20, action: :key_up(letter) }]
  macro = Macro.of(events, 0)
  expect macro.events.map(event => event.at) == [50, 50] and macro.length == 51
}
