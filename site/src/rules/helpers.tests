import ./events { Action, Event, Key, Point }
import ./macro { Macro }
import ./meaning { Clicks, inputs }

// A list of Moves is a messy recording. There are few of each thing, so that they often coincide.
pub type Finger = shift | control | letter | backspace | tab
pub type Spot = name | beside_name | admin | add
pub type Pause = instant | short | almost_double | long

pub type Move =
  | down(Finger)
  | repeat(Finger)
  | up(Finger)
  | tap(Finger)
  | press(Spot)
  | move(Spot)
  | lift(Spot)
  | click(Spot)

pub fn macro_of(moves: [(Pause, Move)]) -> Macro {
  var events = List<Event>(), at = 0
  for (pause, move) in moves {
    at += milliseconds(pause)
    for action in actions_of(move) {
      events.push(Event { at, action })
      at += if pause == :instant { 0 } else { 20 }
    }
  }

  Macro.of(events, at + 100)
}

table milliseconds(pause: Pause) -> Int {
  :instant       => 0
  :short         => 60
  :almost_double => 461
  :long          => 900
}

fn actions_of(move: Move) -> List<Action> {
  match move {
    :down(finger) => [:key_down(key_of(finger))]
    :repeat(finger) => [:key_repeat(key_of(finger))]
    :up(finger) => [:key_up(key_of(finger))]
    :tap(finger) => [:key_down(key_of(finger)), :key_up(key_of(finger))]
    :press(spot) => [:button_down(point_of(spot))]
    :move(spot) => [:pointer_move(point_of(spot))]
    :lift(spot) => [:button_up(point_of(spot))]
    :click(spot) => [:button_down(point_of(spot)), :button_up(point_of(spot))]
  }
}

table key_of(finger: Finger) -> Key {
  :shift     => :modifier(:shift)
  :control   => :modifier(:control)
  :letter    => :character('a')
  :backspace => :named(:backspace)
  :tab       => :named(:tab)
}

table point_of(spot: Spot) -> Point {
  :name        => Point { x: 120, y: 36 }
  :beside_name => Point { x: 123, y: 36 }
  :admin       => Point { x: 120, y: 232 }
  :add         => Point { x: 340, y: 232 }
}

pub fn times_of(macro: Macro) -> List<Int> { macro.events.map(event => Int(event.at)) }

pub fn clicks_in(macro: Macro) -> List<Clicks> {
  inputs(macro.events)
    .filter_map(input => if input is :press(_, _, clicks) { clicks } else { none })
}
