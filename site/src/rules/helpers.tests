import ./clips { Clip, clips_of }
import ./events { Action, Event, Key, Millis, Modifier, NamedKey, Point }
import ./layout { Part }
import ./macro { Macro }
import ./meaning { Clicks, inputs }
import ./pins { set_pinned }
import ./script { Script }
import ./span { Span }

// Two messy recordings, for a test to generate. The moves crowd onto a few keys and spots, so that
// they often coincide, and the deeds reach every key and part that the form knows.
pub data Recordings { moves: List<(Pause, Move)>, deeds: List<(Pause, Deed)> }

// The test is run with each of the two.
pub fn Recordings.each_macro(self) -> Macro { each(macro_of(@moves), macro_of_deeds(@deeds)) }

pub type Finger = shift | control | letter | backspace | tab
pub type Spot = name | beside_name | admin | add
pub type Pause = instant | short | almost_double | long

pub type Move =
  | down(Finger)
  | repeat(Finger)
  | up(Finger)
  | tap(Finger)
  | press(Spot)
  | move(Spot)
  | lift(Spot)
  | click(Spot)

pub fn macro_of(moves: [(Pause, Move)]) -> Macro {
  performed(moves.map(((pause, move)) => (pause, actions_of(move))))
}

fn performed(bursts: [(Pause, List<Action>)]) -> Macro {
  var events = List<Event>(), at = 0
  for (pause, actions) in bursts {
    at += milliseconds(pause)
    for action in actions {
      events.push(Event { at, action })
      at += if pause == :instant { 0 } else { 20 }
    }
  }

  Macro.of(events, at + 100)
}

table milliseconds(pause: Pause) -> Int {
  :instant       => 0
  :short         => 60
  :almost_double => 461
  :long          => 900
}

fn actions_of(move: Move) -> List<Action> {
  match move {
    :down(finger) => [:key_down(key_of(finger))]
    :repeat(finger) => [:key_repeat(key_of(finger))]
    :up(finger) => [:key_up(key_of(finger))]
    :tap(finger) => [:key_down(key_of(finger)), :key_up(key_of(finger))]
    :press(spot) => [:button_down(point_of(spot))]
    :move(spot) => [:pointer_move(point_of(spot))]
    :lift(spot) => [:button_up(point_of(spot))]
    :click(spot) => [:button_down(point_of(spot)), :button_up(point_of(spot))]
  }
}

table key_of(finger: Finger) -> Key {
  :shift     => :modifier(:shift)
  :control   => :modifier(:control)
  :letter    => :character('a')
  :backspace => :named(:backspace)
  :tab       => :named(:tab)
}

table point_of(spot: Spot) -> Point {
  :name        => Point { x: 120, y: 36 }
  :beside_name => Point { x: 123, y: 36 }
  :admin       => Point { x: 120, y: 232 }
  :add         => Point { x: 340, y: 232 }
}

pub type Percent = Int where 0 <= it <= 100
pub type Letter = a | c | v | x | space | at_sign | accented | capital
pub type Stroke = named(NamedKey) | letter(Letter)
pub type Place = on(Part, Percent) | background

// Some deeds take several keys, since single ones would seldom get as far as the clipboard.
pub type Deed =
  | modifier_down(Modifier)
  | modifier_up(Modifier)
  | down(Stroke)
  | repeat(Stroke)
  | up(Stroke)
  | tap(Stroke)
  | hold(Stroke)
  | chord(Modifier, Stroke)
  | fill_in(is_email: Bool)
  | select_word
  | copy_all
  | paste
  | press(Place)
  | move(Place)
  | lift(Place)
  | click(Place)
  | double_click(Place)
  | drag(Part, Percent, Percent)

pub fn macro_of_deeds(deeds: [(Pause, Deed)]) -> Macro {
  performed(deeds.map(((pause, deed)) => (pause, deed.actions())))
}

fn Deed.actions(self) -> List<Action> {
  match self {
    :modifier_down(modifier) => [:key_down(:modifier(modifier))]
    :modifier_up(modifier) => [:key_up(:modifier(modifier))]
    :down(stroke) => [:key_down(stroke.key())]
    :repeat(stroke) => [:key_repeat(stroke.key())]
    :up(stroke) => [:key_up(stroke.key())]
    :tap(stroke) => tap(stroke.key())
    :hold(stroke) => around(stroke.key(), List.filled(3, Action.key_repeat(stroke.key())))
    :chord(modifier, stroke) => around(:modifier(modifier), tap(stroke.key()))
    :fill_in(is_email) => click(Part.middle(if is_email { :email } else { :name }))
      + ['a', 'b', ' ', 'c'].flat_map(character => tap(:character(character)))
    :select_word => around(:modifier(:alt), around(:modifier(:shift), tap(:named(:left))))
    :copy_all => around(:modifier(:control), tap(:character('a')) + tap(:character('c')))
    :paste => around(:modifier(:meta), tap(:character('v')))
    :press(place) => [:button_down(place.point())]
    :move(place) => [:pointer_move(place.point())]
    :lift(place) => [:button_up(place.point())]
    :click(place) => click(place.point())
    :double_click(place) => click(place.point()) + click(place.point())
    :drag(part, from, to) => {
      (start, end) = (Place.on(part, from).point(), Place.on(part, to).point())
      [:button_down(start), :pointer_move(part.middle()), :pointer_move(end), :button_up(end)]
    }
  }
}

fn around(key: Key, actions: [Action]) -> List<Action> {
  [Action.key_down(key)] + actions + [Action.key_up(key)]
}

fn tap(key: Key) -> List<Action> { around(key, []) }

pub fn click(point: Point) -> List<Action> { [:button_down(point), :button_up(point)] }

fn Stroke.key(self) -> Key {
  match self {
    :named(named) => :named(named)
    :letter(letter) => :character(character_of(letter))
  }
}

table character_of(letter: Letter) -> Char {
  :a        => 'a'
  :c        => 'c'
  :v        => 'v'
  :x        => 'x'
  :space    => ' '
  :at_sign  => '@'
  :accented => 'é'
  :capital  => 'A'
}

pub fn Place.point(self) -> Point {
  match self {
    :on(part, percent) => part.point_at((part.width - 1) * percent / 100)
    :background => Point { x: 3, y: 3 }
  }
}

// An event for each action, `gap` milliseconds apart.
pub fn spaced(actions: [Action], gap: Millis = 100, from: Millis = 0) -> List<Event> {
  List.filled_by(actions.size, i => Event { at: from + gap * i, action: actions[i] })
}

// A macro of those events, with the same gap after the last.
pub fn doing(actions: [Action], gap: Millis = 100) -> Macro {
  Macro.of(spaced(actions, gap: gap), gap * actions.size)
}

// Clicks at these times and places, each held for 80 ms.
pub fn timed_clicks(presses: [(Int, Point)]) -> List<Event> {
  presses.flat_map(((at, point)) => [
    Event { at, action: :button_down(point) },
    Event { at: at + 80, action: :button_up(point) },
  ])
}

// Spans begin and end on events, or just after them, since that's where a slip would show.
pub fn span_at_events(macro: Macro, a: u8, b: u8) -> Span {
  edges = [Millis(0), macro.length] + macro.events.flat_map(event => [event.at, event.at + 1])
  (from, to) = (edges[Int(a) % edges.size], edges[Int(b) % edges.size])
  Span { from: min(from, to), to: max(from, to) }
}

// Pins the clips that these drawn numbers pick, if there are any clips.
pub fn with_drawn_pins(macro: Macro, choices: [u8]) -> Macro {
  clips = clips_of(macro)
  if clips.is_empty() { return macro }
  set_pinned(macro, choices.map(choice => clips[Int(choice) % clips.size].first), true)
}

pub fn times_of(macro: Macro) -> List<Int> { macro.events.map(event => Int(event.at)) }

// The clips of the button, and of the keys that aren't modifiers.
pub fn presses_of(macro: Macro) -> List<Clip> {
  clips_of(macro).filter(clip => clip.kind != :modifier)
}

pub fn clicks_in(events: [Event]) -> List<Clicks> {
  inputs(events).filter_map(input => if input is :press(_, _, clicks) { clicks } else { none })
}

// She clicks Name, or else presses Tab, and then types "Ada", Tab, "a@x" and Enter.
pub fn typing_an_account(clicks_name: Bool = true) -> Macro {
  var script = Script()
  if clicks_name { script.click(Point { x: 300, y: 36 }) } else { script.press(:tab) }
  script.write("Ada")
  script.press(:tab)
  script.write("a@x")
  script.press(:enter)
  script.macro()
}

// Shift is down from 0 to 550, over "A" at 100, "B" at 250 and "C" at 400. "d" follows at 600.
pub fn shouting() -> Macro {
  var script = Script()
  script.modifier_down(:shift)
  script.write("abc")
  script.modifier_up(:shift)
  script.write("d")
  script.macro()
}

pub fn outline(macro: Macro) -> List<Text> {
  clips_of(macro).map(clip => "{clip.name()} {clip.from}-{clip.to}")
}
