// What a macro is made of: keys, the pointer's button, and the things that happen to them.
import json { Json }

pub table Modifier | label: Str | web_name: Str {
  control          | "Ctrl"     | "Control"
  alt              | "Alt"      | "Alt"
  shift            | "Shift"    | "Shift"
  meta             | "Meta"     | "Meta"
}

// The keys that the practice form knows, apart from those that type a character.
pub table NamedKey | symbol: Str | web_name: Str {
  tab              | "⇥"         | "Tab"
  enter            | "↵"         | "Enter"
  backspace        | "⌫"         | "Backspace"
  delete           | "⌦"         | "Delete"
  left             | "←"         | "ArrowLeft"
  right            | "→"         | "ArrowRight"
  up               | "↑"         | "ArrowUp"
  down             | "↓"         | "ArrowDown"
  home             | "⇱"         | "Home"
  end              | "⇲"         | "End"
}

pub type Key = modifier(Modifier) | named(NamedKey) | character(Char)

// Anything that can be pressed, and so has to be released.
pub type Control = button | key(Key)

// A place on the practice form, in the form's own pixels, whatever size it's drawn at.
pub type Pixel = Int where 0 <= it <= 1000
pub data Point { x: Pixel, y: Pixel }

// A key's auto-repeat is recorded as events of its own, so the length of a hold means nothing.
pub type Action =
  | key_down(Key)
  | key_repeat(Key)
  | key_up(Key)
  | button_down(Point)
  | pointer_move(Point)
  | button_up(Point)

// Milliseconds, counted from the start of a macro.
pub type Millis = Size

// The cleanup leaves a press alone if it's pinned.
pub data Event is Json { at: Millis, action: Action, is_pinned: Bool = false }

pub fn Event.is_pinned_press(self) -> Bool { @is_pinned and @action.pressed() is not none }

pub fn Action.pressed(self) -> Control? {
  match self {
    :key_down(key) => :key(key)
    :button_down(_) => :button
    else => none
  }
}

pub fn Action.released(self) -> Control? {
  match self {
    :key_up(key) => :key(key)
    :button_up(_) => :button
    else => none
  }
}

pub fn Action.point(self) -> Point? {
  match self {
    :button_down(point) | :pointer_move(point) | :button_up(point) => point
    else => none
  }
}

// A key's action has no place, so it stays as it is.
pub fn Action.moved_to(self, point: Point) -> Action {
  match self {
    :button_down(_) => :button_down(point)
    :pointer_move(_) => :pointer_move(point)
    :button_up(_) => :button_up(point)
    else => self
  }
}

pub fn Control.is_modifier(self) -> Bool { self is :key(:modifier(_)) }

// A letter's key is known by what it types without Shift, so that cutting Shift changes its case.
// Any other key is known by what it typed when it was recorded, since layouts differ.
pub fn other_case(character: Char) -> Char {
  match character {
    'a'..='z' => Char(u32(character) - 32)
    'A'..='Z' => Char(u32(character) + 32)
    else => character
  }
}

// The control that an action is about. A move counts as the button's, since it may be in a drag.
pub fn Action.control(self) -> Control {
  match self {
    :key_down(key) | :key_repeat(key) | :key_up(key) => :key(key)
    else => :button
  }
}
