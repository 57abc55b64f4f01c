// An event doesn't say all that it means. Which modifiers apply to it, and whether a click is a
// double click, depend on the events before it. This file works that out, as a desktop would.
import ./events { Action, Event, Key, Millis, Modifier, Point, other_case }

// A press adds to the last click if it comes within this time and this distance of it.
const double_click_time = 500
const double_click_pixels = 4

// Two separate clicks are kept this far apart, which allows for a late timer.
pub const apart_time = double_click_time + 50

pub data Modifiers {
  control: Bool = false,
  alt: Bool = false,
  shift: Bool = false,
  meta: Bool = false,
}

pub fn Modifiers.has(self, modifier: Modifier) -> Bool {
  match modifier {
    :control => @control
    :alt => @alt
    :shift => @shift
    :meta => @meta
  }
}

// Ctrl with Alt is how some keyboards report AltGr, which types characters.
pub fn Modifiers.make_shortcut(self) -> Bool { @meta or (@control and not @alt) }

pub fn Modifiers.cased(self, character: Char) -> Char {
  if @shift { other_case(character) } else { character }
}

fn Modifiers.setting(self, modifier: Modifier, is_down: Bool) -> Modifiers {
  match modifier {
    :control => Modifiers { ..self, control: is_down }
    :alt => Modifiers { ..self, alt: is_down }
    :shift => Modifiers { ..self, shift: is_down }
    :meta => Modifiers { ..self, meta: is_down }
  }
}

// A fourth click in a row is another triple click.
pub table Clicks | label: Str {
  single         | "Click"
  double         | "Double click"
  triple         | "Triple click"
}

pub data Click { at: Millis, point: Point, clicks: Clicks }

// What an event means to the form. It has no time in it, since the form has no clock.
pub type Input =
  | stroke(Key, Modifiers)
  | press(Point, Modifiers, Clicks)
  | move(Point, Modifiers)
  | lift(Point, Modifiers)
  | nothing

pub fn Input.modifiers(self) -> Modifiers {
  match self {
    :stroke(_, held) | :press(_, held, _) | :move(_, held) | :lift(_, held) => held
    :nothing => Modifiers {}
  }
}

// The character that it types, if it isn't a shortcut.
pub fn Input.typed(self) -> Char? {
  :stroke(:character(character), held) = self else return none
  if held.make_shortcut() { none } else { held.cased(character) }
}

// Both across and down.
pub fn is_within(a: Point, b: Point, pixels: Int) -> Bool {
  (Int(a.x) - b.x).abs() <= pixels and (Int(a.y) - b.y).abs() <= pixels
}

pub fn is_same_spot(a: Point, b: Point) -> Bool { is_within(a, b, double_click_pixels) }

// All that earlier events contribute to the meaning of the next one.
pub data Context { modifiers: Modifiers = Modifiers {}, last_click: Click? = none }

// What kind of click a press at this time and place would be.
pub fn Context.clicks(self, at: Millis, point: Point) -> Clicks {
  last = @last_click else return :single
  if Int(at) - last.at > double_click_time or not is_same_spot(last.point, point) { return :single }
  if last.clicks == :single { :double } else { :triple }
}

pub fn Context.meaning(self, event: Event) -> Input {
  match event.action {
    :key_down(:modifier(_)) | :key_repeat(:modifier(_)) | :key_up(_) => :nothing
    :key_down(key) | :key_repeat(key) => :stroke(key, @modifiers)
    :button_down(point) => :press(point, @modifiers, @clicks(event.at, point))
    :pointer_move(point) => :move(point, @modifiers)
    :button_up(point) => :lift(point, @modifiers)
  }
}

pub fn Context.after(self, event: Event) -> Context {
  match event.action {
    :key_down(:modifier(modifier)) => Context {
      ..self,
      modifiers: @modifiers.setting(modifier, true),
    }
    :key_up(:modifier(modifier)) => Context {
      ..self,
      modifiers: @modifiers.setting(modifier, false),
    }
    :button_down(point) => {
      Context {
        ..self,
        last_click: Click { at: event.at, point, clicks: @clicks(event.at, point) },
      }
    }
    else => self
  }
}

pub spec fn context_after(events: [Event]) -> Context {
  last = events.last() else return Context {}
  context_after(events[..events.size - 1]).after(last)
}

pub spec fn meaning_at(events: [Event], index: Int) -> Input {
  require 0 <= index < events.size

  context_after(events[..index]).meaning(events[index])
}

// The meaning of each event.
pub fn inputs(events: [Event]) -> List<Input> {
  claim result.size == events.size
  claim every i in 0..events.size { result[i] == meaning_at(events, i) }

  var context = Context {}, found = List<Input>()
  for index, event in events {
    invariant context == context_after(events[..index])

    found.push(context.meaning(event))
    context = context.after(event)
  }

  found
}
