// Moves each click on one of the form's buttons to that button's middle, and gives no click a new
// meaning by it.
import ./events { Action, Event, Millis }
import ./layout { Part, part_at }
import ./macro { Macro }
import ./meaning { Context, inputs, is_same_spot }
import ./tighten { apart_time }

pub fn aim(macro: Macro) -> Macro {
  moved = moved_to_targets(macro.events, targets_of(macro.events))
  (events, delay) = kept_apart(moved, macro.events)
  Macro.of(events, macro.length + delay)
}

// For each press that's to be aimed, its button.
fn targets_of(events: [Event]) -> List<Part?> {
  var targets = List.filled_by(events.size, index => clicked_button(events, index))

  // A press that can't be aimed holds back the other half of its double click, and that one may
  // hold back the next.
  pairs = double_clicks(events)
  while pairs.first_where(pair => would_part(events, targets, pair)) is some((first, second)) {
    (targets[first], targets[second]) = (none, none)
  }

  targets
}

// The button that this event presses, if it's released on the same one.
fn clicked_button(events: [Event], press: Size) -> Part? {
  :button_down(start) = events[press].action else return none
  release = try events[press + 1..].first_where(event => event.action is :button_up(_))
  part = try part_at(start)
  if part.is_button() and part_at(try release.action.point()) == part { part } else { none }
}

// The positions of the two presses of each double click. A triple click has two such pairs.
fn double_clicks(events: [Event]) -> List<(Size, Size)> {
  var pairs = List<(Size, Size)>(), last_press: Size = 0
  for index, input in inputs(events) {
    :press(_, _, clicks) = input else continue
    if clicks != :single { pairs.push((last_press, index)) }
    last_press = index
  }

  pairs
}

fn would_part(events: [Event], targets: [Part?], pair: (Size, Size)) -> Bool {
  first = aimed_at(events[pair.0].action, targets[pair.0])
  second = aimed_at(events[pair.1].action, targets[pair.1])
  (first, second) is (:button_down(a), :button_down(b)) and not is_same_spot(a, b)
}

fn aimed_at(action: Action, target: Part?) -> Action {
  if target is some(part) { action.moved_to(part.middle()) } else { action }
}

// A press takes its moves and its release with it.
fn moved_to_targets(events: [Event], targets: [Part?]) -> List<Event> {
  var moved = List<Event>(), target: Part? = none
  for index, event in events {
    if event.action is :button_down(_) { target = targets[index] }
    moved.push(Event { ..event, action: aimed_at(event.action, target) })
    if event.action is :button_up(_) { target = none }
  }

  moved
}

// Puts a pause before each click that would join the last one, and didn't where it was recorded.
// The second result is how long those pauses are in all.
fn kept_apart(moved: [Event], recorded: [Event]) -> (List<Event>, Millis) {
  var events = List<Event>(), context = Context {}, delay: Millis = 0
  for index, input in inputs(recorded) {
    var event = Event { ..moved[index], at: moved[index].at + delay }
    if input is :press(_, _, :single)
        and context.meaning(event) is not :press(_, _, :single)
        and context.last_click is some(last) {
      event.at = last.at + apart_time
      delay = event.at - moved[index].at
    }

    context = context.after(event)
    events.push(event)
  }

  (events, delay)
}
