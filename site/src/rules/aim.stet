// Moves each click on one of the form's buttons to that button's middle, and gives no click a new
// meaning by it.
import ./events { Action, Event, Millis }
import ./form { Form, form_after }
import ./layout { Part, part_at }
import ./macro {
  Macro, dragged_to, drags_can_be_performed, is_down, is_in_order, needs_no_mending, same_depths,
}
import ./meaning { Context, Input, apart_time, context_after, inputs, is_same_spot, meaning_at }
import ./plain_terms {
  are_next_clicks, is_double_click, last_click_in, last_press_in, meaning_has_the_double_click,
}

part proofs/aim

// The events at `press` and `release` are a press and its release, both on this button.
spec fn is_click(events: [Event], press: Int, release: Int, button: Part) -> Bool {
  0 <= press < release < events.size
    and button.is_button()
    and events[press].action is :button_down(start)
    and part_at(start) == button
    and events[release].action is :button_up(end)
    and part_at(end) == button
    and every i in press..release { events[i].action is not :button_up(_) }
}

spec fn is_in_double_click(events: [Event], press: Int) -> Bool {
  any other in 0..events.size {
    are_joined(events, other, press) or are_joined(events, press, other)
  }
}

spec fn are_joined(events: [Event], first: Int, second: Int) -> Bool {
  are_next_clicks(events, first, second) and is_double_click(events[first], events[second])
}

// Each event has the kind, the key and the pin that it had.
pub spec fn differ_only_in_place(events: [Event], recorded: [Event]) -> Bool {
  events.size == recorded.size and every i in 0..events.size {
    events[i].is_pinned == recorded[i].is_pinned
      and is_same_but_for_place(events[i].action, recorded[i].action)
  }
}

pub spec fn is_same_but_for_place(a: Action, b: Action) -> Bool {
  a == if a.point() is some(point) { b.moved_to(point) } else { b }
}

// The event at `index` is in a click, and `action` is that event's at the button's middle.
spec fn is_at_middle(action: Action, events: [Event], index: Int) -> Bool {
  require 0 <= index < events.size

  any press in 0..=index {
    any release in index..events.size {
      any button: Part {
        is_click(events, press, release, button)
          and action == events[index].action.moved_to(button.middle())
      }
    }
  }
}

// The two have the same key, modifiers and kind of click, and may differ only in their places.
pub spec fn mean_alike(a: Input, b: Input) -> Bool {
  match (a, b) {
    (:press(_, held, clicks), :press(_, other, other_clicks)) =>
      held == other and clicks == other_clicks
    (:move(_, held), :move(_, other)) | (:lift(_, held), :lift(_, other)) => held == other
    else => a == b
  }
}

pub fn aim(macro: Macro) -> Macro {
  spec recorded = macro.events
  claim differ_only_in_place(result.events, recorded)

  // An event only moves if it's in a click on a button, and then it goes to that button's middle.
  claim every i in 0..recorded.size {
    result.events[i].action == recorded[i].action
      or is_at_middle(result.events[i].action, recorded, i)
  } by {
    target_is_clicked(recorded, targets_of(recorded), i)
  }

  // A click that's no part of a double click does go there, with all of its events.
  claim every press in 0..recorded.size {
    every release in 0..recorded.size {
      every button: Part {
        if is_click(recorded, press, release, button) and not is_in_double_click(recorded, press) {
          every i in press..=release {
            result.events[i].action == recorded[i].action.moved_to(button.middle())
          }
        }
      }
    }
  } by {
    if is_click(recorded, press, release, button) {
      target_lasts(macro, targets_of(recorded), press, release)
    }
  }

  // No click changes its meaning, and the form is the same after every event.
  claim every i in 0..recorded.size {
    mean_alike(meaning_at(result.events, i), meaning_at(recorded, i))
  }

  claim every count in 0..=recorded.size {
    form_after(inputs(result.events)[..count]) == form_after(inputs(recorded)[..count])
  } by {
    same_form(inputs(result.events), inputs(recorded), recorded, targets_of(recorded), count)
  }

  // The same pairs of presses make double clicks. This doesn't rely on Context to say which do.
  claim every first in 0..recorded.size {
    every second in 0..recorded.size {
      are_joined(result.events, first, second) == are_joined(recorded, first, second)
    }
  } by {
    if are_next_clicks(recorded, first, second) {
      meaning_has_the_double_click(recorded, first, second)
      meaning_has_the_double_click(result.events, first, second)
    }
  }

  targets = targets_of(macro.events)
  moved = moved_to_targets(macro.events, targets)
  (events, delay) = kept_apart(moved, macro.events)
  proof drags_stay(events, recorded, targets, events.size)
  proof is_still_a_macro(events, macro, macro.length + delay)
  prove every i in 0..recorded.size {
    is_aimed_input(meaning_at(events, i), meaning_at(recorded, i), target_at(recorded, targets, i))
  } by {
    is_on_its_target(recorded, targets, i)
  }

  Macro.of(events, macro.length + delay)
}

// For each press that's to be aimed, its button.
fn targets_of(events: [Event]) -> List<Part?> {
  claim terminates
  claim are_clicked(result, events)
  claim every press in 0..events.size {
    result[press] == clicked_button(events, press) or is_in_double_click(events, press)
  }

  claim every first in 0..events.size {
    every second in 0..events.size {
      if are_joined(events, first, second) { not would_part(events, result, (first, second)) }
    }
  }

  var targets = List.filled_by(events.size, index => clicked_button(events, index))

  // A press that can't be aimed holds back the other half of its double click, and that one may
  // hold back the next.
  pairs = double_clicks(events)
  while pairs.first_where(pair => would_part(events, targets, pair)) is some((first, second)) {
    decreases targets.count(target => target is not none)
    invariant are_clicked(targets, events)
    invariant every press in 0..events.size {
      targets[press] == clicked_button(events, press) or is_in_double_click(events, press)
    }

    (targets[first], targets[second]) = (none, none)
  }

  targets
}

// The button that this event presses, if it's released on the same one.
fn clicked_button(events: [Event], press: Size) -> Part? {
  proved require press < events.size

  :button_down(start) = events[press].action else return none
  release = try events[press + 1..].first_where(event => event.action is :button_up(_))
  part = try part_at(start)
  if part.is_button() and part_at(try release.action.point()) == part { part } else { none }
}

// The positions of the two presses of each double click. A triple click has two such pairs.
fn double_clicks(events: [Event]) -> List<(Size, Size)> {
  claim every pair: (Size, Size) { result.has(pair) == are_joined(events, pair.0, pair.1) }

  var pairs = List<(Size, Size)>(), last_press: Size = 0
  for index, input in inputs(events) {
    invariant every pair: (Size, Size) {
      pairs.has(pair) == (pair.1 < index and are_joined(events, pair.0, pair.1))
    }

    invariant last_press == (last_press_in(events[..index]) else 0)

    proof last_click_in(events[..index])
    :press(_, _, clicks) = input else continue
    if clicks != :single { pairs.push((last_press, index)) }
    last_press = index
  }

  pairs
}

fn would_part(events: [Event], targets: [Part?], pair: (Size, Size)) -> Bool {
  first = aimed_at(events[pair.0].action, targets[pair.0])
  second = aimed_at(events[pair.1].action, targets[pair.1])
  (first, second) is (:button_down(a), :button_down(b)) and not is_same_spot(a, b)
}

fn aimed_at(action: Action, target: Part?) -> Action {
  if target is some(part) { action.moved_to(part.middle()) } else { action }
}

// A press takes its moves and its release with it.
fn moved_to_targets(events: [Event], targets: [Part?]) -> List<Event> {
  proved require targets.size == events.size
  claim result.size == events.size and every i, event in events {
    result[i] == Event { ..event, action: aimed_at(event.action, target_at(events, targets, i)) }
  }

  var moved = List<Event>(), target: Part? = none
  for index, event in events {
    invariant target == target_before(events, targets, index)

    if event.action is :button_down(_) { target = targets[index] }
    moved.push(Event { ..event, action: aimed_at(event.action, target) })
    if event.action is :button_up(_) { target = none }
  }

  moved
}

// Puts a pause before each click that would join the last one, and didn't where it was recorded.
// The second result is how long those pauses are in all.
fn kept_apart(moved: [Event], recorded: [Event]) -> (List<Event>, Millis) {
  proved require differ_only_in_place(moved, recorded) and is_in_order(recorded)
  proved require every i in 0..moved.size { moved[i].at == recorded[i].at }
  proved require every first in 0..moved.size {
    every second in 0..moved.size {
      if are_joined(recorded, first, second) { is_double_click(moved[first], moved[second]) }
    }
  }

  claim is_delayed(result.0, moved, result.1)
  claim every i in 0..moved.size { mean_alike(meaning_at(result.0, i), meaning_at(recorded, i)) }

  var events = List<Event>(), context = Context {}, delay: Millis = 0
  for index, input in inputs(recorded) {
    invariant is_delayed(events, moved[..index], delay) and context == context_after(events)
    invariant differ_by_aiming(context, context_after(recorded[..index]), delay)
    invariant every i in 0..index { mean_alike(meaning_at(events, i), meaning_at(recorded, i)) }

    proof last_click_in(events)
    proof last_click_in(recorded[..index])
    var event = Event { ..moved[index], at: moved[index].at + delay }
    if input is :press(_, _, :single)
        and context.meaning(event) is not :press(_, _, :single)
        and context.last_click is some(last) {
      event.at = last.at + apart_time
      delay = event.at - moved[index].at
    }

    context = context.after(event)
    events.push(event)
  }

  (events, delay)
}
