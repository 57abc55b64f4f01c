// Moves each click on one of the form's buttons to that button's middle.
import ./events { Event }
import ./layout { Part, part_at }
import ./macro { Macro }

pub fn aim(macro: Macro) -> Macro {
  targets = List.filled_by(macro.events.size, index => clicked_button(macro.events, index))
  Macro.of(moved_to_targets(macro.events, targets), macro.length)
}

// The button that this event presses, if it's released on the same one.
fn clicked_button(events: [Event], press: Size) -> Part? {
  :button_down(start) = events[press].action else return none
  release = try events[press + 1..].first_where(event => event.action is :button_up(_))
  part = try part_at(start)
  if part.is_button() and part_at(try release.action.point()) == part { part } else { none }
}

// `targets` has a button for each press that's to be aimed. Its moves and its release go with it.
fn moved_to_targets(events: [Event], targets: [Part?]) -> List<Event> {
  var moved = List<Event>(), target: Part? = none
  for index, event in events {
    if event.action is :button_down(_) { target = targets[index] }
    action = if target is some(part) { event.action.moved_to(part.middle()) } else { event.action }
    moved.push(Event { ..event, action })
    if event.action is :button_up(_) { target = none }
  }

  moved
}
