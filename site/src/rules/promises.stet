// The brief's rules for tightening, in its own terms. The claims on `tighten` rely on Context to
// say what an event means, and these don't, so a mistake in Context can't hide in both.
import ./events { Event, Modifier }
import ./macro { Macro, depth, is_down, same_depth }
import ./meaning { context_after, meaning_at }
import ./tighten { Pace, tighten }

// The event at `second` is the next press of the button after the one at `first`.
pub spec fn are_next_clicks(events: [Event], first: Int, second: Int) -> Bool {
  0 <= first < second < events.size
    and events[first].action is :button_down(_)
    and events[second].action is :button_down(_)
    and every between in first + 1..second { events[between].action is not :button_down(_) }
}

pub spec fn is_double_click(first: Event, second: Event) -> Bool {
  (:button_down(a), :button_down(b)) = (first.action, second.action) else return false
  second.at - first.at <= 500 and -4 <= a.x - b.x <= 4 and -4 <= a.y - b.y <= 4
}

// Tightening never turns two clicks into a double click, or a double click into two clicks.
pub proof fn clicks_keep_their_meaning(macro: Macro, pace: Pace, first: Size, second: Size) {
  require are_next_clicks(macro.events, first, second)
  claim is_double_click(tighten(macro, pace).events[first], tighten(macro, pace).events[second])
    == is_double_click(macro.events[first], macro.events[second])

  last_click_is(macro.events[..second], first)
  last_click_is(tighten(macro, pace).events[..second], first)
}

spec fn are_near(first: Event, second: Event) -> Bool {
  (:button_down(a), :button_down(b)) = (first.action, second.action) else return false
  -16 <= a.x - b.x <= 16 and -16 <= a.y - b.y <= 16
}

// Two separate clicks within 16 pixels are never brought nearer than 550 ms, or than they were if
// that's less.
pub proof fn near_clicks_stay_apart(macro: Macro, pace: Pace, first: Size, second: Size) {
  require are_next_clicks(macro.events, first, second)
  require are_near(macro.events[first], macro.events[second])
  require not is_double_click(macro.events[first], macro.events[second])
  claim tighten(macro, pace).events[second].at - tighten(macro, pace).events[first].at
    >= min(550, macro.events[second].at - macro.events[first].at)

  last_click_is(macro.events[..second], first)
  last_click_is(tighten(macro, pace).events[..second], first)
}

// At every event, the same modifier keys are down after tightening as before.
pub proof fn modifiers_stay_down(macro: Macro, pace: Pace, count: Size, modifier: Modifier) {
  require count <= macro.events.size
  claim depth(tighten(macro, pace).events[..count], :key(:modifier(modifier)))
    == depth(macro.events[..count], :key(:modifier(modifier)))

  same_depth(tighten(macro, pace).events[..count], macro.events[..count], :key(:modifier(modifier)))
}

// The modifiers that apply to an event are just those that have been pressed and not released.
pub proof fn modifiers_apply_while_down(macro: Macro, count: Size, modifier: Modifier) {
  require count <= macro.events.size
  claim context_after(macro.events[..count]).modifiers.has(modifier)
    == (depth(macro.events[..count], :key(:modifier(modifier))) == 1)

  if count > 0 { modifiers_apply_while_down(macro, count - 1, modifier) }
}

// The claims on tightening and on the cleanup say that each event's meaning is kept. That meaning
// has the event's own key or place, and just the modifiers that are down.
pub proof fn meaning_has_the_modifiers(macro: Macro, index: Size, modifier: Modifier) {
  require index < macro.events.size

  spec meaning = meaning_at(macro.events, index)
  claim match (macro.events[index].action, meaning) {
    (:key_down(:modifier(_)) | :key_repeat(:modifier(_)) | :key_up(_), _) => meaning == :nothing
    (:key_down(key) | :key_repeat(key), :stroke(meant, _)) => meant == key
    (:button_down(point), :press(meant, _, _)) => meant == point
    (:pointer_move(point), :move(meant, _)) => meant == point
    (:button_up(point), :lift(meant, _)) => meant == point
    else => false
  }

  claim if meaning != :nothing {
    meaning.modifiers().has(modifier) == is_down(macro.events[..index], :key(:modifier(modifier)))
  }

  modifiers_apply_while_down(macro, index, modifier)
}

// A press's meaning is a single click unless it makes a double click with the press before.
pub proof fn meaning_has_the_double_click(events: [Event], first: Size, second: Size) {
  require are_next_clicks(events, first, second)
  claim (meaning_at(events, second) is :press(_, _, :single))
    == not is_double_click(events[first], events[second])

  last_click_is(events[..second], first)
}

proof fn last_click_is(events: [Event], index: Size) {
  require index < events.size and events[index].action is :button_down(_)
  require every later in index + 1..events.size { events[later].action is not :button_down(_) }
  claim context_after(events).last_click is some(click)
    and click.at == events[index].at
    and events[index].action == :button_down(click.point)

  if index + 1 < events.size { last_click_is(events[..events.size - 1], index) }
}
