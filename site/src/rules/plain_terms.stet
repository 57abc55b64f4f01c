// What a double click is, in the brief's own terms. A claim that uses these doesn't rely on Context
// to say what an event means, so a mistake in Context can't hide in both the code and the claim.
import ./events { Event, Modifier }
import ./macro { Macro, depth, is_down }
import ./meaning { context_after, meaning_at }

part proofs/plain_terms

// The event at `second` is the next press of the button after the one at `first`.
pub spec fn are_next_clicks(events: [Event], first: Int, second: Int) -> Bool {
  0 <= first < second < events.size
    and events[first].action is :button_down(_)
    and events[second].action is :button_down(_)
    and every between in first + 1..second { events[between].action is not :button_down(_) }
}

pub spec fn is_double_click(first: Event, second: Event) -> Bool {
  (:button_down(a), :button_down(b)) = (first.action, second.action) else return false
  second.at - first.at <= 500 and -4 <= a.x - b.x <= 4 and -4 <= a.y - b.y <= 4
}

// The position of the last press of the button.
pub spec fn last_press_in(events: [Event]) -> Size? {
  events.find_last_where(event => event.action is :button_down(_))
}
