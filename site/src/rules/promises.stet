// The brief's rules for tightening, in plain terms. The claims on `tighten` rely on Context to say
// what an event means, and these don't, so a mistake in Context can't hide in both.
part of tighten

// Tightening never turns two clicks into a double click, or a double click into two clicks.
pub proof fn clicks_keep_their_meaning(macro: Macro, pace: Pace, first: Size, second: Size) {
  require are_next_clicks(macro.events, first, second)
  claim is_double_click(tighten(macro, pace).events[first], tighten(macro, pace).events[second])
    == is_double_click(macro.events[first], macro.events[second])

  last_click_in(macro.events[..second])
  last_click_in(tighten(macro, pace).events[..second])
}

spec fn are_near(first: Event, second: Event) -> Bool {
  (:button_down(a), :button_down(b)) = (first.action, second.action) else return false
  -16 <= a.x - b.x <= 16 and -16 <= a.y - b.y <= 16
}

// Two separate clicks within 16 pixels are never brought nearer than 550 ms, or than they were if
// that's less.
pub proof fn near_clicks_stay_apart(macro: Macro, pace: Pace, first: Size, second: Size) {
  require are_next_clicks(macro.events, first, second)
  require are_near(macro.events[first], macro.events[second])
  require not is_double_click(macro.events[first], macro.events[second])
  claim tighten(macro, pace).events[second].at - tighten(macro, pace).events[first].at
    >= min(550, macro.events[second].at - macro.events[first].at)

  last_click_in(macro.events[..second])
  last_click_in(tighten(macro, pace).events[..second])
}

// At every event, the same modifier keys are down after tightening as before.
pub proof fn modifiers_stay_down(macro: Macro, pace: Pace, count: Size, modifier: Modifier) {
  require count <= macro.events.size
  claim depth(tighten(macro, pace).events[..count], :key(:modifier(modifier)))
    == depth(macro.events[..count], :key(:modifier(modifier)))

  same_depths(tighten(macro, pace).events, macro.events)
}
