// A pin keeps a clip from the cleanup, with the form as it is at that clip's press.
import ./events { Event }
import ./macro { Macro, same_drags }

// Pins or unpins the presses at these positions.
pub fn set_pinned(macro: Macro, positions: [Size], is_pinned: Bool) -> Macro {
  claim result.length == macro.length and result.events.size == macro.events.size
  claim every i, event in macro.events {
    result.events[i] == if positions.has(i) { Event { ..event, is_pinned } } else { event }
  }

  var events = copy macro.events
  for position in positions { events[position].is_pinned = is_pinned }
  proof same_drags(events, macro.events)
  Macro.of(events, macro.length)
}
