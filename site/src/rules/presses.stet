// The words in which the edits say which presses they keep. They go by which keys
// are down, and not by Context, so a mistake in Context can't hide in both an edit and its claim.
import ./clips { Clip }
import ./events { Action, Control, Event, Modifier }
import ./macro { adds_no_press, is_down, presses_non_modifier }
import ./meaning { Modifiers }
import ./plain_terms { are_next_clicks, is_double_click }

part proofs/presses

// A press of the button, or of a key that isn't a modifier.
pub spec data Press { action: Action, modifiers: Modifiers, is_pinned: Bool }

// `edited` has the presses that are at these positions of `source` and no others, in this order,
// each with its own key or place, its modifiers and its pin. A `removed` clip counts as never
// having been pressed.
pub spec fn plays(edited: [Event], source: [Event], positions: [Int], removed: Clip?) -> Bool {
  presses_in(edited) == presses_at(source, positions, removed)
}

pub spec fn presses_at(events: [Event], positions: [Int], removed: Clip?) -> [Press] {
  positions.flat_map(position => press_at(events, position, removed))
}

// Two clicks make a double click in `edited` only if the very same two made one in `source`.
pub spec fn joins_no_clicks(
  edited: [Event],
  source: [Event],
  positions: [Int],
  removed: Clip?,
) -> Bool {
  were_joined(clicks_among(edited), source, clicks_at(source, positions, removed))
}

pub spec fn clicks_among(events: [Event]) -> [Event] {
  events.filter(event => event.action is :button_down(_))
}

// Those of the positions that have a click.
pub spec fn clicks_at(events: [Event], positions: [Int], removed: Clip?) -> [Int] {
  positions.filter(i => events.get(i)?.action is some(:button_down(_)) and removed?.first != i)
}

// `origins` says where in `source` each of the clicks was.
pub spec fn were_joined(clicks: [Event], source: [Event], origins: [Int]) -> Bool {
  clicks.size == origins.size and every i in 1..clicks.size {
    if is_double_click(clicks[i - 1], clicks[i]) {
      are_next_clicks(source, origins[i - 1], origins[i])
        and is_double_click(source[origins[i - 1]], source[origins[i]])
    }
  }
}

pub spec fn presses_in(events: [Event]) -> [Press] {
  if events.is_empty() { return [] }
  presses_in(events[..events.size - 1]) + press_at(events, events.size - 1, none)
}

// The press at this position, if there is one.
pub spec fn press_at(events: [Event], position: Int, removed: Clip?) -> [Press] {
  event = events.get(position) else return []
  if not presses_non_modifier(event.action) or removed?.first == position { return [] }
  modifiers = Modifiers {
    control: is_held(events, position, :key(:modifier(:control)), removed),
    alt: is_held(events, position, :key(:modifier(:alt)), removed),
    shift: is_held(events, position, :key(:modifier(:shift)), removed),
    meta: is_held(events, position, :key(:modifier(:meta)), removed),
  }

  [Press { action: event.action, modifiers, is_pinned: event.is_pinned }]
}

// Whether the control is down just before the event at this position.
pub spec fn is_held(events: [Event], position: Int, control: Control, removed: Clip?) -> Bool {
  require 0 <= position <= events.size

  is_down(events[..position], control)
    and not (removed is some(clip)
      and clip.control == control
      and clip.first < position <= clip.last)
}
