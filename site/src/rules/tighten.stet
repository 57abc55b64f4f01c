// Takes the waiting out of a macro, and changes nothing but its times.
import ./events { Action, Event, Millis, Modifier }
import ./macro { Macro, depth, has_same_actions, is_in_order, same_depths }
import ./meaning { Context, apart_time, context_after, inputs, is_within, meaning_at }
import ./plain_terms { are_next_clicks, is_double_click, last_click_in }

part promises

// The longest pause that's left between two events, in milliseconds.
pub type Pace = Int where 10 <= it <= 300

// A desktop may be more lenient than the form, and join two clicks that are this near.
const near_pixels = 16

// A drag is made of many small moves, which would crawl if each had a whole pause.
fn longest_pause(action: Action, pace: Pace) -> Millis {
  if action is :pointer_move(_) { pace / 4 } else { pace }
}

// The earliest that an event may come without being taken for part of the last click. `recorded`
// and `tightened` are its contexts in the two macros.
fn earliest_time(event: Event, recorded: Context, tightened: Context) -> Millis {
  :button_down(point) = event.action else return 0
  (some(was), some(now)) = (recorded.last_click, tightened.last_click) else return 0
  is_separate = recorded.clicks(event.at, point) == :single
  if not is_separate or not is_within(was.point, point, near_pixels) { return 0 }
  now.at + min(Int(event.at) - was.at, apart_time)
}

pub fn tighten(macro: Macro, pace: Pace) -> Macro {
  claim never panics
  claim has_same_actions(result.events, macro.events)

  // Each event has the modifiers that it had, and each click is as single or double as it was.
  claim every i in 0..macro.events.size {
    meaning_at(result.events, i) == meaning_at(macro.events, i)
  }

  // Each click waits for as long as it has to, which promises.stet spells out.
  claim every i in 0..macro.events.size { has_waited(result.events, macro.events, i) }

  // Nothing happens later than it did, and only a click waits for longer than the pace.
  claim every i in 0..macro.events.size { result.events[i].at <= macro.events[i].at }
  claim every i in 1..macro.events.size {
    result.events[i].at - result.events[i - 1].at <= pace
      or macro.events[i].action is :button_down(_)
  }

  var events = List<Event>(), recorded = Context {}, tightened = Context {}
  var recorded_time: Millis = 0, time: Millis = 0
  for index, event in macro.events {
    invariant has_same_actions(events, macro.events[..index]) and is_in_order(events)
    invariant recorded == context_after(macro.events[..index])
      and tightened == context_after(events)
    invariant recorded_time == (macro.events[..index].last()?.at else 0)
    invariant time == (events.last()?.at else 0) and time <= recorded_time
    invariant differ_by_tightening(recorded, recorded_time, tightened, time)
    invariant every i in 0..index { meaning_at(events, i) == meaning_at(macro.events, i) }
    invariant every i in 0..index { has_waited(events, macro.events, i) }

    time += min(event.at - recorded_time, longest_pause(event.action, pace))
    time = max(time, earliest_time(event, recorded, tightened))
    recorded_time = event.at

    moved = Event { ..event, at: time }
    recorded = recorded.after(event)
    tightened = tightened.after(moved)
    events.push(moved)
  }

  macro.retimed(events)
}

spec fn has_waited(tightened: [Event], recorded: [Event], index: Int) -> Bool {
  require 0 <= index < min(tightened.size, recorded.size)

  tightened[index].at >= earliest_time(
    recorded[index],
    context_after(recorded[..index]),
    context_after(tightened[..index]),
  )
}

// The two contexts differ only in that the last click came sooner, and no longer ago.
spec fn differ_by_tightening(
  recorded: Context,
  recorded_time: Int,
  tightened: Context,
  time: Int,
) -> Bool {
  recorded.modifiers == tightened.modifiers and match (recorded.last_click, tightened.last_click) {
    (none, none) => true
    (some(was), some(now)) => was.point == now.point
      and was.clicks == now.clicks
      and now.at <= was.at
      and 0 <= time - now.at <= recorded_time - was.at
    else => false
  }
}
