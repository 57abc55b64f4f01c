// How large a macro and a loop can be.
import ./macro { Macro }

// The cleanup replays a macro many times over, so a macro's size is limited to keep the page quick.
pub const most_events = 3000
pub const longest_time = 600_000
pub const limits_text = "A macro can have {most_events.with_commas()} events, and last ten minutes."

pub fn is_within_limits(macro: Macro) -> Bool {
  macro.events.size <= most_events and macro.length <= longest_time
}

// How many times a loop can play its selection, with values or without.
pub const most_turns = 50

pub type Turns = Int where 2 <= it <= most_turns, "Loop from 2 to 50 times."
