// The cleanup replays a macro many times over, so a macro's size is limited to keep the page quick.
import ./macro { Macro }

pub const most_events = 3000
pub const longest_time = 600_000
pub const limits_text = "A macro can have {most_events.with_commas()} events, and last ten minutes."

pub fn is_within_limits(macro: Macro) -> Bool {
  macro.events.size <= most_events and macro.length <= longest_time
}
