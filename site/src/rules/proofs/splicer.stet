// The lemmas that a Splicer's claims rest on.
part of splicer

// The builder has just the modifiers down that the source has at this position, and nothing else
// that the source hasn't. So whatever the source presses next, the builder can press too.
spec fn can_follow_source(built: [Event], source: [Event], position: Int, skipped: Clip?) -> Bool {
  0 <= position <= source.size and every control: Control {
    if control.is_modifier() {
      is_down(built, control) == is_held(source, position, control, skipped)
    } else {
      not is_down(built, control) or is_held(source, position, control, skipped)
    }
  }
}

// The context has the time and place of the last of these clicks.
spec fn remembers(context: Context, clicks: [Event]) -> Bool {
  match (context.last_click, clicks.last()) {
    (none, none) => true
    (some(click), some(event)) => event.at == click.at and event.action == :button_down(click.point)
    else => false
  }
}

spec fn are_meanings(meanings: [Input], events: [Event]) -> Bool {
  meanings.size == events.size
    and every i in 0..events.size { meanings[i] == meaning_at(events, i) }
}

proof fn untouched_stays(events: [Event], from: Int, to: Int, control: Control) {
  require 0 <= from <= to <= events.size
  require every i in from..to { not begins_or_ends(events[i], control) }
  claim depth(events[..to], control) == depth(events[..from], control)

  if to > from { untouched_stays(events, from, to - 1, control) }
}

proof fn down_throughout(macro: Macro, clip: Clip, position: Int) {
  require clip.is_in(macro)
  claim if clip.first < position <= clip.last { is_down(macro.events[..position], clip.control) }

  if clip.first + 1 < position <= clip.last { down_throughout(macro, clip, position - 1) }
}
