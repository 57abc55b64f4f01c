// The check that every automatic cleanup has to pass. The search in traceless.stet only proposes.
import ./events { Event }
import ./form { final_form }
import ./macro { Macro }
import ./meaning { inputs, meaning_at }
import ./tighten { Pace, tighten }

// `macro` is `source` without some events, and `kept` says where in `source` each of the rest was.
pub type Cleaned {
  pub readonly source: Macro,
  pub readonly macro: Macro,
  pub readonly kept: List<Size>,
}
  // The form ends up identical.
  claim final_form(@macro) == final_form(@source)
  // What's left has the modifiers that it had, and no click has become a double click.
  claim is_picked_from(@macro.events, @source.events, @kept)

pub spec fn is_picked_from(events: [Event], source: [Event], kept: [Size]) -> Bool {
  kept.size == events.size and every i in 0..kept.size {
    kept[i] < source.size
      and events[i].action == source[kept[i]].action
      and meaning_at(events, i) == meaning_at(source, kept[i])
  }
}

pub fn Cleaned.new(source: Macro) -> Cleaned {
  claim identical(result.source, source) and identical(result.macro, source)

  Cleaned { source, macro: source, kept: List.filled_by(source.events.size, i => i) }
}

// Removes the events at these positions of `macro` if that's harmless, and says whether it was.
pub fn Cleaned.try_removing(edit self, positions: Set<Size>) -> ignorable Bool {
  claim identical(@source, old @source)
  claim result or identical(self, old self)

  staying = List.filled_by(@kept.size, i => Size(i)).filter(i => not positions.has(i))
  smaller = Macro.of(staying.map(i => @macro.events[i]), @macro.length)
  if not means_the_same(smaller.events, @macro.events, staying) { return false }
  if final_form(smaller) != final_form(@macro) { return false }
  (@macro, @kept) = (smaller, staying.map(i => @kept[i]))
  true
}

fn means_the_same(events: [Event], source: [Event], kept: [Size]) -> Bool {
  claim if result { is_picked_from(events, source, kept) }

  (now, before) = (inputs(events), inputs(source))
  if kept.size != events.size { return false }
  for i, position in kept {
    if events[i].action != source[position].action or now[i] != before[position] { return false }
  }

  true
}

// The macro that the page hands over. With no pace, its pauses are left as they are.
pub fn Cleaned.tidied(self, pace: Pace?) -> Macro {
  claim final_form(result) == final_form(@source)
  claim is_picked_from(result.events, @source.events, @kept)

  if pace is some(limit) { tighten(@macro, limit) } else { @macro }
}
