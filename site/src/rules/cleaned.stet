// The check that every automatic cleanup has to pass. The search in traceless.stet only proposes.
import ./aim { aim, is_same_but_for_place, mean_alike }
import ./events { Control, Event }
import ./form { Form, final_form, form_after }
import ./macro { Macro }
import ./meaning { Input, inputs, meaning_at }
import ./tighten { Pace, tighten }

// `macro` is `source` without some events, and `kept` says where in `source` each of the rest was.
pub type Cleaned {
  pub readonly source: Macro,
  pub readonly macro: Macro,
  pub readonly kept: List<Size>,
  // For each event of `source`, whether it has to stay.
  is_protected: List<Bool>,
}
  // The form ends up identical, and is identical just before each pinned press.
  claim form_after(inputs(@macro.events)) == form_after(inputs(@source.events))
  claim agrees_at_pins(@macro.events, @source.events, @kept)
  // What's left is in its old order, has the modifiers that it had, and no click has become a
  // double click.
  claim is_picked_from(@macro.events, @source.events, @kept)
  // Every pinned clip is still there, and is whole.
  claim every i in 0..@source.events.size {
    if is_in_pinned_clip(@source.events, i) { @kept.has(i) }
  }
  claim marks_pinned_clips(@is_protected, @source.events)

pub spec fn is_picked_from(events: [Event], source: [Event], kept: [Size]) -> Bool {
  kept.size == events.size and every i in 0..kept.size {
    kept[i] < source.size
      and (every earlier in 0..i { kept[earlier] < kept[i] })
      and events[i].action == source[kept[i]].action
      and meaning_at(events, i) == meaning_at(source, kept[i])
  }
}

spec fn agrees_at_pins(events: [Event], source: [Event], kept: [Size]) -> Bool {
  kept.size == events.size and every i in 0..kept.size {
    kept[i] < source.size
      and if source[kept[i]].is_pinned_press() {
        form_after(inputs(events)[..i]) == form_after(inputs(source)[..kept[i]])
      }
  }
}

// The event is a pinned press, or its release, or a repeat or a move between the two.
pub spec fn is_in_pinned_clip(events: [Event], index: Int) -> Bool {
  require 0 <= index < events.size

  events[index].is_pinned_press() or is_held_by_pin(events[..index], events[index].action.control())
}

// The control has had a pinned press, and no release since.
spec fn is_held_by_pin(events: [Event], control: Control) -> Bool {
  any press in 0..events.size {
    events[press].is_pinned
      and events[press].action.pressed() == control
      and every later in press + 1..events.size { events[later].action.released() != control }
  }
}

spec fn marks_pinned_clips(marks: [Bool], events: [Event]) -> Bool {
  marks.size == events.size
    and every i in 0..marks.size { marks[i] == is_in_pinned_clip(events, i) }
}

fn mark_pinned_clips(events: [Event]) -> List<Bool> {
  claim marks_pinned_clips(result, events)

  var marks = List<Bool>(), held = List<Control>()
  for index, event in events {
    invariant every control: Control {
      held.has(control) == is_held_by_pin(events[..index], control)
    }

    if event.is_pinned and event.action.pressed() is some(control) { held.push(control) }
    marks.push(held.has(event.action.control()))
    if event.action.released() is some(control) { held.retain(other => other != control) }
  }

  marks
}

pub fn Cleaned.new(source: Macro) -> Cleaned {
  claim identical(result.source, source) and identical(result.macro, source)

  kept = List.filled_by(source.events.size, i => Size(i))
  Cleaned { source, macro: source, kept, is_protected: mark_pinned_clips(source.events) }
}

// Removes the events at these positions of `macro` if that's harmless, and says whether it was.
pub fn Cleaned.try_removing(edit self, positions: Set<Size>) -> ignorable Bool {
  claim identical(@source, old @source)
  claim result or identical(self, old self)

  for i, position in @kept {
    if @is_protected[position] and positions.has(i) { return false }
  }

  staying = List.filled_by(@kept.size, i => Size(i)).filter(i => not positions.has(i))
  smaller = Macro.of(staying.map(i => @macro.events[i]), @macro.length)
  if not means_the_same(smaller.events, @macro.events, staying) { return false }
  kept = staying.map(i => @kept[i])
  pins = kept.map(position => @source.events[position].is_pinned_press())
  if not has_same_forms(inputs(smaller.events), inputs(@macro.events), staying, pins) {
    return false
  }

  (@macro, @kept) = (smaller, kept)
  true
}

fn means_the_same(events: [Event], source: [Event], kept: [Size]) -> Bool {
  proved require every later in 0..kept.size {
    every earlier in 0..later { kept[earlier] < kept[later] }
  }

  claim if result { is_picked_from(events, source, kept) }

  (now, before) = (inputs(events), inputs(source))
  if kept.size != events.size { return false }
  for i, position in kept {
    if events[i].action != source[position].action or now[i] != before[position] { return false }
  }

  true
}

// `played` is the inputs at the `kept` positions of `source`. This says whether the two give the
// same form at the end, and just before each input that `pins` marks.
fn has_same_forms(played: [Input], source: [Input], kept: [Size], pins: [Bool]) -> Bool {
  proved require played.size == kept.size == pins.size
  proved require every i in 0..kept.size {
    kept[i] < source.size and played[i] == source[kept[i]] and (i == 0 or kept[i - 1] < kept[i])
  }

  claim if result { form_after(played) == form_after(source) }
  claim if result {
    every i in 0..kept.size {
      if pins[i] { form_after(played[..i]) == form_after(source[..kept[i]]) }
    }
  }

  // A form with many accounts is slow to compare, and the two can only part where inputs are
  // skipped.
  var form = Form {}, source_form = Form {}, next: Size = 0, may_differ = false
  for i, position in kept {
    invariant form == form_after(played[..i]) and source_form == form_after(source[..next])
    invariant may_differ or form == source_form

    play(edit source_form, source, next, position)
    if next < position { may_differ = true }
    if pins[i] and may_differ {
      if form != source_form { return false }
      may_differ = false
    }

    form.apply(played[i])
    source_form.apply(played[i])
    next = position + 1
  }

  play(edit source_form, source, next, source.size)
  form == source_form
}

fn play(edit form: Form, played: [Input], from: Size, to: Size) {
  proved require from <= to <= played.size and form == form_after(played[..from])
  claim form == form_after(played[..to])

  for index in from..to {
    invariant form == form_after(played[..index])

    form.apply(played[index])
  }
}

// The macro that the page hands over. With no pace, its pauses are left as they are.
pub fn Cleaned.tidied(self, pace: Pace?, aims_clicks: Bool = false) -> Macro {
  claim final_form(result) == final_form(@source)
  claim agrees_at_pins(result.events, @source.events, @kept)
  claim if not aims_clicks { is_picked_from(result.events, @source.events, @kept) }

  // Aiming changes places, but no key, modifier or kind of click.
  claim every i, position in @kept {
    is_same_but_for_place(result.events[i].action, @source.events[position].action)
      and mean_alike(meaning_at(result.events, i), meaning_at(@source.events, position))
  }

  // Aiming comes first, since tightening has to know which clicks end up near each other.
  aimed = if aims_clicks { aim(@macro) } else { @macro }
  prove form_after(inputs(aimed.events)[..@kept.size])
    == form_after(inputs(@macro.events)[..@kept.size])
  tight = tighten(aimed, pace else return aimed)

  // The form sees only what the events mean, which tightening leaves alone.
  prove inputs(tight.events) == inputs(aimed.events)
  tight
}
