// Plays passages of a macro into a new one, and mends the seams between them.
import ./clips { Clip, clips_of }
import ./events { Control, Event, Modifier }
import ./layout { part_at }
import ./macro { Builder, Macro, adds_no_press, depth, is_down, presses_non_modifier }
import ./meaning { Context, Input, Modifiers, apart_time, context_after, inputs, meaning_at }
import ./plain_terms {
  are_next_clicks, is_double_click, meaning_has_the_double_click, modifiers_apply_while_down,
}
import ./presses {
  clicks_among, clicks_at, is_held, joins_no_clicks, press_at, press_is_copied, presses_at,
  presses_in, presses_stay, were_joined,
}
import ./retype { presses_for, type_over }
import ./span { Passage, Span }

part proofs/splicer

// The events of a `skipped` clip are left out.
pub type Splicer {
  pub readonly source: Macro,
  pub readonly skipped: Clip?,
  meanings: List<Input>,
  pub readonly builder: Builder = Builder(),
  // Where in `source` the next event is, and where each one was that has been played or skipped.
  pub readonly position: Size = 0,
  pub readonly played: ProofOnly<List<Int>> = proof_only([]),
  // The last click that was played: where it is in `source`, and the context that it left.
  last_click: Size? = none,
  context: Context = Context {},
}
  claim if @skipped is some(clip) { clip.is_in(@source) }
  claim can_follow_source(@builder.events, @source.events, @position, @skipped)
  claim joins_no_clicks(@builder.events, @source.events, @played, @skipped)
  claim @last_click == clicks_at(@source.events, @played, @skipped).last()
  claim remembers(@context, clicks_among(@builder.events))
  claim are_meanings(@meanings, @source.events)
  claim every method { identical(@source, old @source) and @skipped == old @skipped }

pub fn Splicer.new(source: Macro, skipped: Clip?) -> Splicer {
  proved require if skipped is some(clip) { clip.is_in(source) }

  Splicer { source, skipped, meanings: inputs(source.events) }
}

pub fn Splicer.play(edit self, passage: Passage) {
  require passage.end <= @source.events.size
  proved require @skipped is none or passage.first == 0
  claim @played == old @played + passage.positions()
  claim presses_in(@builder.events)
    == presses_in(old @builder.events) + presses_at(@source.events, passage.positions(), @skipped)

  if passage.first == passage.end and passage.span.length() == 0 { return }
  @jump_to(passage.first)
  @play_on(passage.end, passage.span, keeps_hovering: true)
}

// Plays the events from here up to position `end`, over the span of time that they're in.
pub fn Splicer.play_on(edit self, end: Size, span: Span, keeps_hovering: Bool) {
  require @position <= end <= @source.events.size
  claim @position == end and @played == old @played + range_list(old @position, end)
  claim presses_in(@builder.events)
    == presses_in(old @builder.events)
      + presses_at(@source.events, range_list(old @position, end), @skipped)

  first = @position
  var time = span.from
  for index in first..end {
    invariant identical(@source, old @source) and @skipped == old @skipped
    invariant @position == index and @played == old @played + range_list(first, index)
    invariant presses_in(@builder.events)
      == presses_in(old @builder.events)
        + presses_at(@source.events, range_list(first, index), @skipped)

    event = @source.events[index]
    @builder.wait(event.at - time)
    time = event.at
    is_hovering = event.action is :pointer_move(_) and not @builder.held.has(:button)
    if keeps_hovering or not is_hovering {
      @play_next()
    } else {
      @position += 1
      @played = proof_only(@played + [Int(index)])
    }
  }

  @builder.wait(span.to - time)
}

// Types a value in place of what the box with the focus holds. None of its keys is from `source`.
pub fn Splicer.type_value(edit self, value: [Char]) {
  claim @position == old @position and @played == old @played
  claim presses_in(@builder.events) == presses_in(old @builder.events) + presses_for(value)

  type_over(edit @builder, value)
}

pub fn Splicer.finish(take self) -> Macro {
  claim presses_in(result.events) == presses_in(@builder.events)
  claim joins_no_clicks(result.events, @source.events, @played, @skipped)

  // The end is a seam too.
  @jump_to(@source.events.size)
  spec built = @builder.events
  edited = @builder.finish()
  proof presses_stay(built, edited.events)
  edited
}

// A hold goes on across a seam only if it's the same hold on both sides. Otherwise the halves of
// two clicks would make a drag. Modifiers are set to what the events after the seam were recorded
// with.
pub fn Splicer.jump_to(edit self, target: Size) {
  proved require target <= @source.events.size
  proved require @skipped is none or target == 0 or target == @source.events.size
  claim @position == target and @played == old @played
  claim presses_in(@builder.events) == presses_in(old @builder.events)

  (from, to) = (min(@position, target), max(@position, target))
  jumped = @source.events[from..to]
  held = @builder.held.reversed()
  for index, control in held {
    invariant adds_no_press(old @builder.events, @builder.events)
    invariant every other in @builder.held { other.is_modifier() or held.has(other) }
    invariant every other in held[..index] {
      if @builder.held.has(other) and not other.is_modifier() {
        is_down(@source.events[..target], other)
      }
    }

    if control.is_modifier() { continue }
    if jumped.any(event => begins_or_ends(event, control)) {
      if control == :button { finish_click(edit @builder, @source, @position) }
      @builder.release(control)
    } else {
      proof untouched_stays(@source.events, from, to, control)
    }
  }

  press_pinned_modifiers(edit @builder, @source.events[..target], jumped)
  @builder.hold_just(modifiers_after(@source, target))
  @position = target
  proof presses_stay(old @builder.events, @builder.events)
}

// What one of the form's buttons does depends on where it's released, and with which modifiers. So
// if one is down at this position of the source, it gets the release that was recorded.
fn finish_click(edit builder: Builder, source: Macro, position: Size) {
  claim adds_no_press(old builder.events, builder.events)
  claim every control in builder.held { control.is_modifier() or (old builder.held).has(control) }

  click = clips_of(source)
      .first_where(clip => clip.control == :button and clip.first < position <= clip.last)
    else panic("the button is only down while the source's is")
  if click.point() is some(point) and part_at(point) is some(part) and part.is_button() {
    builder.hold_just(modifiers_after(source, click.last))
    builder.add(source.events[click.last].action)
  }
}

// A pinned modifier that's down after `played` gets a press of its own to carry the pin, unless
// it's been down all through the events that were jumped.
fn press_pinned_modifiers(edit builder: Builder, played: [Event], jumped: [Event]) {
  claim adds_no_press(old builder.events, builder.events)
  claim every control in builder.held { control.is_modifier() or (old builder.held).has(control) }

  for modifier in Modifier.all {
    control = Control.key(:modifier(modifier))
    latest = played.last_where(event => begins_or_ends(event, control)) else continue
    if not latest.is_pinned or latest.action.pressed() is none { continue }
    if jumped.any(event => begins_or_ends(event, control)) { builder.release(control) }
    builder.add(:key_down(:modifier(modifier)), is_pinned: true)
  }
}

fn begins_or_ends(event: Event, control: Control) -> Bool {
  event.action.pressed() == control or event.action.released() == control
}

fn modifiers_after(macro: Macro, count: Size) -> Modifiers {
  proved require count <= macro.events.size
  claim every modifier: Modifier {
    result.has(modifier) == is_down(macro.events[..count], :key(:modifier(modifier)))
  } by {
    modifiers_apply_while_down(macro, count, modifier)
  }

  var context = Context {}
  for index in 0..count {
    invariant context == context_after(macro.events[..index])

    context = context.after(macro.events[index])
  }

  context.modifiers
}

fn Splicer.play_next(edit self) {
  proved require @position < @source.events.size
  claim @position == old @position + 1 and @played == old @played + [Int(old @position)]
  claim presses_in(@builder.events)
    == presses_in(old @builder.events) + press_at(@source.events, old @position, @skipped)

  (index, event) = (@position, @source.events[@position])
  if not (@skipped?.has(index, event) else false) {
    if event.action is :button_down(point) {
      would_join = @context.clicks(@builder.now, point) != :single
      if would_join and not @joined_last_click(index) and @context.last_click is some(last) {
        @builder.wait_until(last.at + apart_time)
      }

      @context = @context.after(Event { ..event, at: @builder.now })
      @last_click = index
    }

    @builder.add(event.action, is_pinned: event.is_pinned)
  }

  @position += 1
  @played = proof_only(@played + [Int(index)])
  prove presses_in(@builder.events)
      == presses_in(old @builder.events) + press_at(@source.events, index, @skipped) by {
    if @builder.events.size > (old @builder.events).size {
      press_is_copied(old @builder.events, @builder.events, @source.events, index, @skipped)
    } else {
      prove @builder.events == old @builder.events
      prove depth(@source.events[..index + 1], event.action.control()) <= 1
      if @skipped is some(clip) { down_throughout(@source, clip, index) }
      prove not presses_non_modifier(event.action) or @skipped?.first == index
      prove press_at(@source.events, index, @skipped) == []
    }
  }
}

// Whether the click at this position was recorded as a double click with the one that was last
// played.
fn Splicer.joined_last_click(self, index: Size) -> Bool {
  proved require index < @source.events.size
  claim if result and @last_click is some(last) {
    are_next_clicks(@source.events, last, index)
      and is_double_click(@source.events[last], @source.events[index])
  }

  previous = @source.events[..index].find_last_where(event => event.action is :button_down(_))
  proof if previous is some(last) and @source.events[index].action is :button_down(_) {
    meaning_has_the_double_click(@source.events, last, index)
  }

  previous == @last_click and @meanings[index] is :press(_, _, :double | :triple)
}
