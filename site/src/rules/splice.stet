// The edits that are made by hand. Each one plays stretches of a macro into a new one, and mends
// the seams between them.
import ./clips { Clip }
import ./events { Control, Event, Millis }
import ./macro { Builder, Macro }
import ./meaning { Context, Input, Modifiers, inputs }
import ./tighten { apart_time }

// A stretch of time, which includes `from` and not `to`.
pub data Span { from: Millis, to: Millis } where from <= to

pub fn Span.length(self) -> Millis { @to - @from }

pub fn Span.has(self, time: Millis) -> Bool { @from <= time < @to }

pub fn cut(macro: Macro, span: Span) -> Macro {
  splice(macro, [Span { from: 0, to: span.from }, rest_of(macro, span.to)])
}

pub fn keep_only(macro: Macro, span: Span) -> Macro { splice(macro, [span]) }

// Plays the span this many times in all.
pub fn loop_span(macro: Macro, span: Span, times: Size) -> Macro {
  splice(
    macro,
    [Span { from: 0, to: span.from }] + List.filled(times, span) + [rest_of(macro, span.to)],
  )
}

// Takes out one clip, and leaves whatever overlaps it.
pub fn remove_clip(macro: Macro, clip: Clip) -> Macro {
  splice(macro, [rest_of(macro, 0)], skipped: clip)
}

// Pins or unpins the presses at these positions.
pub fn set_pinned(macro: Macro, positions: [Size], is_pinned: Bool) -> Macro {
  claim result.length == macro.length and result.events.size == macro.events.size
  claim every i, event in macro.events {
    result.events[i] == if positions.has(i) { Event { ..event, is_pinned } } else { event }
  }

  var events = copy macro.events
  for position in positions { events[position].is_pinned = is_pinned }
  Macro.of(events, macro.length)
}

fn rest_of(macro: Macro, from: Millis) -> Span { Span { from, to: max(from, macro.length) } }

fn splice(source: Macro, spans: [Span], skipped: Clip? = none) -> Macro {
  var splicer = Splicer { events: source.events, meanings: inputs(source.events) }
  for span in spans {
    if span.length() == 0 { continue }
    (first, end) = (source.count_before(span.from), source.count_before(span.to))
    splicer.jump_to(first)

    var time = span.from
    for index in first..end {
      event = source.events[index]
      splicer.builder.wait(event.at - time)
      time = event.at
      if not (skipped?.has(index, event) else false) { splicer.play(index) }
    }

    splicer.builder.wait(span.to - time)
    splicer.position = end
  }

  splicer.builder.finish()
}

type Splicer {
  events: [Event],
  meanings: List<Input>,
  builder: Builder = Builder(),
  // Where in `events` the last span ended.
  position: Size = 0,
  // The last click that was played: where it is in `events`, and the context that it left.
  last_click: Size? = none,
  context: Context = Context {},
}

// A hold goes on across a seam only if it's the same hold on both sides. Otherwise the halves of
// two clicks would make a drag. Modifiers are set to what the events after the seam were recorded
// with.
fn Splicer.jump_to(edit self, target: Size) {
  jumped = @events[min(@position, target)..max(@position, target)]
  for control in @builder.held.reversed() {
    if not control.is_modifier() and jumped.any(event => begins_or_ends(event, control)) {
      @builder.release(control)
    }
  }

  @builder.hold_just(modifiers_after(@events[..target]))
}

fn begins_or_ends(event: Event, control: Control) -> Bool {
  event.action.pressed() == control or event.action.released() == control
}

fn modifiers_after(events: [Event]) -> Modifiers {
  var context = Context {}
  for event in events { context = context.after(event) }
  context.modifiers
}

fn Splicer.play(edit self, index: Size) {
  event = @events[index]
  if event.action is :button_down(point) {
    would_join = @context.clicks(@builder.now, point) != :single
    if would_join and not @joined_last_click(index) and @context.last_click is some(last) {
      @builder.wait_until(last.at + apart_time)
    }

    @context = @context.after(Event { ..event, at: @builder.now })
    @last_click = index
  }

  @builder.add(event.action, is_pinned: event.is_pinned)
}

// Whether the click at this position was recorded as a double click with the one that was last
// played.
fn Splicer.joined_last_click(self, index: Size) -> Bool {
  previous = @events[..index].find_last_where(event => event.action is :button_down(_))
  previous == @last_click and @meanings[index] is :press(_, _, :double | :triple)
}
