// Two ways to name a part of a macro. The page draws and plays a Span, and an edit takes a Passage.
import ./events { Event, Millis }
import ./macro { Macro }

part proofs/span

// A stretch of time, which includes `from` and not `to`.
pub data Span { from: Millis, to: Millis } where from <= to

pub fn Span.length(self) -> Millis { @to - @from }

pub fn Span.has(self, time: Millis) -> Bool { @from <= time < @to }

// The events from position `first` up to `end`, and the span that they're played over. A span alone
// can't part two events that come in the same millisecond.
pub data Passage { first: Size, end: Size, span: Span } where first <= end

pub fn Passage.has(self, position: Int) -> Bool { @first <= position < @end }

pub spec fn Passage.positions(self) -> [Int] { range_list(@first, @end) }

// All that comes before the passage.
pub fn Passage.head(self) -> Passage {
  Passage { first: 0, end: @first, span: Span { from: 0, to: @span.from } }
}

// All that comes after it in this macro.
pub fn Passage.tail(self, macro: Macro) -> Passage {
  span = Span { from: @span.to, to: max(@span.to, macro.length) }
  Passage { first: @end, end: macro.events.size, span }
}

// The positions of the events that come at `from` or later, and before `to`.
spec fn between(macro: Macro, from: Int, to: Int) -> [Int] {
  range_list(0, macro.events.size).filter(i => from <= macro.events[i].at < to)
}

// All that the macro does in this span.
pub fn Span.passage(self, macro: Macro) -> Passage {
  claim result.span == self and result.end <= macro.events.size
  claim range_list(0, result.first) == between(macro, 0, @from)
  claim range_list(result.first, result.end) == between(macro, @from, @to)
  claim range_list(result.end, macro.events.size) == between(macro, @to, macro.length)

  (first, end) = (macro.count_before(@from), macro.count_before(@to))
  spec count = macro.events.size
  proof filter_is_range(macro.events, count, 0, @from, 0, first)
  proof filter_is_range(macro.events, count, @from, @to, first, end)
  proof filter_is_range(macro.events, count, @to, macro.length, end, count)
  Passage { first, end, span: self }
}
