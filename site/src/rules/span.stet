// Two ways to name a part of a macro. The page draws and plays a Span, and an edit takes a Passage.
import ./events { Event, Millis }
import ./macro { Macro }
import ./presses { between }

part proofs/span

// A stretch of time, which includes `from` and not `to`.
pub data Span { from: Millis, to: Millis } where from <= to

pub fn Span.length(self) -> Millis { @to - @from }

pub fn Span.has(self, time: Millis) -> Bool { @from <= time < @to }

// The events from position `first` up to `end`, and the span that they're played over. A span alone
// can't part two events that come in the same millisecond.
pub data Passage { first: Size, end: Size, span: Span } where first <= end

pub fn Passage.has(self, position: Int) -> Bool { @first <= position < @end }

pub spec fn Passage.positions(self) -> [Int] { range_list(@first, @end) }

// All that the macro does in this span.
pub fn Span.passage(self, macro: Macro) -> Passage {
  claim result.span == self and result.end <= macro.events.size
  claim range_list(result.first, result.end) == between(macro, @from, @to)

  (first, end) = (macro.count_before(@from), macro.count_before(@to))
  proof filter_is_range(macro.events, macro.events.size, self, first, end)
  Passage { first, end, span: self }
}
