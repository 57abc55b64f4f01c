// The lemma that the claims of `Span.passage` rest on.
part of span

proof fn filter_is_range(events: [Event], count: Int, from: Int, to: Int, first: Int, end: Int) {
  require 0 <= count <= events.size, 0 <= first <= end
  require every i in 0..events.size { (from <= events[i].at < to) == (first <= i < end) }
  claim range_list(0, count).filter(i => from <= events[i].at < to)
    == range_list(first, min(end, count))

  if count > 0 { filter_is_range(events, count - 1, from, to, first, end) }
}
