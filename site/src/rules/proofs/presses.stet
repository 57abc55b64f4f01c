// The lemmas that say which presses a list of events has, once more have been added to it.
part of presses

pub proof fn presses_stay(before: [Event], after: [Event]) {
  require adds_no_press(before, after)
  claim presses_in(after) == presses_in(before) and clicks_among(after) == clicks_among(before)

  if after.size > before.size { presses_stay(before, after[..after.size - 1]) }
}

// `after` is `before` and then a copy of the event at this position of `source`, with the same
// modifiers down. A copy of a release may be at another place.
pub proof fn press_is_copied(
  before: [Event],
  after: [Event],
  source: [Event],
  position: Int,
  removed: Clip?,
) {
  require 0 <= position < source.size, removed?.first != position
  require after.size == before.size + 1, after[..before.size] == before
  require after[before.size].action == source[position].action
    or (after[before.size].action, source[position].action) is (:button_up(_), :button_up(_))
  require after[before.size].is_pinned == source[position].is_pinned
  require every modifier: Modifier {
    is_down(before, :key(:modifier(modifier)))
      == is_held(source, position, :key(:modifier(modifier)), removed)
  }

  claim presses_in(after) == presses_in(before) + press_at(source, position, removed)
}
