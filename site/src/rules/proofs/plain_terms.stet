// The lemmas that Context agrees with the plain terms, and with which keys are down.
part of plain_terms

// The modifiers that apply to an event are just those that have been pressed and not released.
pub proof fn modifiers_apply_while_down(macro: Macro, count: Size, modifier: Modifier) {
  require count <= macro.events.size
  claim context_after(macro.events[..count]).modifiers.has(modifier)
    == (depth(macro.events[..count], :key(:modifier(modifier))) == 1)

  if count > 0 { modifiers_apply_while_down(macro, count - 1, modifier) }
}

// The claims on tightening and on the cleanup say that each event's meaning is kept. That meaning
// has the event's own key or place, and just the modifiers that are down.
pub proof fn meaning_has_the_modifiers(macro: Macro, index: Size, modifier: Modifier) {
  require index < macro.events.size

  spec meaning = meaning_at(macro.events, index)
  claim match (macro.events[index].action, meaning) {
    (:key_down(:modifier(_)) | :key_repeat(:modifier(_)) | :key_up(_), _) => meaning == :nothing
    (:key_down(key) | :key_repeat(key), :stroke(meant, _)) => meant == key
    (:button_down(point), :press(meant, _, _)) => meant == point
    (:pointer_move(point), :move(meant, _)) => meant == point
    (:button_up(point), :lift(meant, _)) => meant == point
    else => false
  }

  claim if meaning != :nothing {
    meaning.modifiers().has(modifier) == is_down(macro.events[..index], :key(:modifier(modifier)))
  }

  modifiers_apply_while_down(macro, index, modifier)
}

// A press's meaning is a single click unless it makes a double click with the press before.
pub proof fn meaning_has_the_double_click(events: [Event], first: Size, second: Size) {
  require are_next_clicks(events, first, second)
  claim (meaning_at(events, second) is :press(_, _, :single))
    == not is_double_click(events[first], events[second])

  last_click_in(events[..second])
}

// The context has the time and place of the last press of the button.
pub proof fn last_click_in(events: [Event]) {
  claim match (context_after(events).last_click, last_press_in(events)) {
    (none, none) => true
    (some(click), some(press)) =>
      click.at == events[press].at and events[press].action == :button_down(click.point)
    else => false
  }

  if events.size > 0 { last_click_in(events[..events.size - 1]) }
}
