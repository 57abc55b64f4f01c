// The keys with which a turn puts its value in place of what a box holds.
import ./events { Action, Control, Key, Modifier, other_case }
import ./macro { Builder }

// The time from each new event to the next, in milliseconds.
const interval = 30

// The modifiers that are down are let go first, and pressed again afterward, with their pins.
pub fn type_over(edit builder: Builder, value: [Char]) {
  held = Modifier.all.filter(modifier => builder.held.has(:key(:modifier(modifier))))
  pinned = held.filter(modifier => has_pinned_press(builder, :key(:modifier(modifier))))
  for modifier in held { step(edit builder, :key_up(:modifier(modifier))) }

  chord(edit builder, :control, :character('a'))
  if value.is_empty() { tap(edit builder, :named(:backspace)) }
  for character in value {
    if character is 'A'..='Z' {
      chord(edit builder, :shift, :character(other_case(character)))
    } else {
      tap(edit builder, :character(character))
    }
  }

  for modifier in held {
    step(edit builder, :key_down(:modifier(modifier)), is_pinned: pinned.has(modifier))
  }
}

fn has_pinned_press(builder: Builder, control: Control) -> Bool {
  builder.events.last_where(event => event.action.pressed() == control)?.is_pinned else false
}

fn chord(edit builder: Builder, modifier: Modifier, key: Key) {
  step(edit builder, :key_down(:modifier(modifier)))
  tap(edit builder, key)
  step(edit builder, :key_up(:modifier(modifier)))
}

fn tap(edit builder: Builder, key: Key) {
  // A quick typist may not have let go of this very key, as after her own Ctrl+A.
  if builder.held.has(:key(key)) { step(edit builder, :key_up(key)) }
  step(edit builder, :key_down(key))
  step(edit builder, :key_up(key))
}

fn step(edit builder: Builder, action: Action, is_pinned: Bool = false) {
  builder.add(action, is_pinned: is_pinned)
  builder.wait(interval)
}
