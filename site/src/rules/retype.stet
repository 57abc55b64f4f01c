// The keys with which a turn puts its value in place of what a box holds.
import ./events { Action, Control, Key, Modifier, other_case }
import ./macro { Builder, presses_non_modifier }
import ./meaning { Modifiers }
import ./presses { Press, clicks_among, presses_in }

// The time from each new event to the next, in milliseconds.
const interval = 30

// Ctrl+A and then the value, or Backspace for an empty one. Only the capitals A to Z get Shift.
pub spec fn presses_for(value: [Char]) -> [Press] {
  [stroke(:character('a'), Modifiers { control: true })]
    + if value.is_empty() { [stroke(:named(:backspace), Modifiers {})] } else { value.map(typing) }
}

spec fn typing(character: Char) -> Press {
  stroke(:character(character.lower_ascii()), Modifiers { shift: character is 'A'..='Z' })
}

spec fn stroke(key: Key, modifiers: Modifiers) -> Press {
  Press { action: :key_down(key), modifiers, is_pinned: false }
}

// `after` goes on from `before` with just these presses, and no click. Apart from
// modifiers, it has nothing more down.
pub spec fn adds_keys(before: Builder, after: Builder, keys: [Press]) -> Bool {
  presses_in(after.events) == presses_in(before.events) + keys
    and clicks_among(after.events) == clicks_among(before.events)
    and every control in after.held { control.is_modifier() or before.held.has(control) }
}

spec fn modifiers_in(builder: Builder) -> Modifiers {
  Modifiers {
    control: builder.held.has(:key(:modifier(:control))),
    alt: builder.held.has(:key(:modifier(:alt))),
    shift: builder.held.has(:key(:modifier(:shift))),
    meta: builder.held.has(:key(:modifier(:meta))),
  }
}

// The modifiers that are down are let go first, and pressed again afterward, with their pins.
pub fn type_over(edit builder: Builder, value: [Char]) {
  claim adds_keys(old builder, builder, presses_for(value))
  claim every modifier: Modifier {
    builder.held.has(:key(:modifier(modifier))) == (old builder.held).has(:key(:modifier(modifier)))
  }

  held = Modifier.all.filter(modifier => builder.held.has(:key(:modifier(modifier))))
  pinned = held.filter(modifier => has_pinned_press(builder, :key(:modifier(modifier))))
  for index, modifier in held {
    invariant adds_keys(old builder, builder, [])
    invariant every other: Modifier {
      if builder.held.has(:key(:modifier(other))) { held[index..].has(other) }
    }

    step(edit builder, :key_up(:modifier(modifier)))
  }

  chord(edit builder, :control, :character('a'))
  if value.is_empty() { tap(edit builder, :named(:backspace)) }
  spec selected = builder
  for index, character in value {
    invariant adds_keys(selected, builder, value[..index].map(typing))
    invariant modifiers_in(builder) == Modifiers {}

    if character is 'A'..='Z' {
      chord(edit builder, :shift, :character(other_case(character)))
    } else {
      tap(edit builder, :character(character))
    }
  }

  for index, modifier in held {
    invariant adds_keys(old builder, builder, presses_for(value))
    invariant every other: Modifier {
      builder.held.has(:key(:modifier(other))) == held[..index].has(other)
    }

    step(edit builder, :key_down(:modifier(modifier)), is_pinned: pinned.has(modifier))
  }
}

fn has_pinned_press(builder: Builder, control: Control) -> Bool {
  builder.events.last_where(event => event.action.pressed() == control)?.is_pinned else false
}

fn chord(edit builder: Builder, modifier: Modifier, key: Key) {
  proved require key is not :modifier(_) and modifiers_in(builder) == Modifiers {}
  proved require modifier is :control | :shift
  spec held = Modifiers { control: modifier == :control, shift: modifier == :shift }
  claim adds_keys(old builder, builder, [stroke(key, held)])
  claim modifiers_in(builder) == Modifiers {}

  step(edit builder, :key_down(:modifier(modifier)))
  tap(edit builder, key)
  step(edit builder, :key_up(:modifier(modifier)))
}

fn tap(edit builder: Builder, key: Key) {
  proved require key is not :modifier(_)
  claim adds_keys(old builder, builder, [stroke(key, modifiers_in(old builder))])
  claim modifiers_in(builder) == modifiers_in(old builder)

  // A quick typist may not have let go of this very key, as after her own Ctrl+A.
  if builder.held.has(:key(key)) { step(edit builder, :key_up(key)) }
  step(edit builder, :key_down(key))
  step(edit builder, :key_up(key))
}

fn step(edit builder: Builder, action: Action, is_pinned: Bool = false) {
  proved require action is :key_down(_) | :key_up(_)
  claim clicks_among(builder.events) == clicks_among(old builder.events)
  claim presses_in(builder.events)
    == presses_in(old builder.events)
      + if presses_non_modifier(action) and not (old builder.held).has(action.control()) {
        [Press { action, modifiers: modifiers_in(old builder), is_pinned }]
      } else {
        []
      }

  claim every control: Control {
    builder.held.has(control)
      == if control == action.control() {
        action is :key_down(_)
      } else {
        (old builder.held).has(control)
      }
  }

  builder.add(action, is_pinned: is_pinned)
  builder.wait(interval)
}
