// Takes her typing out of a selection, and leaves a blank in each box for a turn to fill in.
import ./events { Control, Event, Key, Millis }
import ./form { Form, form_after }
import ./layout { part_at }
import ./macro { Builder, Macro, depth, is_down, presses_non_modifier }
import ./meaning { Input, inputs, meaning_at }
import ./presses { Press, clicks_among, press_at, press_is_copied, presses_in, presses_stay }
import ./span { Passage }
import ./value_list { Field }

// Her typing in this box began at this time, just before the template's event at `position`.
pub data Blank { field: Field, position: Size, at: Millis }

// `passage` is what's left of the selection. The blanks are in order, and a box that the selection
// doesn't type in has none.
pub type Template {
  pub readonly macro: Macro,
  pub readonly passage: Passage,
  pub readonly blanks: List<Blank>,
}

// The event is a selected press, which typed while one of these boxes had the focus.
spec fn types_in(events: [Event], index: Int, passage: Passage, fields: [Field]) -> Bool {
  0 <= index < events.size
    and passage.has(index)
    and events[index].action is :key_down(_)
    and is_typing(meaning_at(events, index))
    and any field in fields { form_after(inputs(events)[..index]).focus == field.part }
}

// The presses among the first `count` events, apart from that typing.
spec fn staying(events: [Event], count: Int, passage: Passage, fields: [Field]) -> [Press] {
  range_list(0, count).flat_map(i => if types_in(events, i, passage, fields) {
    []
  } else {
    press_at(events, i, none)
  })
}

pub fn Template.new(source: Macro, passage: Passage, fields: [Field]) -> Template {
  // Just the typing goes. Every other press stays, in order, with its modifiers and its pin, and
  // every click at its own time.
  claim presses_in(result.macro.events)
    == staying(source.events, source.events.size, passage, fields)
  claim clicks_among(result.macro.events) == clicks_among(source.events)

  meanings = inputs(source.events)
  typing = mark_typing(source.events, meanings, passage, fields)
  var builder = Builder(), blanks = List<Blank>(), first: Size = 0, end: Size = 0
  for index, event in source.events {
    invariant builder.now == (source.events[..index].last()?.at else 0)
    invariant every control in builder.held { is_down(source.events[..index], control) }
    invariant every control: Control {
      if control.is_modifier() and is_down(source.events[..index], control) {
        builder.held.has(control) or is_unused(source.events, typing, index, control)
      }
    }

    invariant presses_in(builder.events) == staying(source.events, index, passage, fields)
    invariant clicks_among(builder.events) == clicks_among(source.events[..index])

    builder.wait_until(event.at)
    spec before = builder.events

    // The builder leaves out the release of a press that it wasn't given.
    if typing[index] is some(field) {
      if event.action is :key_down(_) and not blanks.any(blank => blank.field == field) {
        blanks.push(Blank { field, position: builder.events.size, at: event.at })
      }
    } else if not is_held_only_for_typing(source.events, meanings, typing, index) {
      builder.add(event.action, is_pinned: event.is_pinned)
    }

    if index < passage.first { first = builder.events.size }
    if index < passage.end { end = builder.events.size }

    proof if presses_non_modifier(event.action) and typing[index] is none {
      prove depth(source.events[..index + 1], event.action.control()) <= 1
      press_is_copied(before, builder.events, source.events, index, none)
    } else {
      presses_stay(before, builder.events)
    }
  }

  builder.wait_until(source.length)
  spec built = builder.events
  macro = builder.finish()
  proof presses_stay(built, macro.events)
  Template { macro, passage: Passage { ..passage, first, end }, blanks }
}

// For each press or repeat that has to go, the box that it was typed in. A repeat goes by where its
// key was pressed, and goes if either of the two is selected.
fn mark_typing(
  events: [Event],
  meanings: [Input],
  passage: Passage,
  fields: [Field],
) -> List<Field?> {
  proved require meanings == inputs(events)
  claim result.size == events.size
  claim every i in 0..events.size {
    if events[i].action is not :key_repeat(_) {
      (result[i] is not none) == types_in(events, i, passage, fields)
    }
  }

  var form = Form {}, marks = List<Field?>(), presses = Map<Key, (Size, Field?)>()
  for index, event in events {
    invariant form == form_after(meanings[..index]) and marks.size == index

    input = meanings[index]
    marks.push(match event.action {
      :key_down(key) => {
        field = fields.first_where(field => form.focus == field.part and is_typing(input))
        presses[key] = (index, field)
        if passage.has(index) { field } else { none }
      }
      :key_repeat(key) => {
        (press, field) = presses[key]
        if passage.has(press) or passage.has(index) { field } else { none }
      }
      else => none
    })

    form.apply(input)
  }

  marks
}

// A character, Backspace, Delete, a cut or a paste.
fn is_typing(input: Input) -> Bool {
  input.typed() is not none
    or input is :stroke(:named(:backspace | :delete) | :character('x' | 'X' | 'v' | 'V'), _)
}

// Whether the event at `press` presses a modifier that applies to typing that goes, and to nothing
// else.
fn is_held_only_for_typing(
  events: [Event],
  meanings: [Input],
  typing: [Field?],
  press: Size,
) -> Bool {
  proved require meanings == inputs(events) and press < events.size == typing.size
  claim if result {
    events[press].action.pressed() is some(control)
      and control.is_modifier()
      and is_unused(events, typing, press, control)
  }

  control = events[press].action.pressed() else return false
  if not control.is_modifier() { return false }

  var has_typing = false
  for index in press..events.size {
    invariant is_unused(events, typing, press, control) == is_unused(events, typing, index, control)

    if events[index].action.released() == control { break }
    if typing[index] is not none {
      has_typing = true
    } else if takes_modifiers(meanings[index]) {
      return false
    }
  }

  has_typing
}

// Nothing but typing and modifiers is pressed from here until the control is released.
spec fn is_unused(events: [Event], typing: [Field?], from: Int, control: Control) -> Bool {
  require 0 <= from and typing.size == events.size

  if from >= events.size or events[from].action.released() == control { return true }
  (typing[from] is not none or not presses_non_modifier(events[from].action))
    and is_unused(events, typing, from + 1, control)
}

// One of the form's buttons goes by the modifiers that it's released with.
fn takes_modifiers(input: Input) -> Bool {
  match input {
    :stroke(_, _) | :press(_, _, _) => true
    :lift(point, _) => part_at(point)?.is_button() else false
    :move(_, _) | :nothing => false
  }
}
