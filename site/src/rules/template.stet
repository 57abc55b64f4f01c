// Takes her typing out of a selection, and leaves a blank in each box for a turn to fill in.
import ./events { Event, Key, Millis }
import ./form { Form }
import ./layout { part_at }
import ./macro { Builder, Macro }
import ./meaning { Input, inputs }
import ./splice { Span }
import ./value_list { Field }

// Her typing in this box began at this time, just before the template's event at `position`.
pub data Blank { field: Field, position: Size, at: Millis }

// The blanks are in order, and a box that the selection doesn't type in has none.
pub type Template { pub readonly macro: Macro, pub readonly blanks: List<Blank> }

pub fn Template.new(source: Macro, span: Span, fields: [Field]) -> Template {
  meanings = inputs(source.events)
  typing = mark_typing(source.events, meanings, span, fields)
  var builder = Builder(), blanks = List<Blank>()
  for index, event in source.events {
    builder.wait_until(event.at)

    // The builder leaves out the release of a press that it wasn't given.
    if typing[index] is some(field) {
      if event.action is :key_down(_) and not blanks.any(blank => blank.field == field) {
        blanks.push(Blank { field, position: builder.events.size, at: event.at })
      }
    } else if not is_held_only_for_typing(source.events, meanings, typing, index) {
      builder.add(event.action, is_pinned: event.is_pinned)
    }
  }

  builder.wait_until(source.length)
  Template { macro: builder.finish(), blanks }
}

// For each press or repeat that has to go, the box that it was typed in. A repeat goes by where its
// key was pressed, and goes if either of the two is selected.
fn mark_typing(events: [Event], meanings: [Input], span: Span, fields: [Field]) -> List<Field?> {
  var form = Form {}, marks = List<Field?>(), presses = Map<Key, (Millis, Field?)>()
  for index, event in events {
    input = meanings[index]
    marks.push(match event.action {
      :key_down(key) => {
        field = fields.first_where(field => form.focus == field.part and is_typing(input))
        presses[key] = (event.at, field)
        if span.has(event.at) { field } else { none }
      }
      :key_repeat(key) => {
        (pressed_at, field) = presses[key]
        if span.has(pressed_at) or span.has(event.at) { field } else { none }
      }
      else => none
    })

    form.apply(input)
  }

  marks
}

// A character, Backspace, Delete, a cut or a paste.
fn is_typing(input: Input) -> Bool {
  input.typed() is not none
    or input is :stroke(:named(:backspace | :delete) | :character('x' | 'X' | 'v' | 'V'), _)
}

// Whether the event at `press` presses a modifier that applies to typing that goes, and to nothing
// else.
fn is_held_only_for_typing(
  events: [Event],
  meanings: [Input],
  typing: [Field?],
  press: Size,
) -> Bool {
  control = events[press].action.pressed() else return false
  if not control.is_modifier() { return false }

  var has_typing = false
  for index in press..events.size {
    if events[index].action.released() == control { break }
    if typing[index] is not none {
      has_typing = true
    } else if takes_modifiers(meanings[index]) {
      return false
    }
  }

  has_typing
}

// One of the form's buttons goes by the modifiers that it's released with.
fn takes_modifiers(input: Input) -> Bool {
  match input {
    :stroke(_, _) | :press(_, _, _) => true
    :lift(point, _) => part_at(point)?.is_button() else false
    :move(_, _) | :nothing => false
  }
}
