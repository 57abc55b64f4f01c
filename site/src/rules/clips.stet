// A clip is one press with its release, and any repeats or dragging between them.
import ./events { Control, Event, Millis, Modifier, Point }
import ./layout { part_at }
import ./macro { Macro, is_down }
import ./meaning { Input, Modifiers, inputs, is_same_spot }
import ./words { key_name }

pub type Kind = modifier | key | click | drag

pub data Clip {
  // The positions of the press and the release among the macro's events.
  key first: Size,
  last: Size,
  from: Millis,
  to: Millis,
  control: Control,
  // What the press means.
  input: Input,
  kind: Kind,
  repeats: Size = 0,
  is_pinned: Bool,
}

// The macro's clips, in the order of their presses.
pub fn clips_of(macro: Macro) -> List<Clip> {
  claim every clip in result { clip.is_in(macro) }

  meanings = inputs(macro.events)
  var clips = List<Clip>(), open = Map<Control, Size>()
  for index, event in macro.events {
    invariant every control: Control {
      open.has(control) == is_down(macro.events[..index], control)
    }

    invariant every control, position in open {
      position < clips.size
        and clips[position].control == control
        and is_open(clips[position], macro.events[..index])
    }

    invariant every position, clip in clips {
      open.get(clip.control) == position or clip.is_in(macro)
    }

    control = event.action.control()
    if event.action.pressed() is not none {
      open[control] = clips.size
      clips.push(begin_clip(index, event, meanings[index]))
    } else if open.get(control) is some(position) {
      clips[position].extend(index, event)
      if event.action.released() is not none { _ = open.swap_remove(control) }
    }
  }

  clips
}

// The clip's press is among these events, and its release isn't.
spec fn is_open(clip: Clip, events: [Event]) -> Bool {
  clip.first < events.size
    and events[clip.first].action.pressed() == clip.control
    and every i in clip.first..events.size { events[i].action.released() != clip.control }
}

fn begin_clip(index: Size, press: Event, input: Input) -> Clip {
  control = press.action.control()
  kind: Kind = if control == :button {
    :click
  } else if control.is_modifier() {
    :modifier
  } else {
    :key
  }

  Clip {
    first: index,
    last: index,
    from: press.at,
    to: press.at,
    control,
    input,
    kind,
    is_pinned: press.is_pinned,
  }
}

fn Clip.extend(edit self, index: Size, event: Event) {
  (@last, @to) = (index, event.at)
  if event.action is :key_repeat(_) { @repeats += 1 }
  if (@point(), event.action.point()) is (some(start), some(point))
      and not is_same_spot(start, point) {
    @kind = :drag
  }
}

// Whether the event at this position is part of the clip.
pub fn Clip.has(self, index: Size, event: Event) -> Bool {
  @first <= index <= @last and event.action.control() == @control
}

// Whether the clip runs from a press in this macro to that press's own release.
pub fn Clip.is_in(self, macro: Macro) -> Bool {
  @first < @last < macro.events.size
    and macro.events[@first].action.pressed() == @control
    and macro.events[@last].action.released() == @control
    and macro.events[@first..@last].all(event => event.action.released() != @control)
}

// Where the button went down.
pub fn Clip.point(self) -> Point? {
  if @input is :press(point, _, _) { point } else { none }
}

// What's written on the clip, where there's little room.
pub fn Clip.label(self) -> Text {
  match @control {
    :button if @input is :press(_, _, clicks) and clicks != :single =>
      "{@target()} ×{Int(clicks) + 1}"
    :button => @target()
    :key(:modifier(modifier)) => modifier.label
    :key(:named(named)) => named.symbol
    :key(:character(' ')) => "␣"
    :key(:character(character)) => "{@input.typed() else character}"
  }
}

// What the button went down on.
pub fn Clip.target(self) -> Text {
  @point().map(point => part_at(point)?.label else "the background") else ""
}

// What the clip is called in a sentence, as in "Shift+Tab".
pub fn Clip.name(self) -> Text {
  name = match @input {
    :press(_, held, _) if @kind == :drag => "{prefix(held)}Drag on {@target()}"
    :press(_, held, clicks) => "{prefix(held)}{clicks.label} on {@target()}"
    :stroke(_, _) if @input.typed() is some(character) and character != ' ' => "“{character}”"
    :stroke(key, held) => "{prefix(held)}{key_name(key)}"
    else => @label()
  }

  if @repeats > 0 { "{name} held for {@repeats + 1} strokes" } else { name }
}

fn prefix(held: Modifiers) -> Text {
  Modifier.all.filter(modifier => held.has(modifier)).map(modifier => "{modifier.label}+").join("")
}

// The stretches of time in which the pointer moves with its button up.
pub fn hovers_of(macro: Macro) -> List<(Millis, Millis)> {
  var hovers = List<(Millis, Millis)>()
  for index in hover_positions(macro) {
    at = macro.events[index].at
    if edit hovers.last() is some(last) and at - last.1 <= hover_gap {
      last.1 = at
    } else {
      hovers.push((at, at))
    }
  }

  hovers
}

// Moves that are further apart than this are drawn as two stretches.
const hover_gap = 200

pub fn hover_positions(macro: Macro) -> List<Size> {
  var positions = List<Size>(), is_down = false
  for index, event in macro.events {
    match event.action {
      :button_down(_) => is_down = true
      :button_up(_) => is_down = false
      :pointer_move(_) if not is_down => positions.push(index)
      else => {}
    }
  }

  positions
}
