// A Macro is a list of events in which every press has exactly one release. Only this file can make
// one, so no recording, cut or loop can leave a key held.
import ./events { Action, Control, Event, Key, Millis, Modifier, Point }
import ./layout { part_at }
import ./meaning { Modifiers }

part proofs/macro

// How many more times the control has been pressed than released.
pub spec fn depth(events: [Event], control: Control) -> Int {
  events.count(event => event.action.pressed() == control)
    - events.count(event => event.action.released() == control)
}

// Nothing is pressed while it's down, or released while it's up.
pub spec fn alternates(events: [Event]) -> Bool {
  every control: Control {
    every count in 0..=events.size { 0 <= depth(events[..count], control) <= 1 }
  }
}

pub spec fn is_down(events: [Event], control: Control) -> Bool { depth(events, control) == 1 }

// To a browser a repeat is one more keydown, so a repeat of a key that's up would never be
// released.
pub spec fn repeats_while_down(events: [Event]) -> Bool {
  every i in 0..events.size {
    if events[i].action is :key_repeat(key) { is_down(events[..i], :key(key)) }
  }
}

pub spec fn is_in_order(events: [Event]) -> Bool {
  every later in 0..events.size {
    every earlier in 0..later { events[earlier].at <= events[later].at }
  }
}

// Where a drag in a box or on the slider has got to, if these events end with one under way.
pub spec fn dragged_to(events: [Event]) -> Point? {
  last = try events.last()
  match last.action {
    :button_down(point) => if part_at(point) is some(part) and not part.is_button() {
      point
    } else {
      none
    }
    :pointer_move(point) => dragged_to(events[..events.size - 1]).map(_ => point)
    :button_up(_) => none
    else => dragged_to(events[..events.size - 1])
  }
}

// A real pointer has to move before it can let go somewhere else, and can't move to where it is.
// The form follows each move of a drag, so a list that did either would play back otherwise.
pub spec fn drags_can_be_performed(events: [Event]) -> Bool {
  every i in 0..events.size {
    if dragged_to(events[..i]) is some(reached) {
      match events[i].action {
        :button_up(point) => point == reached
        :pointer_move(point) => point != reached
        else => true
      }
    }
  }
}

pub type Macro { pub readonly events: List<Event>, pub readonly length: Millis }
  // Every press has exactly one release: the two take turns, and nothing is down at the end.
  claim alternates(@events)
  claim every control: Control { depth(@events, control) == 0 }
  claim repeats_while_down(@events)
  claim drags_can_be_performed(@events)
  claim is_in_order(@events)
  claim every event in @events { event.at < @length }

pub fn Macro.empty() -> Macro { Macro { events: [], length: 0 } }

// Makes a macro of any events at all, by mending them as a Builder does.
pub fn Macro.of(events: [Event], length: Millis) -> Macro {
  claim if needs_no_mending(events, length) { result.events == events and result.length == length }

  var builder = Builder()
  for index, event in events {
    invariant if needs_no_mending(events, length) {
      builder.events == events[..index] and builder.now == (events[..index].last()?.at else 0)
    }

    // This step makes the proof quicker.
    prove if needs_no_mending(events, length) {
      builder.allows(event.action) and builder.placed(event.action) == event.action
    }

    builder.wait_until(event.at)
    builder.add(event.action, is_pinned: event.is_pinned)
  }

  builder.wait_until(length)
  builder.finish()
}

// These are a Macro's own claims.
pub spec fn needs_no_mending(events: [Event], length: Int) -> Bool {
  alternates(events)
    and (every control: Control { depth(events, control) == 0 })
    and repeats_while_down(events)
    and drags_can_be_performed(events)
    and is_in_order(events)
    and every event in events { event.at < length }
}

pub spec fn has_same_actions(a: [Event], b: [Event]) -> Bool {
  a.size == b.size and every i in 0..a.size { a[i].action == b[i].action }
}

// The same actions at other times. The result ends with its last event.
pub fn Macro.retimed(self, take events: List<Event>) -> Macro {
  proved require has_same_actions(events, @events) and is_in_order(events)
  claim result.events == events

  proof same_depths(events, @events)
  proof same_drags(events, @events)
  Macro { events, length: shortest_length(events) }
}

// A macro has to last until just after its last event.
fn shortest_length(events: [Event]) -> Millis {
  if events.last() is some(last) { last.at + 1 } else { 0 }
}

// How many events come before this time.
pub fn Macro.count_before(self, time: Int) -> Size {
  @events.partition_point(event => event.at < time)
}

// A macro that's being written, in which controls may still be down.
pub type Builder {
  pub readonly events: List<Event> = [],
  pub readonly now: Millis = 0,
  // What's down, in the order that it was pressed.
  pub readonly held: List<Control> = [],
  pointer: Point = Point { x: 0, y: 0 },
  // The button went down in a box or on the slider, and is still down.
  is_dragging: Bool = false,
}
  claim dragged_to(@events) == if @is_dragging { some(@pointer) } else { none }
  claim alternates(@events)
  claim every control: Control {
    depth(@events, control) == if @held.has(control) { 1 } else { 0 }
  }
  claim repeats_while_down(@events)
  claim drags_can_be_performed(@events)
  claim is_in_order(@events)
  claim every event in @events { event.at <= @now }

pub fn Builder.new() -> Builder { Builder {} }

pub fn Builder.wait(edit self, pause: Millis) { @now += pause }

pub fn Builder.wait_until(edit self, time: Millis) { @now = max(@now, time) }

// A press is only possible while its control is up, and a repeat or a release while it's down. A
// drag's move has to go somewhere.
fn Builder.allows(self, action: Action) -> Bool {
  match action {
    :key_down(key) => not @held.has(:key(key))
    :key_repeat(key) | :key_up(key) => @held.has(:key(key))
    :button_down(_) => not @held.has(:button)
    :button_up(_) => @held.has(:button)
    :pointer_move(point) => not @is_dragging or point != @pointer
  }
}

// A drag is released where it has got to, even if the moves to its own release are gone.
fn Builder.placed(self, action: Action) -> Action {
  if @is_dragging and action is :button_up(_) { :button_up(@pointer) } else { action }
}

// Adds the action at the present time, unless it's impossible. The release of a drag in a box or on
// the slider is moved to where that drag has got to.
pub fn Builder.add(edit self, action: Action, is_pinned: Bool = false) {
  claim if old @allows(action) {
    @events == old @events + [Event { at: @now, action: old @placed(action), is_pinned }]
  } else {
    identical(self, old self)
  }

  if not @allows(action) { return }
  placed = @placed(action)
  @events.push(Event { at: @now, action: placed, is_pinned })
  if action.pressed() is some(control) { @held.push(control) }
  if action.released() is some(control) { @held.retain(other => other != control) }
  @pointer = placed.point() else @pointer
  if action is :button_down(point) { @is_dragging = begins_drag(point) }
  if action is :button_up(_) { @is_dragging = false }
}

fn begins_drag(point: Point) -> Bool { part_at(point) is some(part) and not part.is_button() }

// Ends a hold that wasn't let go, so the release does nothing to the form.
pub fn Builder.release(edit self, control: Control) {
  @add(match control {
    :key(key) => :key_up(key)
    :button => :button_up(@harmless_point())
  })
}

// Where the pointer last was, unless it's still on one of the form's buttons that it pressed. A
// release there would be a click, so it slides off, as a person would to call one off.
fn Builder.harmless_point(self) -> Point {
  press = @events.last_where(event => event.action is :button_down(_))
  part = part_at(press?.action.point() else return @pointer) else return @pointer
  if part.is_button() and part_at(@pointer) == part { part.just_above() } else { @pointer }
}

pub spec fn presses_non_modifier(action: Action) -> Bool {
  action.pressed() is some(control) and not control.is_modifier()
}

// `after` goes on from `before`, and presses nothing more but modifiers.
pub spec fn adds_no_press(before: [Event], after: [Event]) -> Bool {
  before.size <= after.size
    and after[..before.size] == before
    and every i in before.size..after.size { not presses_non_modifier(after[i].action) }
}

// Presses these modifiers, and releases the others.
pub fn Builder.hold_just(edit self, modifiers: Modifiers) {
  claim adds_no_press(old @events, @events)
  claim every control: Control {
    @held.has(control)
      == if control is :key(:modifier(modifier)) {
        modifiers.has(modifier)
      } else {
        (old @held).has(control)
      }
  }

  for index, modifier in Modifier.all {
    invariant every control: Control {
      @held.has(control)
        == if control is :key(:modifier(done)) and Int(done) < index {
          modifiers.has(done)
        } else {
          (old @held).has(control)
        }
    }

    key = Key.modifier(modifier)
    @add(if modifiers.has(modifier) { :key_down(key) } else { :key_up(key) })
  }
}

// The latest press is released first, so a modifier outlasts what it modifies.
pub fn Builder.release_all(edit self) {
  claim @held.is_empty() and adds_no_press(old @events, @events)
  claim if old @held.is_empty() { identical(self, old self) }

  while @held.last() is some(control) { @release(copy control) }
}

pub fn Builder.finish(take self) -> Macro {
  claim adds_no_press(@events, result.events)

  @release_all()
  Macro { events: @events, length: max(@now, shortest_length(@events)) }
}
