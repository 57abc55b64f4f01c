// The lemmas that aiming's claims rest on.
part of aim

// Each target is the button that its press clicks.
spec fn are_clicked(targets: [Part?], events: [Event]) -> Bool {
  targets.size == events.size and every press in 0..events.size {
    targets[press] is none or targets[press] == clicked_button(events, press)
  }
}

// The target of the press that's under way at this event.
spec fn target_at(events: [Event], targets: [Part?], index: Int) -> Part? {
  require 0 <= index < events.size == targets.size

  if events[index].action is :button_down(_) { return targets[index] }
  target_before(events, targets, index)
}

spec fn target_before(events: [Event], targets: [Part?], index: Int) -> Part? {
  require 0 <= index <= events.size == targets.size

  if index == 0 { return none }
  match events[index - 1].action {
    :button_down(_) => targets[index - 1]
    :button_up(_) => none
    else => target_before(events, targets, index - 1)
  }
}

// The same actions and pins, in order, and each later by no more than `delay`.
spec fn is_delayed(events: [Event], source: [Event], delay: Int) -> Bool {
  events.size == source.size and is_in_order(events) and every i in 0..events.size {
    events[i].action == source[i].action
      and events[i].is_pinned == source[i].is_pinned
      and events[i].at <= source[i].at + delay
  }
}

// The two contexts differ only in where the last click was, and in that it came `delay` later.
spec fn differ_by_aiming(aimed: Context, recorded: Context, delay: Int) -> Bool {
  aimed.modifiers == recorded.modifiers and match (aimed.last_click, recorded.last_click) {
    (none, none) => true
    (some(now), some(was)) => now.clicks == was.clicks and now.at == was.at + delay
    else => false
  }
}

proof fn is_still_a_macro(events: [Event], macro: Macro, length: Int) {
  require differ_only_in_place(events, macro.events), is_in_order(events)
  require drags_can_be_performed(events), every event in events { event.at < length }
  claim needs_no_mending(events, length)

  same_depths(events, macro.events)
}

// Only clicks on buttons move, so each drag in a box or on the slider is as it was.
proof fn drags_stay(aimed: [Event], events: [Event], targets: [Part?], count: Size) {
  require count <= aimed.size == events.size, are_clicked(targets, events)
  require drags_can_be_performed(events)
  require every i in 0..events.size {
    aimed[i].action == aimed_at(events[i].action, target_at(events, targets, i))
  }

  claim drags_can_be_performed(aimed[..count])
  claim dragged_to(aimed[..count]) == dragged_to(events[..count])
  claim target_before(events, targets, count) is none or dragged_to(events[..count]) is none

  if count > 0 {
    drags_stay(aimed, events, targets, count - 1)
    is_on_its_target(events, targets, count - 1)
  }
}

proof fn target_is_clicked(events: [Event], targets: [Part?], index: Size) {
  require index < events.size, are_clicked(targets, events)
  claim if target_at(events, targets, index) is some(button) {
    any press in 0..=index {
      any release in index..events.size { is_click(events, press, release, button) }
    }
  }

  if index > 0 { target_is_clicked(events, targets, index - 1) }
}

proof fn is_on_its_target(events: [Event], targets: [Part?], index: Size) {
  require index < events.size, are_clicked(targets, events)
  claim if target_at(events, targets, index) is some(button) {
    button.is_button() and match events[index].action {
      :button_down(point) | :button_up(point) => part_at(point) == button
      else => true
    }
  }

  target_is_clicked(events, targets, index)
}

// A press's target lasts until its release, since no other press can come between the two.
proof fn target_lasts(macro: Macro, targets: [Part?], press: Size, last: Size) {
  require press <= last < macro.events.size == targets.size
  require macro.events[press].action is :button_down(_)
  require every i in press..last { macro.events[i].action is not :button_up(_) }
  claim every i in press..=last { target_at(macro.events, targets, i) == targets[press] }
  claim macro.events[last].action is :button_up(_) or is_down(macro.events[..last + 1], :button)

  if press < last { target_lasts(macro, targets, press, last - 1) }
}

// `aimed` is `input`, moved from somewhere on its target to the middle, if it has a target.
spec fn is_aimed_input(aimed: Input, input: Input, target: Part?) -> Bool {
  button = target else return aimed == input
  button.is_button() and mean_alike(aimed, input) and match (input, aimed) {
    (:press(was, _, _), :press(now, _, _)) | (:lift(was, _), :lift(now, _)) =>
      part_at(was) == button and now == button.middle()
    else => true
  }
}

// The form can't tell where on a button it's pressed, and ignores the moves while one is grabbed.
proof fn same_step(form: Form, aimed: Input, input: Input, target: Part?) {
  require is_aimed_input(aimed, input, target)
  require target is none or input is :press(_, _, _) or form.grabbed == target
  claim identical(form.after(aimed), form.after(input))
  claim target is none or input is :lift(_, _) or form.after(input).grabbed == target
}

// A proof knows nothing of a call that may not return, as one that adds to a full list wouldn't.
proof fn step_returns(form: Form, input: Input) {
  require form.accounts.size < 1 << 48
  claim form.after(input) returns _
  claim form.after(input).accounts.size <= form.accounts.size + 1
}

proof fn same_form(
  aimed: [Input],
  played: [Input],
  events: [Event],
  targets: [Part?],
  count: Size,
) {
  require count <= events.size <= 1 << 48, aimed.size == played.size == events.size == targets.size
  require every i in 0..events.size {
    is_aimed_input(aimed[i], played[i], target_at(events, targets, i))
      and (played[i] is :press(_, _, _)) == (events[i].action is :button_down(_))
      and (played[i] is :lift(_, _)) == (events[i].action is :button_up(_))
  }

  claim form_after(played[..count]).accounts.size <= count
  claim identical(form_after(aimed[..count]), form_after(played[..count]))
  claim if target_before(events, targets, count) is some(button) {
    form_after(played[..count]).grabbed == button
  }

  if count > 0 {
    last = count - 1
    same_form(aimed, played, events, targets, last)
    form = form_after(played[..last])
    step_returns(form, aimed[last])
    same_step(form, aimed[last], played[last], target_at(events, targets, last))
  }
}
