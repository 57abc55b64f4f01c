import ./cleaned { Cleaned }
import ./clips { Clip, clips_of }
import ./events { Action, Key, Point }
import ./form { final_form }
import ./helpers { Recordings, click, clicks_in, doing, timed_clicks, times_of }
import ./macro { Builder }
import ./pins { set_pinned }
import ./report { clicks_aimed }
import ./scene { scene_after }
import ./tighten { Pace }
import ./traceless { clean }

fn at(x: Int, y: Int) -> Point { Point { x, y } }

fn places_in(macro: Macro) -> List<Point> { macro.events.filter_map(event => event.action.point()) }

test "a click on any corner of a button goes to its middle, and one just outside stays" {
  (left, top, right, bottom, middle) = each(
    (100, 116, 131, 147, at(116, 132)),
    (180, 116, 211, 147, at(196, 132)),
    (100, 216, 199, 247, at(150, 232)),
    (270, 216, 399, 247, at(335, 232)),
  )
  (x, y) = (each(left - 1, left, right, right + 1), each(top - 1, top, bottom, bottom + 1))
  expected = if left <= x <= right and top <= y <= bottom { middle } else { at(x, y) }
  expect aim(doing([:button_down(at(x, y)), :button_up(at(x, y))]))
    == doing([:button_down(expected), :button_up(expected)])
}

test "a click's moves go with it, however far they wander, and the hovering around it stays" {
  macro = doing([
    :pointer_move(at(271, 217)), :button_down(at(272, 218)), :pointer_move(at(120, 36)),
    :pointer_move(at(290, 230)), :button_up(at(290, 230)), :pointer_move(at(291, 231)),
  ])
  expect places_in(aim(macro)) == [at(271, 217)] + List.filled(4, at(335, 232)) + [at(291, 231)]
}

test "a press stays unless it's released on the button that it began on" {
  (start, end) = each(
    (at(272, 218), at(260, 200)),
    (at(260, 200), at(272, 218)),
    (at(272, 218), at(199, 218)),
    (at(110, 22), at(130, 22)),
    (at(110, 70), at(110, 70)),
    (at(130, 170), at(210, 190)),
  )
  macro = doing([:button_down(start), :pointer_move(end), :button_up(end)])
  expect aim(macro) == macro
}

test "an interrupted press isn't aimed back onto its button" {
  macro = doing([:button_down(at(272, 218))])
  expect aim(macro) == macro and final_form(aim(macro)).accounts.is_empty()
}

// Shift goes down while the button is.
fn pinned_shift_click(point: Point) -> Macro {
  shift = Key.modifier(:shift)
  macro = doing([:button_down(point), :key_down(shift), :button_up(point), :key_up(shift)])
  set_pinned(macro, [0], true)
}

test "an aimed click keeps its time, its pin and the keys that come during it" {
  aimed = aim(pinned_shift_click(at(181, 147)))
  expect aimed == pinned_shift_click(at(196, 132)) and final_form(aimed).seats == 11
}

test "two clicks that would join at the middle get a pause, and slower ones don't" {
  (gap, aimed_gap) = each((80, 550), (300, 550), (500, 550), (501, 501), (2000, 2000))
  aimed = aim(Macro.of(timed_clicks([(1000, at(272, 218)), (1000 + gap, at(398, 246))]), 5000))
  expect aimed.events == timed_clicks([(1000, at(335, 232)), (1000 + aimed_gap, at(335, 232))])
  expect aimed.length == 5000 + aimed_gap - gap
}

test "a pause delays all that follows, so a later double click stays one" {
  presses = [(0, at(182, 118)), (200, at(210, 146)), (400, at(209, 145)), (600, at(182, 118))]
  aimed = aim(Macro.of(timed_clicks(presses), 1000))
  expect places_in(aimed) == List.filled(8, at(196, 132))
  expect times_of(aimed) == [0, 80, 550, 630, 750, 830, 1300, 1380]
  expect clicks_in(aimed.events) == [:single, :single, :double, :single]
}

fn slide_off(point: Point) -> List<Action> { [:button_down(point), :button_up(at(3, 3))] }

test "an aimed click doesn't join a press that slid off from the middle" {
  (edge, near_middle) = (click(at(272, 218)), slide_off(at(337, 230)))
  aimed = aim(doing(each(edge + near_middle, near_middle + edge)))
  expect times_of(aimed) == [0, 100, 550, 650] and places_in(aimed).count(p => p.x == 335) == 2
}

test "a run of clicks stays where it was if one of its presses can't be aimed" {
  (edge, stray) = (click(at(181, 120)), each(click(at(178, 120)), slide_off(at(182, 120))))
  macro = doing(each(edge + stray, stray + edge, edge + edge + edge + stray + edge + edge))
  expect aim(macro) == macro
}

test "half of a double click is aimed if that doesn't part it from the other" {
  aimed = aim(doing(click(at(202, 132)) + slide_off(at(200, 132))))
  expect aimed == doing(click(at(196, 132)) + slide_off(at(200, 132)))
}

test "clicks on opposite corners are tightened as clicks on the middle are" {
  (gap, tidied_gap) = each((300, 550), (520, 520), (2000, 550))
  macro = Macro.of(timed_clicks([(0, at(272, 218)), (gap, at(398, 246))]), 5000)
  expect times_of(Cleaned(macro).tidied(20)) == [0, 20, 40, 60]
  expect times_of(Cleaned(macro).tidied(20, aims_clicks: true))
    == [0, 20, tidied_gap, tidied_gap + 20]
}

// These crowd around the left edge and the middle of More seats, and reach a second button.
table Spot | x: Int | y: Int {
  outside  | 178    | 132
  edge     | 181    | 132
  inside   | 185    | 132
  nearer   | 189    | 132
  near     | 192    | 132
  middle   | 196    | 132
  add      | 272    | 218
  name     | 300    | 36
}

table Gap | time: Int {
  instant | 0
  quick   | 100
  limit   | 500
  slow    | 501
}

// A press that may wander, and may have a key during it.
data Gesture { gap: Gap, start: Spot, via: Spot?, end: Spot?, tabs: Bool, is_pinned: Bool }

fn macro_of_gestures(gestures: [Gesture]) -> Macro {
  var builder = Builder()
  for gesture in gestures {
    (start, end) = (gesture.start, gesture.end else gesture.start)
    builder.wait(gesture.gap.time)
    builder.add(:button_down(at(start.x, start.y)), is_pinned: gesture.is_pinned)
    if gesture.tabs {
      builder.add(:key_down(:named(:tab)), is_pinned: gesture.is_pinned)
      builder.add(:key_up(:named(:tab)))
    }

    if gesture.via is some(via) { builder.add(:pointer_move(at(via.x, via.y))) }
    builder.add(:button_up(at(end.x, end.y)))
  }

  builder.finish()
}

table model_middle(part: Part?) -> Point? {
  some(:fewer) => at(116, 132)
  some(:more)  => at(196, 132)
  some(:admin) => at(150, 232)
  some(:add)   => at(335, 232)
  else         => none
}

fn model_place(macro: Macro, index: Size) -> Point {
  macro.events[index].action.point() else panic("a place was expected")
}

// A clip goes to its middle unless it isn't a click, or it's in a double click with a press that
// stays and is too far from that middle. `step` says which side to look on.
fn model_stays(macro: Macro, clips: [Clip], index: Int, step: Int) -> Bool {
  (clip, start) = (clips[index], model_place(macro, clips[index].first))
  middle = model_middle(part_at(start)) else return true
  if part_at(model_place(macro, clip.last)) != part_at(start) { return true }
  other = clips.get(index + step) else return false
  place = model_place(macro, other.first)
  (Int(other.from) - clip.from).abs() <= 500
    and is_same_spot(place, start)
    and not is_same_spot(place, middle)
    and model_stays(macro, clips, index + step, step)
}

fn model_actions(macro: Macro) -> List<Action> {
  clips = clips_of(macro).filter(clip => clip.control == :button)
  var actions = macro.events.map(event => event.action)
  for index, clip in clips {
    if model_stays(macro, clips, index, -1) or model_stays(macro, clips, index, 1) { continue }
    middle = model_middle(part_at(model_place(macro, clip.first))) else panic("it isn't a button")
    for i in clip.first + 1..clip.last {
      if actions[i] is :pointer_move(_) { actions[i] = :pointer_move(middle) }
    }

    (actions[clip.first], actions[clip.last]) = (:button_down(middle), :button_up(middle))
  }

  actions
}

test "the places match a plain model" (recordings: Recordings, gestures: List<Gesture>) {
  macro = if each(true, false) { macro_of_gestures(gestures) } else { recordings.each_macro() }
  aimed = aim(macro)
  expect aimed.events.map(event => event.action) == model_actions(macro)
  expect aim(aimed) == aimed
}

test "a pause grows only where the clicks would have joined" (gestures: List<Gesture>) {
  macro = macro_of_gestures(gestures)
  (was, now) = (clips_of(macro), clips_of(aim(macro)))
  (before, after) =
    (was.filter(clip => clip.control == :button), now.filter(clip => clip.control == :button))
  for i in 1..before.size {
    gap = before[i].from - before[i - 1].from
    would_join = gap <= 500
      and before[i].input is :press(_, _, :single)
      and (after[i - 1].point(), after[i].point()) is (some(a), some(b))
      and is_same_spot(a, b)
    expect after[i].from - after[i - 1].from == if would_join { 550 } else { gap }
  }
}

test "the switch changes no form, pin or kind of click" (gestures: List<Gesture>, pace: Pace?) {
  macro = macro_of_gestures(gestures)
  cleaned = each(clean(macro), Cleaned(macro))
  (off, on) = (cleaned.tidied(pace), cleaned.tidied(pace, aims_clicks: true))
  expect clicks_in(on.events) == clicks_in(off.events)
  expect on.events.map(event => event.is_pinned) == off.events.map(event => event.is_pinned)
  for count in 0..=off.events.size {
    expect scene_after(on.events[..count]).form == scene_after(off.events[..count]).form
  }

  if clicks_aimed(cleaned, on) == 0 { expect on == off }
}
