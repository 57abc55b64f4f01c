import ./clips { clips_of }
import ./events { Action, Event, Key, Point }
import ./form { Form, final_form }
import ./helpers {
  Percent, Recordings, clicks_in, macro_of, outline, presses_of, shouting, span_at_events,
  with_drawn_pins,
}
import ./layout { Part, part_at }
import ./meaning { Input, inputs }
import ./pins { set_pinned }
import ./script { Script }

// The clicks are at 0 and 1150, for 100 ms each.
fn two_clicks(first: Point, second: Point) -> Macro {
  var script = Script()
  script.click(first)
  script.wait(1000)
  script.click(second)
  script.macro()
}

test "a hold whose release is cut is released at the seam" {
  expect outline(cut(shouting(), Span { from: 150, to: 590 }.passage(shouting())))
    == ["Shift 0-150", "“A” 100-150", "“d” 160-260"]
}

test "a key whose press is cut goes altogether, but a modifier is pressed again" {
  expect outline(cut(shouting(), Span { from: 0, to: 300 }.passage(shouting())))
    == ["Shift 0-250", "“C” 100-200", "“d” 300-400"]
}

test "a hold that spans the cut is only shortened" {
  expect outline(cut(shouting(), Span { from: 220, to: 370 }.passage(shouting())))
    == ["Shift 0-400", "“A” 100-200", "“C” 250-350", "“d” 450-550"]
}

test "keeping a span keeps its modifiers" {
  expect outline(keep_only(shouting(), Span { from: 240, to: 300 }.passage(shouting())))
    == ["Shift 0-60", "“B” 10-60"]
}

test "each turn of a loop has the modifiers that were recorded" {
  looped = loop_passage(shouting(), Span { from: 390, to: 650 }.passage(shouting()), 3)
  expect clips_of(looped).filter_map(clip => clip.input.typed())
    == ['A', 'B', 'C', 'd', 'C', 'd', 'C', 'd']
  expect looped.length == 750 + 2 * 260
}

test "removing Shift's clip leaves the letters, in lower case" {
  expect outline(remove_clip(shouting(), clips_of(shouting())[0]))
    == ["“a” 100-200", "“b” 250-350", "“c” 400-500", "“d” 600-700"]
}

test "the halves of two clicks don't make a drag" {
  source = two_clicks(Part.admin.middle(), Part.add.middle())
  macro = cut(source, Span { from: 50, to: 1200 }.passage(source))
  expect outline(macro) == ["Click on Admin 0-50"] and final_form(macro).is_admin
}

test "a click that was called off by sliding away stays called off" {
  var script = Script()
  script.drag(Part.add.middle(), Point { x: 3, y: 3 })
  macro = script.macro()
  expect final_form(macro).accounts.is_empty()
  expect final_form(cut(macro, Span { from: 50, to: 540 }.passage(macro))).accounts.is_empty()
  expect final_form(keep_only(macro, Span { from: 0, to: 50 }.passage(macro))).accounts.is_empty()
  expect final_form(loop_passage(macro, Span { from: 0, to: 50 }.passage(macro), 3)).accounts
    .is_empty()
}

test "a click that ended with Shift down still does when its release is cut" {
  (more, shift) = (Part.more.middle(), Key.modifier(:shift))
  macro = Macro.of(
    [
      Event { at: 0, action: :button_down(more) },
      Event { at: 20, action: :key_down(shift) },
      Event { at: 100, action: :button_up(more) },
      Event { at: 150, action: :key_up(shift) },
    ],
    200,
  )
  expect final_form(macro).seats == 11
  expect final_form(keep_only(macro, Span { from: 0, to: 50 }.passage(macro))).seats == 11
}

test "cutting the pause between two clicks doesn't make a double click" {
  source = two_clicks(Part.name.middle(), Part.name.middle())
  macro = cut(source, Span { from: 110, to: 1140 }.passage(source))
  expect outline(macro) == ["Click on Name 0-100", "Click on Name 550-650"]
}

test "looping a click gives single clicks, and looping a double click gives double clicks" {
  var script = Script()
  script.click(Part.name.middle(), times: 2)
  expect clicks_in(
    loop_passage(script.macro(), Span { from: 0, to: 300 }.passage(script.macro()), 2).events
  ) == [:single, :double, :single, :double]
  expect clicks_in(
    loop_passage(script.macro(), Span { from: 0, to: 140 }.passage(script.macro()), 2).events
  ) == [:single, :single, :double]
}

test "removing a click doesn't join those on either side of it" {
  var script = Script()
  for part in [Part.name, Part.email, Part.name] { script.click(part.middle()) }
  macro = script.macro()
  expect clicks_in(remove_clip(macro, clips_of(macro)[1]).events) == [:single, :single]
}

test "the second half of a double click doesn't join some other click" {
  var script = Script()
  script.click(Part.name.middle())
  script.wait(1000)
  script.click(Part.name.middle(), times: 2)
  expect clicks_in(cut(script.macro(), Span { from: 120, to: 1280 }.passage(script.macro())).events)
    == [:single, :single]
}

test "a pin goes wherever its press does" {
  looped = loop_passage(
    set_pinned(shouting(), [1], true),
    Span { from: 90, to: 240 }.passage(shouting()),
    2,
  )
  expect clips_of(looped).filter(clip => clip.is_pinned).map(clip => clip.from) == [100, 250]
}

test "a pinned modifier is still pinned when it's pressed at the cut" {
  source = set_pinned(shouting(), [0], true)
  edited = cut(source, Span { from: 0, to: 50 }.passage(source))
  expect clips_of(edited).filter(clip => clip.is_pinned).map(clip => clip.name()) == ["Shift"]
}

fn span_of(macro: Macro, a: Percent, b: Percent) -> Span {
  Span { from: macro.length * min(a, b) / 100, to: macro.length * max(a, b) / 100 }
}

// What Cut, Keep only this and Loop make of the span, each with the spans that it should have
// played.
fn three_edits(macro: Macro, span: Span, turns: Size = 3) -> List<(Macro, List<Span>)> {
  (head, tail) = (Span { from: 0, to: span.from }, Span { from: span.to, to: macro.length })
  passage = span.passage(macro)
  [
    (cut(macro, passage), [head, tail]),
    (keep_only(macro, passage), [span]),
    (loop_passage(macro, passage, turns), [head] + List.filled(turns, span) + [tail]),
  ]
}

// The edited macro has the presses in these spans, each with the modifiers that it was recorded
// with. A click may only be a double or triple click if it was one, and follows the same click.
fn expect_presses(edited: Macro, source: Macro, spans: [Span]) {
  recorded = presses_of(source)
  played = spans.flat_map(span => recorded.filter(clip => span.has(clip.from)))
  found = presses_of(edited)
  expect found.size == played.size
  for index, clip in found {
    if (clip.input, played[index].input)
        is (:press(point, held, clicks), :press(was_at, was_held, was)) {
      expect point == was_at and held == was_held and Int(clicks) <= Int(was)
      if clicks != :single {
        before = played[..index].last_where(other => other.control == :button)
        expect before == recorded.last_where(
          other => other.control == :button and other.first < played[index].first
        )
      }
    } else {
      expect clip.input == played[index].input
    }
  }
}

test "an edit keeps the meaning of every press that it leaves" (
  recordings: Recordings,
  a: Percent,
  b: Percent,
) {
  macro = recordings.each_macro()
  for (edited, spans) in three_edits(macro, span_of(macro, a, b)) {
    expect_presses(edited, macro, spans)
  }
}

test "cutting nothing, or looping once, changes nothing" (
  recordings: Recordings,
  a: Percent,
  b: Percent,
) {
  macro = recordings.each_macro()
  expect cut(macro, span_of(macro, a, a).passage(macro)) == macro
  expect loop_passage(macro, span_of(macro, a, b).passage(macro), 1) == macro
}

test "no edit through a flurry of clicks gives one a new meaning" {
  macro = macro_of([
    (:short, :click(:name)),
    (:long, :down(:shift)),
    (:short, :click(:beside_name)),
    (:short, :click(:name)),
    (:short, :up(:shift)),
    (:short, :click(:name)),
    (:short, :click(:admin)),
    (:short, :click(:name)),
  ])
  edges = macro.events.flat_map(event => [event.at, event.at + 1])
  for index, from in edges {
    for to in edges[index..] {
      for (edited, spans) in three_edits(macro, Span { from, to }, turns: 2) {
        expect_presses(edited, macro, spans)
      }
    }
  }
}

// A plain model of an edit, which goes by clips and times. It leaves out the modifiers' own events.
type Model {
  timeline: List<(Int, Action)> = [],
  now: Int = 0,
  holding: List<Clip> = [],
  pointer: Point = Point { x: 0, y: 0 },
  // The last click that was played, and when.
  last_click: (Clip, Int)? = none,
}

fn modeled(source: Macro, spans: [Span], removed: Clip? = none) -> Model {
  var model = Model {}
  clips = clips_of(source)
  for span in spans.filter(span => span.from < span.to) {
    model.release_unless(source, clip => clip.from < span.from <= clip.to)
    var time = span.from
    for index, event in source.events {
      if not span.from <= event.at < span.to { continue }
      model.now += event.at - time
      time = event.at
      match clips.first_where(clip => clip.has(index, event)) {
        none => model.write(event.action)
        some(clip) if clip == removed or clip.kind == :modifier => {}
        some(clip) => model.play(clip, index, event.action, clips)
      }
    }

    model.now += span.to - time
  }

  model.release_unless(source, _ => false)
  model
}

fn Model.play(edit self, clip: Clip, index: Size, action: Action, clips: [Clip]) {
  if index == clip.first {
    if clip.control == :button { @keep_apart(clip, clips) }
    @holding.push(clip)
  }

  is_drag = @holding.has(clip) and clip.target() is "Name" | "Email" | "Storage"
  match action {
    :button_up(_) if is_drag => @write(:button_up(@pointer))
    :pointer_move(point) => if not is_drag or point != @pointer { @write(action) }
    else => if @holding.has(clip) { @write(action) }
  }

  if index == clip.last { @holding.retain(other => other != clip) }
}

fn Model.keep_apart(edit self, click: Clip, clips: [Clip]) {
  if @last_click is some((last, at))
      and (last.point(), click.point()) is (some(a), some(b))
      and (Int(a.x) - b.x).abs() <= 4
      and (Int(a.y) - b.y).abs() <= 4 {
    followed = clips.last_where(other => other.control == :button and other.first < click.first)
    was_double = followed == last and click.from - last.from <= 500
    if @now - at <= 500 and not was_double { @now = at + 550 }
  }

  @last_click = (click, @now)
}

fn Model.release_unless(edit self, source: Macro, goes_on: fn(Clip) -> Bool) {
  for clip in @holding.reversed().filter(clip => not goes_on(clip)) {
    @write(match (clip.control, clip.point().map(part_at) else none) {
      (:key(key), _) => :key_up(key)
      (:button, some(:fewer | :more | :admin | :add)) => source.events[clip.last].action
      (:button, _) => :button_up(@pointer)
    })
  }

  @holding.retain(clip => goes_on(clip))
}

fn Model.write(edit self, action: Action) {
  @timeline.push((@now, action))
  @pointer = action.point() else @pointer
}

fn expect_model(edited: Macro, model: Model) {
  events = edited.events.filter(event => not event.action.control().is_modifier())
  expect events.map(event => (Int(event.at), event.action)) == model.timeline

  // A release at the very end needs a millisecond of its own.
  expect edited.length == max(model.now, edited.events.last().map(event => event.at + 1) else 0)
}

test "an edit has the repeats, moves, releases and times of a plain model" (
  recordings: Recordings,
  a: u8,
  b: u8,
) {
  macro = recordings.each_macro()
  for (edited, spans) in three_edits(macro, span_at_events(macro, a, b)) {
    expect_model(edited, modeled(macro, spans))
  }
}

// What each of these clicks or drags would do to the seats, the tick and the accounts.
fn effects_of(clips: [Clip], macro: Macro) -> List<(Int, Bool, Int)> {
  meanings = inputs(macro.events)
  clips.filter(clip => clip.control == :button).map(clip => {
    var form = Form { seats: 50 }
    for index in [clip.first, clip.last] { form.apply(meanings[index]) }
    (Int(form.seats), form.is_admin, Int(form.accounts.size))
  })
}

fn expect_effects(edited: Macro, source: Macro, spans: [Span]) {
  played = spans.flat_map(span => clips_of(source).filter(clip => span.has(clip.from)))
  expect effects_of(clips_of(edited), edited) == effects_of(played, source)
}

test "a click that an edit leaves does to the form's buttons just what it did" (
  recordings: Recordings,
  a: u8,
  b: u8,
) {
  macro = recordings.each_macro()
  for (edited, spans) in three_edits(macro, span_at_events(macro, a, b)) {
    expect_effects(edited, macro, spans)
  }
}

// A modifier's hold is left if any of it is, and any other clip if its press is.
fn expect_pins(edited: Macro, source: Macro, spans: [Span]) {
  played = spans.filter(span => span.from < span.to)
  for pinned in clips_of(source).filter(clip => clip.is_pinned) {
    is_left = played.any(span => {
      span.has(pinned.from) or (pinned.kind == :modifier and pinned.from < span.from <= pinned.to)
    })

    expect clips_of(edited).any(clip => clip.is_pinned and clip.control == pinned.control)
      == is_left
  }
}

test "whatever an edit leaves of a pinned clip is pinned" (
  recordings: Recordings,
  choice: u8,
  a: u8,
  b: u8,
) {
  macro = with_drawn_pins(recordings.each_macro(), [choice])
  span = span_at_events(macro, a, b)
  for (edited, spans) in three_edits(macro, span, turns: 2) { expect_pins(edited, macro, spans) }
  expect cut(macro, Span { from: span.from, to: span.from }.passage(macro)) == macro
}

test "removing any clip takes out just its own events" (recordings: Recordings, choice: u8) {
  macro = recordings.each_macro()
  clips = clips_of(macro)
  if clips.is_empty() { return }
  clip = clips[Int(choice) % clips.size]
  var others = List<Action>()
  for index, event in macro.events {
    if not clip.has(index, event) { others.push(event.action) }
  }

  edited = remove_clip(macro, clip)
  expect edited.events.map(event => event.action) == others
  expect_model(edited, modeled(macro, [Span { from: 0, to: macro.length }], removed: clip))
}

// What each stroke and move means, repeats included.
fn strokes_and_moves(macro: Macro, span: Span) -> List<Input> {
  inputs(macro.events)[macro.count_before(span.from)..macro.count_before(span.to)]
    .filter(input => input is :stroke(_, _) | :move(_, _))
}

test "the repeats and moves that a cut leaves have the modifiers that they had" (
  recordings: Recordings,
  a: u8,
  b: u8,
) {
  macro = recordings.each_macro()
  span = span_at_events(macro, a, b)
  edited = cut(macro, span.passage(macro))
  var recorded = strokes_and_moves(macro, Span { from: 0, to: span.from })
    + strokes_and_moves(macro, Span { from: span.to, to: macro.length })
  for input in strokes_and_moves(edited, Span { from: 0, to: edited.length }) {
    // Only the repeats of a key whose press was cut may be missing, which the model checks.
    found = recorded.find(input)
    expect found is not none
    recorded.remove_range(0, (found else 0) + 1)
  }
}
