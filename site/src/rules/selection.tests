import ./edits { keep_only, loop_passage }
import ./events { Control, Point }
import ./helpers { Move, Pause, Recordings, clicks_in, macro_of, presses_of, span_at_events }
import ./layout { Part, part_at }
import ./meaning { Modifiers, inputs }
import ./script { Script }

// A click's count is left out, since looping half of a double click parts it.
fn strokes_of(clips: [Clip]) -> List<(Control, Point?, Modifiers)> {
  clips.map(clip => (clip.control, clip.point(), clip.input.modifiers()))
}

test "keeping or looping one tap or click leaves the other presses out, and in their order" (
  recordings: Recordings,
  choice: u8,
) {
  macro = recordings.each_macro()
  presses = presses_of(macro)
  taps = presses.filter(clip => clip.kind != :drag and clip.repeats == 0)
  if taps.is_empty() { return }
  tap = taps[Int(choice) % taps.size]
  passage = Selection.clip(tap).passage(macro)
  kept = keep_only(macro, passage)
  expect strokes_of(presses_of(kept)) == strokes_of([tap])
  expect strokes_of(presses_of(loop_passage(macro, passage, 3)))
    == strokes_of(presses.flat_map(clip => [clip].repeat(if clip == tap { 3 } else { 1 })))

  // Only the modifiers that apply to its press or its release come with it.
  held = [tap.input, inputs(macro.events)[tap.last]].map(input => input.modifiers())
  for clip in clips_of(kept) {
    if clip.control is :key(:modifier(modifier)) { expect held.any(each => each.has(modifier)) }
  }
}

test "any other clip brings along just what's pressed during it" (
  recordings: Recordings,
  choice: u8,
) {
  macro = recordings.each_macro()
  holds = clips_of(macro).filter(clip => clip.kind is :modifier | :drag or clip.repeats > 0)
  if holds.is_empty() { return }
  hold = holds[Int(choice) % holds.size]
  expect strokes_of(presses_of(keep_only(macro, Selection.clip(hold).passage(macro))))
    == strokes_of(presses_of(macro).filter(clip => hold.first <= clip.first < hold.last))
}

fn parting_warning(selection: Selection, macro: Macro) -> Text {
  selection.warnings(macro).filter(warning => warning.contains(" parts ")).join("")
}

// The targets of the presses that join the press before, where just one of the two is selected, or
// where `range` lies between them and has a press in it.
fn parted_targets(macro: Macro, is_selected: fn(Clip) -> Bool, range: Span? = none) -> List<Text> {
  clicks = clips_of(macro).filter(clip => clip.control == :button)
  var targets = List<Text>()
  for index in 1..clicks.size {
    (first, second) = (clicks[index - 1], clicks[index])
    (some(a), some(b)) = (first.point(), second.point()) else panic("a click has a place")
    is_near = (Int(a.x) - b.x).abs() <= 4 and (Int(a.y) - b.y).abs() <= 4
    is_between = range is some(span)
      and first.from < span.from
      and span.to <= second.from
      and clips_of(macro).any(clip => is_selected(clip))
    is_parted = is_between or is_selected(first) != is_selected(second)
    if is_near and second.from - first.from <= 500 and is_parted {
      targets.push(part_at(b)?.label else "the background")
    }
  }

  targets
}

fn expect_warning(warning: Str, targets: [Text]) {
  expect warning.is_empty() == targets.is_empty()
  expect targets.all(target => warning.contains("click on {target}"))
}

test "a selection has a warning just if it parts a double click, and otherwise no edit does" (
  recordings: Recordings,
  a: u8,
  b: u8,
) {
  macro = recordings.each_macro()
  clips = clips_of(macro)
  if clips.is_empty() { return }
  (one, another) = (clips[Int(a) % clips.size], clips[Int(b) % clips.size])
  expect_warning(parting_warning(:clip(one), macro), parted_targets(macro, clip => clip == one))

  span = Span { from: min(one.from, another.to), to: max(one.from, another.to) }
  warning = parting_warning(:range(span), macro)
  expect_warning(warning, parted_targets(macro, clip => span.has(clip.from), range: span))
  if warning.is_empty() {
    (kept, left) = (
      clicks_in(keep_only(macro, span.passage(macro)).events),
      clicks_in(cut(macro, span.passage(macro)).events),
    )
    expect (kept + left).sorted_by(clicks => Int(clicks))
      == clicks_in(macro.events).sorted_by(clicks => Int(clicks))
  }
}

// Whatever else she does comes between quick clicks on one spot.
test "a range with no warning can be looped, and each click stays as single or double as it was" (
  moves: List<(Pause, Move)>,
  a: u8,
  b: u8,
) {
  macro = macro_of(moves.flat_map(move => [(Pause.short, Move.click(:name)), move]))
  clips = clips_of(macro)
  if clips.is_empty() { return }
  one = clips[Int(a) % clips.size]
  span = each(span_at_events(macro, a, b), Span { from: one.from, to: one.to + 1 })
  selection = Selection.range(span)
  if selection.clips(macro).is_empty() or parting_warning(selection, macro) != "" { return }

  presses = clips.filter(clip => clip.control == :button)
  played = presses.filter(clip => clip.from < span.from)
    + presses.filter(clip => span.has(clip.from)).repeat(25)
    + presses.filter(clip => clip.from >= span.to)
  looped =
    clips_of(loop_passage(macro, span.passage(macro), 25)).filter(clip => clip.control == :button)
  expect looped.map(clip => clip.input) == played.map(clip => clip.input)
}

test "the warning names each click that's parted, once" {
  var script = Script()
  script.click(Part.name.middle(), times: 3)
  script.click(Part.more.middle(), times: 2)
  for (from, to, parted) in [
    (140, 160, "the triple click on Name"),
    (0, 160, "the triple click on Name"),
    (140, 460, "the triple click on Name and the double click on More seats"),
  ] {
    expect parting_warning(:range(Span { from, to }), script.macro())
      == "The selection parts {parted}."
  }
}
