import ./clips { clips_of, hover_positions }
import ./edits { loop_passage }
import ./helpers { Recordings, outline, shouting, span_at_events, times_of }
import ./layout { Part }
import ./script { Script }

test "the rest of a turn waits for the value that it types, and so does what follows" {
  turns = ['x', 'y'].map(letter => [Retyping { position: 5, at: 380, value: [letter] }].list())
  looped = loop_retyping(shouting(), Span { from: 360, to: 580 }.passage(shouting()), turns)
  expect outline(looped.macro)[3..] == [
    "Ctrl 410-500", "Ctrl+a 440-470", "“x” 530-560", "Shift 590-790", "“C” 640-740",
    "Shift 820-840", "Ctrl 870-960", "Ctrl+a 900-930", "“y” 990-1020", "Shift 1050-1250",
    "“C” 1100-1200", "“d” 1300-1400",
  ]
  expect looped.seams == [5, 16, 28] and looped.macro.length == 750 + 220 + 2 * 240
}

test "a turn's click waits only if the new keys haven't already parted it from the last" {
  var script = Script()
  script.click(Part.name.middle())
  for (value, second) in [(['a'].repeat(1), 550), (['a'].repeat(5), 570)] {
    turn: List<Retyping> = [Retyping { position: 2, at: 120, value }]
    looped = loop_retyping(script.macro(), Span { from: 0, to: 150 }.passage(script.macro()), [
      turn,
      turn,
    ]).macro
    expect clips_of(looped).filter(clip => clip.kind == :click).map(clip => clip.from)
      == [0, second]
  }
}

test "hovering before and after the turns stays" {
  var script = Script()
  for part in [Part.name, Part.email, Part.add] { script.glide(part.middle()) }
  looped = loop_retyping(script.macro(), Span { from: 110, to: 810 }.passage(script.macro()), [
    [],
    [],
  ]).macro
  expect times_of(looped) == [50, 100, 1550, 1600]
}

fn without_hovering(macro: Macro) -> List<Event> {
  hovering = hover_positions(macro)
  List
    .filled_by(macro.events.size, i => Size(i))
    .filter(i => not hovering.has(i))
    .map(i => macro.events[i])
}

test "turns that type nothing are a plain loop, with no hovering of their own" (
  recordings: Recordings,
  a: u8,
  b: u8,
) {
  macro = recordings.each_macro()
  span = span_at_events(macro, a, b)
  if span.length() == 0 { return }
  (looped, plain) = (
    loop_retyping(macro, span.passage(macro), [[], [], []]),
    loop_passage(macro, span.passage(macro), 3),
  )
  expect without_hovering(looped.macro) == without_hovering(plain)
  expect hover_positions(looped.macro).all(i => not looped.seams[0] <= i < looped.seams[3])
}
