import ./clips { clips_of }
import ./events { Point }
import ./form { final_form }
import ./helpers { Percent, Recordings, clicks_in, macro_of }
import ./layout { Part }
import ./script { Script }

fn outline(macro: Macro) -> List<Text> {
  clips_of(macro).map(clip => "{clip.name()} {clip.from}-{clip.to}")
}

// Shift is down from 0 to 550, over "A" at 100, "B" at 250 and "C" at 400. "d" follows at 600.
fn shouting() -> Macro {
  var script = Script()
  script.modifier_down(:shift)
  script.write("abc")
  script.modifier_up(:shift)
  script.write("d")
  script.macro()
}

// The clicks are at 0 and 1150, for 100 ms each.
fn two_clicks(first: Point, second: Point) -> Macro {
  var script = Script()
  script.click(first)
  script.wait(1000)
  script.click(second)
  script.macro()
}

test "a hold whose release is cut is released at the seam" {
  expect outline(cut(shouting(), Span { from: 150, to: 590 }))
    == ["Shift 0-150", "“A” 100-150", "“d” 160-260"]
}

test "a key whose press is cut goes altogether, but a modifier is pressed again" {
  expect outline(cut(shouting(), Span { from: 0, to: 300 }))
    == ["Shift 0-250", "“C” 100-200", "“d” 300-400"]
}

test "a hold that spans the cut is only shortened" {
  expect outline(cut(shouting(), Span { from: 220, to: 370 }))
    == ["Shift 0-400", "“A” 100-200", "“C” 250-350", "“d” 450-550"]
}

test "keeping a span keeps its modifiers" {
  expect outline(keep_only(shouting(), Span { from: 240, to: 300 })) == ["Shift 0-60", "“B” 10-60"]
}

test "each turn of a loop has the modifiers that were recorded" {
  looped = loop_span(shouting(), Span { from: 390, to: 650 }, 3)
  expect clips_of(looped).filter_map(clip => clip.input.typed())
    == ['A', 'B', 'C', 'd', 'C', 'd', 'C', 'd']
  expect looped.length == 750 + 2 * 260
}

test "removing Shift's clip leaves the letters, in lower case" {
  expect outline(remove_clip(shouting(), clips_of(shouting())[0]))
    == ["“a” 100-200", "“b” 250-350", "“c” 400-500", "“d” 600-700"]
}

test "the halves of two clicks don't make a drag" {
  macro = cut(two_clicks(Part.admin.middle(), Part.add.middle()), Span { from: 50, to: 1200 })
  expect outline(macro) == ["Click on Admin 0-50"] and final_form(macro).is_admin
}

test "cutting the pause between two clicks doesn't make a double click" {
  macro = cut(two_clicks(Part.name.middle(), Part.name.middle()), Span { from: 110, to: 1140 })
  expect outline(macro) == ["Click on Name 0-100", "Click on Name 550-650"]
}

test "looping a click gives single clicks, and looping a double click gives double clicks" {
  var script = Script()
  script.click(Part.name.middle(), times: 2)
  expect clicks_in(loop_span(script.macro(), Span { from: 0, to: 300 }, 2))
    == [:single, :double, :single, :double]
  expect clicks_in(loop_span(script.macro(), Span { from: 0, to: 140 }, 2))
    == [:single, :single, :double]
}

test "removing a click doesn't join those on either side of it" {
  var script = Script()
  for part in [Part.name, Part.email, Part.name] { script.click(part.middle()) }
  macro = script.macro()
  expect clicks_in(remove_clip(macro, clips_of(macro)[1])) == [:single, :single]
}

test "the second half of a double click doesn't join some other click" {
  var script = Script()
  script.click(Part.name.middle())
  script.wait(1000)
  script.click(Part.name.middle(), times: 2)
  expect clicks_in(cut(script.macro(), Span { from: 120, to: 1280 })) == [:single, :single]
}

test "a pin goes wherever its press does" {
  looped = loop_span(set_pinned(shouting(), [1], true), Span { from: 90, to: 240 }, 2)
  expect clips_of(looped).filter(clip => clip.is_pinned).map(clip => clip.from) == [100, 250]
}

fn span_of(macro: Macro, a: Percent, b: Percent) -> Span {
  Span { from: macro.length * min(a, b) / 100, to: macro.length * max(a, b) / 100 }
}

// The edited macro has the presses in these spans, each with the modifiers that it was recorded
// with. A click may only be a double or triple click if it was one, and follows the same click.
fn expect_presses(edited: Macro, source: Macro, spans: [Span]) {
  recorded = clips_of(source).filter(clip => clip.kind != :modifier)
  played = spans.flat_map(span => recorded.filter(clip => span.has(clip.from)))
  found = clips_of(edited).filter(clip => clip.kind != :modifier)
  expect found.size == played.size
  for index, clip in found {
    if (clip.input, played[index].input)
        is (:press(point, held, clicks), :press(was_at, was_held, was)) {
      expect point == was_at and held == was_held and Int(clicks) <= Int(was)
      if clicks != :single {
        before = played[..index].last_where(other => other.control == :button)
        expect before == recorded.last_where(
          other => other.control == :button and other.first < played[index].first
        )
      }
    } else {
      expect clip.input == played[index].input
    }
  }
}

test "an edit keeps the meaning of every press that it leaves" (
  recordings: Recordings,
  a: Percent,
  b: Percent,
) {
  macro = recordings.each_macro()
  span = span_of(macro, a, b)
  (head, tail) = (Span { from: 0, to: span.from }, Span { from: span.to, to: macro.length })
  expect_presses(cut(macro, span), macro, [head, tail])
  expect_presses(keep_only(macro, span), macro, [span])
  expect_presses(loop_span(macro, span, 3), macro, [head, span, span, span, tail])
}

test "cutting nothing, or looping once, changes nothing" (
  recordings: Recordings,
  a: Percent,
  b: Percent,
) {
  macro = recordings.each_macro()
  expect cut(macro, span_of(macro, a, a)) == macro
  expect loop_span(macro, span_of(macro, a, b), 1) == macro
}

test "no cut or loop through a flurry of clicks gives one a new meaning" {
  macro = macro_of([
    (:short, :click(:name)),
    (:long, :down(:shift)),
    (:short, :click(:beside_name)),
    (:short, :click(:name)),
    (:short, :up(:shift)),
    (:short, :click(:name)),
    (:short, :click(:admin)),
    (:short, :click(:name)),
  ])
  edges = macro.events.flat_map(event => [event.at, event.at + 1])
  for index, from in edges {
    for to in edges[index..] {
      (head, span, tail) =
        (Span { from: 0, to: from }, Span { from, to }, Span { from: to, to: macro.length })
      expect_presses(cut(macro, span), macro, [head, tail])
      expect_presses(loop_span(macro, span, 2), macro, [head, span, span, tail])
    }
  }
}
