import ./cleaned { Cleaned }
import ./clips { clips_of }
import ./edits { cut, keep_only, loop_passage, remove_clip }
import ./events { Point }
import ./form { final_form }
import ./helpers { Recordings, macro_of_deeds, span_at_events }
import ./layout { Part }
import ./recorder { KeyReport, PointerReport, Recorder }
import ./script { Script }
import ./span { Span }
import ./traceless { clean }
import ./turns { Retyping, loop_retyping }

test "each event is written with its meaning" {
  var script = Script()
  script.modifier_down(:shift)
  script.hold(:character('a'), 1)
  script.modifier_up(:shift)
  script.click(Point { x: 7, y: 9 }, times: 2)
  script.chord(:control, :character('"'))
  expect as_json(entries_of(script.macro())).lines() == [
    `[`,
    `  {"at":0,"type":"keydown","key":"Shift"},`,
    `  {"at":100,"type":"keydown","key":"a","text":"A","modifiers":["Shift"]},`,
    `  {"at":500,"type":"keydown","key":"a","text":"A","repeat":true,"modifiers":["Shift"]},`,
    `  {"at":540,"type":"keyup","key":"a"},`,
    `  {"at":590,"type":"keyup","key":"Shift"},`,
    `  {"at":640,"type":"pointerdown","x":7,"y":9,"clicks":1},`,
    `  {"at":740,"type":"pointerup","x":7,"y":9},`,
    `  {"at":790,"type":"pointerdown","x":7,"y":9,"clicks":2},`,
    `  {"at":890,"type":"pointerup","x":7,"y":9},`,
    `  {"at":940,"type":"keydown","key":"Control"},`,
    `  {"at":1040,"type":"keydown","key":"\"","modifiers":["Control"]},`,
    `  {"at":1140,"type":"keyup","key":"\""},`,
    `  {"at":1190,"type":"keyup","key":"Control"}`,
    `]`,
  ]
}

test "in the JSON itself, every press has exactly one release" (recordings: Recordings) {
  var held = Set<Text>()
  for entry in json.decode<List<Entry>>(as_json(entries_of(recordings.each_macro()))) {
    name = entry.key else "the button"
    match entry.kind {
      :keydown if entry.repeat == true => expect held.has(name)
      :keydown | :pointerdown => {
        expect not held.has(name)
        held.add(name)
      }
      :keyup | :pointerup => {
        expect held.has(name)
        _ = held.swap_remove(name)
      }
      :pointermove => {}
    }
  }

  expect held.size == 0
}

test "in the JSON itself, the modifiers and click counts follow from the entries before" (
  recordings: Recordings,
) {
  var held = Set<Text>(), last_click: Entry? = none
  for entry in json.decode<List<Entry>>(as_json(entries_of(recordings.each_macro()))) {
    down = ["Control", "Alt", "Shift", "Meta"].filter(name => held.has(name))
    if entry.key is some(name) and name is "Control" | "Alt" | "Shift" | "Meta" {
      if entry.kind == :keydown { held.add(name) } else { _ = held.swap_remove(name) }
    } else if entry.kind != :keyup {
      expect (entry.modifiers else []).join("+") == down.join("+")
    }

    if entry.kind == :pointerdown {
      joined = if last_click is some(last) and are_close(last, entry) {
        last.clicks else 0
      } else {
        0
      }

      expect entry.clicks == min(joined + 1, 3)
      last_click = entry
    }
  }
}

fn are_close(a: Entry, b: Entry) -> Bool {
  (a.x, a.y, b.x, b.y) is (some(a_x), some(a_y), some(b_x), some(b_y))
    and (a_x - b_x).abs() <= 4
    and (a_y - b_y).abs() <= 4
    and b.at - a.at <= 500
}

// What the page records if the macro's list is performed in the practice form.
fn played_back(macro: Macro) -> Macro {
  var recorder = Recorder(), down = List<Text>()
  for entry in entries_of(macro) {
    code = entry.key else ""
    if entry.kind == :keydown { down.push(code) }
    if entry.kind == :keyup { down.retain(other => other != code) }
    modifiers = Modifiers {
      control: down.has("Control"),
      alt: down.has("Alt"),
      shift: down.has("Shift"),
      meta: down.has("Meta"),
    }

    name = if code.chars.list() is [character] { "{modifiers.cased(character)}" } else { code }
    key = KeyReport { at: entry.at, name, code, modifiers }
    point = Point { x: entry.x else 0, y: entry.y else 0 }
    pointer = PointerReport { at: entry.at, point, modifiers }
    match entry.kind {
      :keydown => _ = recorder.key_down(key, is_repeat: entry.repeat == true)
      :keyup => recorder.key_up(key)
      :pointerdown => recorder.button_down(pointer)
      :pointermove => recorder.pointer_move(pointer)
      :pointerup => recorder.button_up(pointer)
    }
  }

  recorder.macro(macro.length)
}

fn edits_of(macro: Macro, span: Span) -> List<Macro> {
  retyping = Retyping { position: macro.count_before(span.to), at: span.to, value: ['A'] }
  [
    cut(macro, span.passage(macro)),
    keep_only(macro, span.passage(macro)),
    loop_passage(macro, span.passage(macro), 2),
    loop_retyping(macro, span.passage(macro), [[retyping], [retyping]]).macro,
  ] + clips_of(macro).filter(clip => clip.from == span.from).map(clip => remove_clip(macro, clip))
}

test "the list of any edit, however it's tidied, plays back to the form that the page shows" (
  recordings: Recordings,
  a: u8,
  b: u8,
) {
  recorded = played_back(recordings.each_macro())
  for edited in edits_of(recorded, span_at_events(recorded, a, b)) {
    for tidied in [Cleaned(edited).tidied(none), clean(edited).tidied(60, aims_clicks: true)] {
      expect final_form(played_back(tidied)) == final_form(edited)
    }
  }
}

test "whichever of the pointer's events is cut, the list plays back to the form that the page shows" (
  recordings: Recordings,
) {
  set_time_limit(120s)
  recorded = played_back(recordings.each_macro())
  for event in recorded.events.filter(event => event.action.point() is not none) {
    edited = cut(recorded, Span { from: event.at, to: event.at + 1 }.passage(recorded))
    expect final_form(played_back(edited)) == final_form(edited)
  }
}

// The drags turn back, and keys act on what's being dragged, so each move matters.
test "no edit through a drag or a held key gives a list that plays back otherwise" {
  part = each(Part.name, Part.storage)
  recorded = played_back(macro_of_deeds([
    (:short, :fill_in(false)),
    (:long, :press(:on(part, 5))),
    (:short, :move(:on(part, 10))),
    (:short, :move(:on(part, 40))),
    (:short, :move(:on(part, 10))),
    (:short, :down(:named(:left))),
    (:short, :modifier_down(:meta)),
    (:short, :repeat(:named(:left))),
    (:short, :modifier_up(:meta)),
    (:short, :move(:on(part, 40))),
    (:short, :lift(:on(part, 40))),
  ]))
  edges = recorded.events.map(event => event.at) + [recorded.length]
  for index, from in edges {
    for to in edges[index..] {
      for edited in edits_of(recorded, Span { from, to }) {
        expect final_form(played_back(edited)) == final_form(edited)
      }
    }
  }
}
