import ./edits { keep_only }
import ./form { Form, final_form }
import ./helpers { Percent, Place, outline }
import ./layout { Part }
import ./meaning { inputs }
import ./scene { scene_after }
import ./span { Span }
import ./traceless { clean }

const shift = Modifiers { shift: true }
const meta = Modifiers { meta: true }

fn down(
  edit recorder: Recorder,
  at: Millis,
  name: Str,
  code: Str,
  modifiers: Modifiers = Modifiers {},
) {
  _ = recorder.key_down(KeyReport { at, name, code, modifiers })
}

test "a key is matched to its release though Shift went up first" {
  var recorder = Recorder()
  down(edit recorder, 10, "Shift", "ShiftLeft", modifiers: shift)
  down(edit recorder, 20, "/", "Digit7", modifiers: shift)
  recorder.key_up(KeyReport { at: 30, name: "Shift", code: "ShiftLeft" })
  recorder.key_up(KeyReport { at: 40, name: "7", code: "Digit7" })
  expect outline(recorder.macro(1000)) == ["Shift 10-30", "“/” 20-40"]
}

test "letters are typed as they were reported, with or without Caps Lock" {
  var recorder = Recorder()
  down(edit recorder, 0, "Tab", "Tab")
  down(edit recorder, 1, "A", "KeyA", modifiers: shift)
  down(edit recorder, 2, "B", "KeyB")
  down(edit recorder, 3, "c", "KeyC", modifiers: shift)
  down(edit recorder, 4, "É", "Digit2", modifiers: shift)
  expect final_form(recorder.macro(5)).name.text() == "ABcÉ"
}

test "keys that were pressed under Meta are released with it" {
  var recorder = Recorder()
  down(edit recorder, 10, "Meta", "MetaLeft", modifiers: meta)
  down(edit recorder, 20, "v", "KeyV", modifiers: meta)
  down(edit recorder, 30, "v", "KeyV", modifiers: meta)
  recorder.key_up(KeyReport { at: 50, name: "Meta", code: "MetaLeft" })
  expect outline(recorder.macro(1000)) == ["Meta 10-50", "Meta+v 20-30", "Meta+v 30-50"]
}

test "letting go of one Enter doesn't end a hold of the other" {
  var recorder = Recorder()
  down(edit recorder, 10, "Enter", "NumpadEnter")
  down(edit recorder, 20, "Enter", "Enter")
  recorder.key_up(KeyReport { at: 30, name: "Enter", code: "NumpadEnter" })
  _ = recorder.key_down(KeyReport { at: 500, name: "Enter", code: "Enter" }, is_repeat: true)
  recorder.key_up(KeyReport { at: 520, name: "Enter", code: "Enter" })
  expect outline(recorder.macro(1000)) == ["Enter 10-20", "Enter held for 2 strokes 20-520"]
}

test "a key that was down before the recording began is ignored" {
  var recorder = Recorder()
  _ = recorder.key_down(KeyReport { at: 10, name: "r", code: "KeyR" }, is_repeat: true)
  recorder.key_up(KeyReport { at: 20, name: "r", code: "KeyR" })
  expect recorder.events().is_empty()
}

test "a key that the form doesn't know is left to the browser" {
  var recorder = Recorder()
  expect not recorder.key_down(KeyReport { at: 10, name: "F5", code: "F5" })
  expect recorder.events().is_empty()
}

test "hovering is thinned, and a drag is kept to its last point" {
  var recorder = Recorder()
  for step in 0..10 {
    recorder.pointer_move(PointerReport { at: 10 * step, point: Part.name.point_at(step) })
  }

  expect recorder.events().size == 2
  recorder.button_down(PointerReport { at: 100, point: Part.storage.point_at(20) })
  recorder.pointer_move(PointerReport { at: 101, point: Part.storage.point_at(30) })
  recorder.button_up(PointerReport { at: 102, point: Part.storage.point_at(90) })
  expect recorder.events().size == 6 and final_form(recorder.macro(200)).storage == 40
}

test "a full recording is still within the limit" {
  var recorder = Recorder()
  all_four = Modifiers { control: true, alt: true, shift: true, meta: true }
  while not recorder.is_full(0) {
    down(
      edit recorder,
      0,
      "a",
      "KeyA",
      modifiers: if recorder.events().size % 3 == 0 { all_four } else { shift },
    )
  }

  expect most_events - 30 < recorder.macro(0).events.size <= most_events
}

// A second press, with no release before it, shows that the release went unreported.
type Interruption = stop | leave | press_again | seen_up

test "an interruption lets go of the form, and changes nothing else in it" (
  percent: Percent,
  moves: List<Place>,
  comes_back: Bool,
  modifiers: Modifiers,
) {
  start = Place.on(each(Part.all), percent).point()
  path = moves.map(place => place.point()) + if comes_back { [start] } else { [] }
  var recorder = Recorder()

  // This leaves text to select, and seats to take away.
  down(edit recorder, 0, "Tab", "Tab")
  down(edit recorder, 0, "a", "KeyA")
  recorder.button_down(PointerReport { at: 0, point: Part.more.middle() })
  recorder.button_up(PointerReport { at: 0, point: Part.more.middle() })

  recorder.button_down(PointerReport { at: 1000, point: start, modifiers })
  for point in path {
    recorder.pointer_move(PointerReport { at: 1000, point, modifiers })
  }

  var expected = Form { ..scene_after(recorder.events()).form, grabbed: none }
  match each(Interruption.all) {
    :stop => {}
    :leave => recorder.release_all(2000)
    :seen_up => {
      recorder.interrupt_press(2000)
      recorder.pointer_move(PointerReport { at: 2100, point: Part.email.middle() })
      recorder.button_up(PointerReport { at: 2200, point: start })
    }
    :press_again => {
      background = Place.background.point()
      recorder.button_down(PointerReport { at: 2000, point: background })
      expected.apply(:press(background, Modifiers {}, :single))
    }
  }

  macro = recorder.macro(3000)
  expect final_form(macro) == expected and final_form(clean(macro).tidied(60)) == expected

  // Nor does it act if an edit ends in the middle of the hold.
  trimmed = final_form(keep_only(macro, Span { from: 0, to: 1500 }.passage(macro)))
  expect trimmed.account() == expected.account() and trimmed.accounts.is_empty()
}

// Two of these keys have the same name, as on a keyboard with a number pad.
table Cap   | label: Str | code: Str {
  letter    | "a"        | "KeyA"
  digit     | "1"        | "Digit1"
  pad_digit | "1"        | "Numpad1"
}

// A browser may report these in any order. Only the latest key to go down repeats.
type Heard = down(Cap) | repeat | up(Cap) | press | move(u8) | lift | blur

test "whatever a browser reports, each stroke and click is recorded with its own modifiers" (
  reports: List<(Heard, Modifiers)>,
) {
  var recorder = Recorder(), repeating: Cap? = none
  var expected = List<(Text, Modifiers)>()
  for index, (heard, modifiers) in reports {
    if heard == :blur { repeating = none }
    at = 30 * index
    pointer = PointerReport { at, point: Part.name.middle(), modifiers }
    match heard {
      :down(cap) => {
        _ = recorder.key_down(cap.report(at, modifiers))
        expected.push((cap.label, modifiers))
        repeating = cap
      }
      :repeat => if repeating is some(cap) {
        _ = recorder.key_down(cap.report(at, modifiers), is_repeat: true)
        expected.push((cap.label, modifiers))
      } else {
        // This key was down before the recording began.
        _ = recorder.key_down(KeyReport { at, name: "r", code: "KeyR", modifiers }, is_repeat: true)
      }
      :up(cap) => {
        recorder.key_up(cap.report(at, modifiers))
        if repeating == cap { repeating = none }
      }
      :press => {
        recorder.button_down(pointer)
        expected.push(("click", modifiers))
      }
      :move(x) => recorder.pointer_move(PointerReport { ..pointer, point: Point { x, y: 36 } })
      :lift => recorder.button_up(pointer)
      :blur => recorder.release_all(at)
    }
  }

  recorded = inputs(recorder.macro(30 * reports.size).events).filter_map(input => match input {
    :stroke(:character(character), held) => ("{character}", held)
    :press(_, held, _) => ("click", held)
    else => none
  })

  expect recorded == expected
}

fn Cap.report(self, at: Millis, modifiers: Modifiers) -> KeyReport {
  name = if self == :letter and modifiers.shift { "A" } else { @label }
  KeyReport { at, name, code: @code, modifiers }
}
