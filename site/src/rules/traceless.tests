import ./events { NamedKey }
import ./form { final_form }
import ./helpers { Recordings, with_drawn_pins }
import ./layout { Part }
import ./pins { set_pinned }
import ./scene { scene_after }
import ./script { Script }

// What's left of a macro that starts with a Tab into the name.
fn survivors(perform: fn(edit Script)) -> Text {
  var script = Script()
  script.press(:tab)
  perform(edit script)
  labels_after_cleaning(script.macro())
}

fn labels_after_cleaning(macro: Macro) -> Text {
  clips_of(clean(macro).macro).map(clip => clip.label()).join(" ")
}

test "a typo goes, with the Backspaces that mended it" {
  left = survivors((edit script) => {
    script.write("teH")
    script.press(:backspace, times: 2)
    script.write("he")
  })

  expect left == "⇥ t h e"
}

test "a typo goes, though it was only mended after more typing" {
  left = survivors((edit script) => {
    script.write("hexllo")
    script.press(:left, times: 3)
    script.press(:backspace)
    script.press(:end)
  })

  expect left == "⇥ h e l l o"
}

type Route = arrows_back | arrows_forward | click | another_box

test "a typo leaves nothing behind, wherever it is and however she gets back to it" {
  (at, typo, is_erased_forward) = (each(0..=5), each("x", "xy", "X"), each(false, true))
  caret = if is_erased_forward { at } else { at + typo.size }
  route = each(Route.arrows_back, Route.arrows_forward, Route.click, Route.another_box)
  left = survivors((edit script) => {
    script.write("hello"[..at] + typo + "hello"[at..])
    if route == :another_box { script.press(:tab) }
    match route {
      :arrows_back => script.press(:left, times: 5 + typo.size - caret)
      :arrows_forward => {
        script.press(:home)
        script.press(:right, times: caret)
      }
      :click | :another_box => script.click(Part.name.point_at(10 + 10 * caret))
    }

    script.press(if is_erased_forward { :delete } else { :backspace }, times: typo.size)
    script.press(:end)
  })

  expect left.words().list().filter(label => label.size == 1).join("") == "hello"
  expect not left.contains("⌫") and not left.contains("⌦")
}

test "a word goes, with the held Backspace that erased it" {
  left = survivors((edit script) => {
    script.write("a word")
    script.hold(:named(:backspace), 4)
  })

  expect left == "⇥ a"
}

test "text that was selected and typed over goes" {
  left = survivors((edit script) => {
    script.write("old")
    script.chord(:control, :character('a'))
    script.write("N")
  })

  expect left == "⇥ Shift N"
}

test "a box that's ticked, and unticked later, is left alone" {
  left = survivors((edit script) => {
    for part in [Part.admin, Part.more, Part.admin, Part.add] { script.click(part.middle()) }
  })

  expect left == "More seats Add account"
}

test "a tick that got into an account stays" {
  left = survivors((edit script) => {
    for part in [Part.admin, Part.add, Part.admin] { script.click(part.middle()) }
  })

  expect left == "Admin Add account Admin"
}

test "steps that were all taken back go, though the macro is long and has few sweeps" {
  left = survivors((edit script) => {
    script.hold(:character('a'), 2800)
    for part in List.filled(40, Part.more) + List.filled(40, Part.fewer) + [Part.add] {
      script.click(part.middle())
      script.wait(600)
    }
  })

  expect left == "⇥ a Add account"
}

test "hovering goes, and the moves of a drag stay" {
  var script = Script()
  script.glide(Part.storage.middle())
  script.drag(Part.storage.middle(), Part.storage.point_at(200))
  expect clean(script.macro()).kept == [6, 7, 8, 9, 10, 11, 12, 13]
}

test "a pinned clip stays, with what it needs" {
  var script = Script()
  script.chord(:control, :character('s'))
  expect clean(script.macro()).kept == []
  expect clean(set_pinned(script.macro(), [1], true)).kept == [0, 1, 2, 3]
}

test "cleaning keeps the form and the pins, and leaves nothing for next time" (
  recordings: Recordings,
) {
  recorded = recordings.each_macro()
  pins = clips_of(recorded).map(clip => clip.first).filter(position => position % 5 == 4)
  cleaned = clean(set_pinned(recorded, pins, true))
  expect final_form(cleaned.macro) == final_form(recorded)
  expect pins.all(pin => cleaned.kept.has(pin))
  expect clean(cleaned.macro).macro == cleaned.macro
}

test "a clip goes whole or stays whole, and a pinned one stays" (
  recordings: Recordings,
  pins: [u8],
) {
  pinned = with_drawn_pins(recordings.each_macro(), pins)
  kept = Set.of(clean(pinned).kept)
  for clip in clips_of(pinned) {
    for index in clip.first..=clip.last {
      if clip.has(index, pinned.events[index]) {
        expect kept.has(index) == (clip.is_pinned or kept.has(clip.first))
      }
    }
  }
}

// The form that scrubbing shows just before each pinned press.
fn forms_at_pins(macro: Macro) -> List<Form> {
  clips_of(macro)
    .filter(clip => clip.is_pinned)
    .map(clip => scene_after(macro.events[..clip.first]).form)
}

test "each pinned press meets the form that it did" (recordings: Recordings, pins: [u8]) {
  pinned = with_drawn_pins(recordings.each_macro(), pins)
  expect forms_at_pins(clean(pinned).tidied(60)) == forms_at_pins(pinned)
}

test "a pinned Ctrl+S saves the text that it did, though that's typed over" {
  var script = Script()
  script.click(Part.name.middle())
  script.write("drx")
  script.press(:backspace)
  script.write("aft")
  script.chord(:control, :character('s'))
  script.chord(:control, :character('a'))
  script.write("final")
  recorded = script.macro()
  save = recorded.events.find_where(event => event.action == :key_down(:character('s')))
  pinned = set_pinned(recorded, [save else panic("S was pressed")], true)
  expect labels_after_cleaning(pinned) == "Name d r a f t Ctrl s Ctrl a f i n a l"
  expect labels_after_cleaning(recorded) == "Name f i n a l"
}

type Fumble = typo | late_typo | typed_over | there_and_back

// Each of these types "ab" in an empty box.
fn fumble(edit script: Script, kind: Fumble) {
  match kind {
    :typo => {
      script.write("axx")
      script.press(:backspace, times: 2)
      script.write("b")
    }
    :late_typo => {
      script.write("axb")
      script.press(:left)
      script.press(:backspace)
      script.press(:end)
    }
    :typed_over => {
      script.write("xx")
      script.chord(:control, :character('a'))
      script.write("ab")
    }
    :there_and_back => {
      script.write("a")
      script.press(:left)
      script.press(:right)
      script.write("b")
    }
  }
}

test "a fumble goes from either side of a pin, even if the pinned key erases too" {
  (kind, key) = (each(Fumble.all), each(NamedKey.delete, NamedKey.enter))
  var script = Script()
  script.press(:tab)
  fumble(edit script, kind)
  pin = script.macro().events.size
  script.press(key)
  script.press(:tab)
  fumble(edit script, kind)
  expect labels_after_cleaning(set_pinned(script.macro(), [pin], true))
    == "⇥ a b {key.symbol} ⇥ a b"
}
