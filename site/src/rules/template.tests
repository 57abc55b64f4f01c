import ./clips { clips_of }
import ./events { Action }
import ./helpers { doing }
import ./layout { Part }
import ./pins { set_pinned }
import ./script { Script }
import ./span { Span }

fn whole(macro: Macro) -> Span { Span { from: 0, to: macro.length } }

fn left_of(macro: Macro, fields: [Field], span: Span? = none) -> List<Text> {
  clips_of(Template(macro, (span else whole(macro)).passage(macro), fields).macro)
    .map(clip => clip.name())
}

fn in_name() -> Script {
  var script = Script()
  script.press(:tab)
  script
}

test "typing goes from the listed boxes alone, and leaves a blank where it began" {
  var script = in_name()
  script.write("Al")
  script.press(:tab)
  script.write("a")
  script.press(:tab)
  script.write(" ")
  macro = script.macro()
  expect left_of(macro, [:name]) == ["Tab", "Tab", "“a”", "Tab", "Space"]
  expect left_of(macro, [:email]) == ["Tab", "Shift", "“A”", "“l”", "Tab", "Tab", "Space"]
  template = Template(macro, whole(macro).passage(macro), [:email, :name])
  expect template.macro.length == macro.length
  expect template.blanks
    == [Blank { field: :name, position: 2, at: 250 }, Blank { field: :email, position: 4, at: 750 }]
}

test "erasing, cutting and pasting are typing, and other keys and shortcuts aren't" {
  var script = in_name()
  script.hold(:character('q'), 3)
  script.press(:backspace)
  script.chord(:alt, :named(:delete))
  script.press(:left)
  for letter in ['a', 'c', 'x', 'v', 's'] { script.chord(:meta, :character(letter)) }
  script.press(:enter)
  expect left_of(script.macro(), [:name]).join(" ")
    == "Tab ArrowLeft Meta Meta+a Meta Meta+c Meta Meta+s Enter"
}

test "pinned typing goes with its pinned modifier, but an idle modifier stays" {
  var script = in_name()
  script.write("A")
  script.modifier_down(:alt)
  script.modifier_up(:alt)
  expect left_of(set_pinned(script.macro(), [2, 3], true), [:name]) == ["Tab", "Alt"]
}

test "typing outside the selection stays, with a modifier that it shares" {
  var script = in_name()
  script.modifier_down(:shift)
  script.write("abc")
  macro = script.macro()
  expect left_of(macro, [:name], span: Span { from: 400, to: 500 })
    == ["Tab", "Shift", "“A”", "“C”"]
  expect left_of(macro, [:name], span: Span { from: 200, to: 600 }) == ["Tab"]
  expect Template(macro, Span { from: 0, to: 250 }.passage(macro), [:name]).blanks == []
}

test "a repeat goes by where its key was pressed" {
  (tab, q) = (Key.named(:tab), Key.character('q'))
  macro = doing(
    [
      :key_down(tab),
      :key_up(tab),
      :key_down(q),
      :key_repeat(q),
      :key_down(tab),
      :key_repeat(q),
      :key_repeat(q),
    ],
    gap: 1,
  )
  expect left_of(macro, [:name]) == ["Tab", "Tab"]
  expect left_of(macro, [:email]) == ["Tab", "“q” held for 4 strokes", "Tab"]
  expect left_of(macro, [:name], span: Span { from: 0, to: 3 }) == ["Tab", "Tab"]

  // The press is before the selection, which so has nothing to fill in.
  span = Span { from: 3, to: 6 }
  expect left_of(macro, [:name], span: span) == ["Tab", "“q” held for 2 strokes", "Tab"]
  expect Template(macro, span.passage(macro), [:name]).blanks == []
}

test "a modifier stays for the release of one of the form's buttons, but not of a click in a box" {
  (shift, a) = (Key.modifier(:shift), Key.character('a'))
  (name, more) = (Part.name.middle(), Part.more.middle())
  early = doing([:button_down(name), :key_down(shift), :button_up(name), :key_down(a)], gap: 1)
  expect left_of(early, [:name]) == ["Click on Name"]

  back = [Action.key_down(:named(:tab)), :key_up(:named(:tab))].repeat(4)
  late = doing(
    [Action.button_down(more)] + back + [Action.key_down(shift), :key_down(a), :button_up(more)],
    gap: 1,
  )
  expect left_of(late, [:name]) == ["Click on More seats", "Tab", "Tab", "Tab", "Tab", "Shift"]
}
