import ./clips { Clip, clips_of }
import ./events { Action, Control, Event, Key, Point }
import ./form { final_form, replay }
import ./helpers { Percent, Recordings, presses_of, typing_an_account, with_drawn_pins }
import ./layout { Part }
import ./meaning { Modifiers, inputs }
import ./pins { set_pinned }
import ./script { Script }
import ./selection { Selection }
import ./span { Span }
import ./traceless { clean }
import ./turn_check { TurnFault }
import ./value_list { ListFault }

// The list has " / " for a new line.
fn looped(macro: Macro, list: Str, turns: Turns = 2, span: Span? = none) -> ValueLoop {
  selected = span else Span { from: 0, to: macro.length }
  loop_with_values(macro, selected.passage(macro), ValueList(list.replace(" / ", "\n")), turns)
}

fn ValueLoop.tidied(self) -> Macro { clean(@looped.macro).tidied(60) }

fn people(accounts: [Account]) -> List<Text> {
  accounts.map(account => "{account.name}|{account.email}")
}

fn ValueLoop.presses(self, turn: Size) -> Text {
  presses_of(@looped.macro)
    .filter(clip => @looped.seams[turn - 1] <= clip.first < @looped.seams[turn])
    .map(clip => clip.name())
    .join(" ")
}

test "each row is an account" {
  made = looped(typing_an_account(), "Name,Email / Bea King,bea@ex.dev / Cy, c@x / Zoë O'Neil,")
  expect people(made.accounts) == ["Bea King|bea@ex.dev", "Cy|c@x", "Zoë O'Neil|"]
  expect final_form(made.tidied()).accounts == made.accounts
  expect made.presses(2) == "Click on Name Ctrl+a “C” “y” Tab Ctrl+a “c” “@” “x” Enter"
}

test "rows can be numbered, split at tabs, or leave a box to her typing" {
  macro = typing_an_account()
  expect people(looped(macro, "Name,Email / QA \{n},qa\{n}@x", turns: 12).accounts)
    == List.filled_by(12, index => "QA {index + 1}|qa{index + 1}@x")
  expect people(looped(macro, "email\tNAME / k@x\tKing, Ada").accounts) == ["King, Ada|k@x"]
  expect people(looped(macro, "Email / b@x / c@x").accounts) == ["Ada|b@x", "AdaAda|c@x"]
}

test "a modifier that she held applies to her click, and not to the value" {
  var script = Script()
  script.click(Part.name.middle())
  script.modifier_down(:shift)
  script.write("ad")
  script.click(Part.more.middle())
  script.modifier_up(:shift)
  script.click(Part.add.middle())
  accounts = final_form(looped(script.macro(), "Name / bo").tidied()).accounts
  expect accounts.map(account => "{account.name} {account.seats}") == ["bo 11"]
}

fn saving_a_name() -> Macro {
  var script = Script()
  script.click(Part.name.middle())
  script.write("Adx")
  script.press(:backspace)
  script.write("a")
  script.chord(:control, :character('s'))
  macro = script.macro()
  set_pinned(macro, [macro.events.size - 3], true)
}

test "each turn keeps a pinned Ctrl+S, which saves that turn's name" {
  made = looped(saving_a_name(), "Name / Bo / Cy")
  expect made.presses(1) == "Click on Name Ctrl+a “B” “o” Ctrl+s"
  expect made.presses(2) == "Click on Name Ctrl+a “C” “y” Ctrl+s"
  tidied = made.tidied()
  saves = clips_of(tidied).filter(clip => clip.is_pinned)
  expect saves.map(clip => clip.name()) == ["Ctrl+s", "Ctrl+s"]
  expect saves.map(clip => replay(inputs(tidied.events)[..clip.first]).name.text()) == ["Bo", "Cy"]
}

test "a turn that would add no account is refused" {
  macro = typing_an_account(clicks_name: false)
  expect looped(macro, "Name,Email / Bo,b@x / Cy,c@x") fails TurnFault.wrong_count(2, 0, 1)
  expect people(looped(macro, "Name,Email / Bo,b@x").accounts) == ["Bo|b@x"]
}

test "a turn that would add an account before it types its value is refused" {
  var script = Script()
  script.click(Part.name.middle())
  script.press(:enter)
  script.write("a")
  expect looped(script.macro(), "Name / Bo") fails TurnFault.wrong_value(
    1,
    :adding,
    :name,
    "",
    "Bo",
  )
}

test "a turn that would end with another value is refused, though it adds no account" {
  var script = Script()
  script.press(:tab)
  script.write("a")
  expect looped(script.macro(), "Name / Bo / Bo / Cy") fails TurnFault.wrong_value(
    3,
    :ending,
    :name,
    "Bo",
    "Cy",
  )
}

test "a box that the selection doesn't type in is refused before the rows are read" {
  expect looped(saving_a_name(), "Email / b@x") fails NotTypedIn { field: :email }
  expect looped(saving_a_name(), "Name,Email") fails NotTypedIn { field: :email }
  expect looped(saving_a_name(), "Email,Phone") fails ListFault.unknown_heading("Phone")
}

test "a loop that's too long says how many turns would fit, before any turn is checked" {
  slow = Macro.of(typing_an_account().events, 110_000)
  expect looped(slow, "Name / QA \{n}", turns: 7) fails PastLimits { fitting: 5 }
  expect looped(slow, "Name / QA \{n}", turns: 6) fails PastLimits { fitting: 5 }
  expect looped(slow, "Name / QA \{n}", turns: 5).accounts.size == 5
  slowest = Macro.of(typing_an_account(clicks_name: false).events, 600_000)
  expect looped(slowest, "Name / a / b") fails PastLimits { fitting: 0 }
}

// A turn has 14 events of her own, 4 for Ctrl+A and 82 for the value, so 30 turns have 3,000.
test "a loop can have just as many events as the limit" {
  row = " / {"A".repeat(13)}{"a".repeat(15)}"
  expect looped(typing_an_account(), "Name" + row.repeat(30)).looped.macro.events.size == 3000
  expect looped(typing_an_account(), "Name" + row.repeat(50)) fails PastLimits { fitting: 30 }
}

test "a click on Add account counts for the turn that presses it, wherever it's released" {
  var script = Script()
  for name in ["Al", "Ed"] {
    script.click(Point { x: 300, y: 36 })
    script.write(name)
    script.click(Part.add.middle())
  }

  // The clicks on Add account are down from 600 to 700, and from 1350 to 1450.
  made = looped(script.macro(), "Name / Bo / Cy", span: Span { from: 650, to: 1400 })
  expect people(made.accounts) == ["Bo|", "Cy|"]
  expect people(final_form(made.tidied()).accounts) == ["Al|", "Bo|", "Cy|"]
}

test "a selected tap is all that's replaced, though others came in the same millisecond" {
  actions = [Key.named(:tab), :character('a'), :character('b'), :named(:enter)].map(
    key => Action.key_down(key)
  )
  macro = Macro.of(actions.map(action => Event { at: 0, action }), 80)
  passage = Selection.clip(clips_of(macro)[1]).passage(macro)
  made = loop_with_values(macro, passage, ValueList("Name\nx\ny"), none)
  expect made.presses(1) == "Ctrl+a “x”" and made.accounts.is_empty()
  expect people(final_form(made.looped.macro).accounts) == ["yb|"]
}

// A plain model of the presses, which goes by clips and by README.md's rules.
data Stroke { control: Control, point: Point?, held: Modifiers, is_pinned: Bool = false }

fn stroke_of(clip: Clip) -> Stroke {
  Stroke {
    control: clip.control,
    point: clip.point(),
    held: clip.input.modifiers(),
    is_pinned: clip.is_pinned,
  }
}

fn box_typed_in(macro: Macro, clip: Clip) -> Field? {
  held = clip.input.modifiers()
  types = match clip.control {
    :key(:named(:backspace | :delete)) => true
    :key(:character(key)) =>
      "xXvV".chars.has(key) or not (held.meta or held.control and not held.alt)
    else => false
  }

  match replay(inputs(macro.events)[..clip.first]).focus {
    some(:name) if types => :name
    some(:email) if types => :email
    else => none
  }
}

fn strokes_for(value: Str) -> List<Stroke> {
  var keys: List<(Key, Modifiers)> = [(:character('a'), Modifiers { control: true })]
  if value == "" { keys.push((:named(:backspace), Modifiers {})) }
  for character in value.chars {
    small = character.lower_ascii()
    keys.push((:character(small), Modifiers { shift: small != character }))
  }

  keys.map(((key, held)) => Stroke { control: :key(key), point: none, held })
}

// Each stroke comes with the clip that it's a copy of, if it isn't new.
fn modeled(macro: Macro, span: Span, rows: [Row]) -> List<(Stroke, Clip?)> {
  presses = presses_of(macro)
  var strokes = List<(Stroke, Clip?)>()
  for clip in presses.filter(clip => clip.from < span.from) {
    strokes.push((stroke_of(clip), clip))
  }

  for row in rows {
    var filled = Set<Field>()
    for clip in presses.filter(clip => span.has(clip.from)) {
      if box_typed_in(macro, clip) is some(field) and row.get(field) is some(value) {
        if filled.has(field) { continue }
        for stroke in strokes_for(value) { strokes.push((stroke, none)) }
        filled.add(field)
      } else {
        strokes.push((stroke_of(clip), clip))
      }
    }
  }

  for clip in presses.filter(clip => clip.from >= span.to) { strokes.push((stroke_of(clip), clip)) }
  strokes
}

// The values use the keys that the generated recordings hold down.
const lists: List<Text> = ["Name\nAc\nx v", "Email\né@\nA", "Email,Name\na,\n,Va"]

// A generated recording, with some of it pinned, and a selection that has all or part of it.
data Chore { recordings: Recordings, pins: List<u8>, from: Percent, to: Percent }

fn Chore.each_selection(self) -> (Macro, Span) {
  recorded = @recordings.each_macro()
  (a, b) = (recorded.length * @from / 100, recorded.length * @to / 100)
  span = each(Span { from: 0, to: recorded.length }, Span { from: min(a, b), to: max(a, b) })
  (with_drawn_pins(recorded, @pins), span)
}

test "the turns have the presses of a plain model, and no new double click" (chore: Chore) {
  (macro, span) = chore.each_selection()
  recorded_clicks = presses_of(macro).filter(clip => clip.control == :button)
  for list in lists.map(text => ValueList(text)) {
    rows = list.rows(none)
    made = fill_in(Template(macro, span.passage(macro), list.fields()), rows)
    found = presses_of(made.macro)
    model = modeled(macro, span, rows)
    expect found.map(stroke_of) == model.map(((stroke, _)) => stroke)

    tail = presses_of(macro).count(clip => clip.from >= span.to)
    expect made.seams.map(seam => Int(found.count(clip => clip.first < seam)))
      == [0, 1, 2].map(turns => Int(modeled(macro, span, rows[..turns]).size - tail))

    var last_click: Clip? = none
    for index, clip in found {
      (:press(_, _, clicks), some(origin)) = (clip.input, model[index].1) else continue
      if clicks != :single {
        expect origin.input is :press(_, _, :double | :triple)
        expect last_click == recorded_clicks.last_where(other => other.first < origin.first)
      }

      last_click = origin
    }
  }
}

// The accounts that are added by the keys at these positions, and by the clicks that begin there.
fn added_between(macro: Macro, from: Size, to: Size) -> List<Account> {
  (played, clips) = (inputs(macro.events), clips_of(macro))
  var accounts = List<Account>()
  for index in 0..played.size {
    click = clips.first_where(clip => clip.control == :button and clip.last == index)
    if from <= (click?.first else index) < to {
      accounts.extend(replay(played[..index + 1]).accounts[replay(played[..index]).accounts.size..])
    }
  }

  accounts
}

fn has_row(account: Account, row: Row) -> Bool {
  account.name == (row.get(:name) else account.name)
    and account.email == (row.get(:email) else account.email)
}

test "a loop is refused just when a turn would go wrong, and at the first such turn" (
  chore: Chore,
) {
  (macro, span) = chore.each_selection()
  typed_in = presses_of(macro)
    .filter(clip => span.has(clip.from))
    .filter_map(clip => box_typed_in(macro, clip))
  count = added_between(macro, macro.count_before(span.from), macro.count_before(span.to)).size
  for list in lists.map(text => ValueList(text)) {
    if list.fields().first_where(field => not typed_in.has(field)) is some(field) {
      expect loop_with_values(macro, span.passage(macro), list, none) fails NotTypedIn { field }
      continue
    }

    rows = list.rows(none)
    made = fill_in(Template(macro, span.passage(macro), list.fields()), rows)
    added = [0, 1].map(turn => added_between(made.macro, made.seams[turn], made.seams[turn + 1]))
    wrong = [0, 1].first_where(turn => {
      end = replay(inputs(made.macro.events)[..made.seams[turn + 1]]).account()
      added[turn].size != count or not (added[turn] + [end]).all(it => has_row(it, rows[turn]))
    })

    accounts = loop_with_values(
      macro,
      span.passage(macro),
      list,
      none,
    ).accounts catch TurnFault(fault) {
      :wrong_count(turn, _, _) | :wrong_value(turn, _, _, _, _) = fault
      expect wrong == turn - 1
      continue
    }

    expect wrong is none and accounts == added[0] + added[1]
  }
}
