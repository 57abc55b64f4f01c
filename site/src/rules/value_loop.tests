import ./clips { Clip, clips_of }
import ./events { Event, Point }
import ./form { final_form, replay }
import ./helpers { typing_an_account }
import ./layout { Part }
import ./meaning { inputs }
import ./script { Script }
import ./splice { set_pinned }
import ./traceless { clean }
import ./turns { TurnFault }
import ./value_list { ListFault }

// Lists are written as in the ticket, with " / " for a new line.
fn looped(macro: Macro, list: Str, turns: Turns = 2, span: Span? = none) -> ValueLoop {
  selected = span else Span { from: 0, to: macro.length }
  loop_with_values(macro, selected, ValueList(list.replace(" / ", "\n")), turns)
}

fn ValueLoop.tidied(self) -> Macro { clean(@looped.macro).tidied(60) }

fn people(accounts: [Account]) -> List<Text> {
  accounts.map(account => "{account.name}|{account.email}")
}

fn ValueLoop.presses(self, turn: Size) -> Text {
  clips_of(@looped.macro)
    .filter(clip => clip.kind != :modifier)
    .filter(clip => @looped.seams[turn - 1] <= clip.first < @looped.seams[turn])
    .map(clip => clip.name())
    .join(" ")
}

test "each row is an account" {
  made = looped(typing_an_account(), "Name,Email / Bea King,bea@ex.dev / Cy, c@x / Zoë O'Neil,")
  expect people(made.accounts) == ["Bea King|bea@ex.dev", "Cy|c@x", "Zoë O'Neil|"]
  expect final_form(made.tidied()).accounts == made.accounts
  expect made.presses(2) == "Click on Name Ctrl+a “C” “y” Tab Ctrl+a “c” “@” “x” Enter"
}

test "rows can be numbered, split at tabs, or leave a box to her typing" {
  macro = typing_an_account()
  expect people(looped(macro, "Name,Email / QA \{n},qa\{n}@x", turns: 12).accounts)
    == List.filled_by(12, index => "QA {index + 1}|qa{index + 1}@x")
  expect people(looped(macro, "email\tNAME / k@x\tKing, Ada").accounts) == ["King, Ada|k@x"]
  expect people(looped(macro, "Email / b@x / c@x").accounts) == ["Ada|b@x", "AdaAda|c@x"]
}

test "a modifier that she held applies to her click, and not to the value" {
  var script = Script()
  script.click(Part.name.middle())
  script.modifier_down(:shift)
  script.write("ad")
  script.click(Part.more.middle())
  script.modifier_up(:shift)
  script.click(Part.add.middle())
  accounts = final_form(looped(script.macro(), "Name / bo").tidied()).accounts
  expect accounts.map(account => "{account.name} {account.seats}") == ["bo 11"]
}

fn saving_a_name() -> Macro {
  var script = Script()
  script.click(Part.name.middle())
  script.write("Adx")
  script.press(:backspace)
  script.write("a")
  script.chord(:control, :character('s'))
  macro = script.macro()
  set_pinned(macro, [macro.events.size - 3], true)
}

test "each turn keeps a pinned Ctrl+S, which saves that turn's name" {
  made = looped(saving_a_name(), "Name / Bo / Cy")
  expect made.presses(1) == "Click on Name Ctrl+a “B” “o” Ctrl+s"
  expect made.presses(2) == "Click on Name Ctrl+a “C” “y” Ctrl+s"
  tidied = made.tidied()
  saves = clips_of(tidied).filter(clip => clip.is_pinned)
  expect saves.map(clip => clip.name()) == ["Ctrl+s", "Ctrl+s"]
  expect saves.map(clip => replay(inputs(tidied.events)[..clip.first]).name.text()) == ["Bo", "Cy"]
}

test "a turn that would add no account is refused" {
  macro = typing_an_account(clicks_name: false)
  expect looped(macro, "Name,Email / Bo,b@x / Cy,c@x") fails TurnFault.wrong_count(2, 0, 1)
  expect people(looped(macro, "Name,Email / Bo,b@x").accounts) == ["Bo|b@x"]
}

test "a turn that would add an account before it types its value is refused" {
  var script = Script()
  script.click(Part.name.middle())
  script.press(:enter)
  script.write("a")
  expect looped(script.macro(), "Name / Bo") fails TurnFault.wrong_value(
    1,
    :adding,
    :name,
    "",
    "Bo",
  )
}

test "a turn that would end with another value is refused, though it adds no account" {
  var script = Script()
  script.press(:tab)
  script.write("a")
  expect looped(script.macro(), "Name / Bo / Bo / Cy") fails TurnFault.wrong_value(
    3,
    :ending,
    :name,
    "Bo",
    "Cy",
  )
}

test "a box that the selection doesn't type in is refused before the rows are read" {
  expect looped(saving_a_name(), "Email / b@x") fails NotTypedIn { field: :email }
  expect looped(saving_a_name(), "Name,Email") fails NotTypedIn { field: :email }
  expect looped(saving_a_name(), "Email,Phone") fails ListFault.unknown_heading("Phone")
}

test "a loop that's too long says how many turns would fit, before any turn is checked" {
  slow = Macro.of(typing_an_account().events, 110_000)
  expect looped(slow, "Name / QA \{n}", turns: 7) fails PastLimits { fitting: 5 }
  expect looped(slow, "Name / QA \{n}", turns: 6) fails PastLimits { fitting: 5 }
  expect looped(slow, "Name / QA \{n}", turns: 5).accounts.size == 5
  slowest = Macro.of(typing_an_account(clicks_name: false).events, 600_000)
  expect looped(slowest, "Name / a / b") fails PastLimits { fitting: 0 }
}

// A turn has 14 events of her own, 4 for Ctrl+A and 82 for the value, so 30 turns have 3,000.
test "a loop can have just as many events as the limit" {
  row = " / {"A".repeat(13)}{"a".repeat(15)}"
  expect looped(typing_an_account(), "Name" + row.repeat(30)).looped.macro.events.size == 3000
  expect looped(typing_an_account(), "Name" + row.repeat(50)) fails PastLimits { fitting: 30 }
}

test "a click on Add account counts for the turn that presses it, wherever it's released" {
  var script = Script()
  for name in ["Al", "Ed"] {
    script.click(Point { x: 300, y: 36 })
    script.write(name)
    script.click(Part.add.middle())
  }

  // The clicks on Add account are down from 600 to 700, and from 1350 to 1450.
  made = looped(script.macro(), "Name / Bo / Cy", span: Span { from: 650, to: 1400 })
  expect people(made.accounts) == ["Bo|", "Cy|"]
  expect people(final_form(made.tidied()).accounts) == ["Al|", "Bo|", "Cy|"]
}
