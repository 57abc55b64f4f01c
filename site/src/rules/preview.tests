import ./helpers { typing_an_account }
import ./layout { Part }
import ./script { Script }
import ./span { Span }

// The reason for refusing, or else any warning. Lists have " / " for a new line.
fn said(list: Str, macro: Macro? = none, turns: Turns? = 2) -> Text {
  source = macro else typing_an_account()
  span = Span { from: 0, to: source.length }
  match preview_of(source, span.passage(source), ValueList(list.replace(" / ", "\n")), turns) {
    :refused(reason) => reason
    :ready(made) => warning_of(made) else "fine"
  }
}

test "a faulty list is told what's wrong with it, and where" {
  expect said("") == "Begin with a heading: Name, Email or both."
  expect said("Phone / 1") == "The heading has “Phone”, but can only have Name, Email or both."
  expect said("Name,Name / a,b") == "The heading has Name twice."
  expect said("Name") == "There are no rows. Add a line under the heading for each turn."
  expect said("Name" + " / a".repeat(51)) == "There are 51 rows, and there can only be 50."
  expect said("Name / \{n}", turns: none) == "Say how many turns, from 2 to 50."
  expect said("Name,Email / a,b /  / a,b,c") == "Line 4 has 3 cells, but the heading has 2."
  expect said("Name / a\tb") == "Line 2 has a control character, such as a stray tab."
  expect said("Name / {"a".repeat(29)}") == "Line 2 has 29 characters for Name, which takes 28."
}

test "a loop that's too long is told how many turns would fit" {
  for (length, fitting) in [(110_000, "5 turns"), (400_000, "1 turn"), (600_000, "no turn")] {
    expect said("Name / \{n}", macro: Macro.of(typing_an_account().events, length), turns: 7)
      == "That’s too long: {fitting} would fit. A macro can have 3,000 events, and last ten minutes."
  }
}

test "a turn that would go wrong is named, with what it would do" {
  expect said("Name,Email / Bo,b@x / Cy,c@x", macro: typing_an_account(clicks_name: false))
    == "Turn 2 would add no account, but the selection adds 1."

  var script = Script()
  script.press(:tab)
  script.write("a")
  expect said("Email / a", macro: script.macro()) == "The selection doesn’t type in Email."
  expect said("Name / a / b", macro: script.macro())
    == "Turn 2 would end while Name is “a”, and not “b”."

  script.click(Part.email.middle())
  script.press(:enter)
  script.write("b")
  expect said("Email / c", macro: script.macro())
    == "Turn 1 would add an account while Email is empty, and not “c”."
}

test "the warning names just the unlisted parts that differ" {
  why = "between these accounts. Each turn starts with the form that the last one left."
  expect said("Name,Email / a,b / c,d") == "fine" and said("Name / a / b") == "fine"
  expect said("Email / b@x / c@x") == "Name differs {why}"

  var script = Script()
  script.click(Part.name.middle())
  script.write("a")
  expect said("Name / a / b", macro: script.macro()) == "fine"

  script.click(Part.email.middle())
  script.write("b")
  script.click(Part.more.middle())
  script.press(:tab)
  script.press(:right)
  script.click(Part.admin.middle())
  script.press(:enter)
  expect said("Name / a", macro: script.macro()) == "fine"
  expect said("Name / a / b", macro: script.macro())
    == "Email, Seats, Storage and Admin differ {why}"
}
