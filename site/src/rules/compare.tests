import ./form { final_form }
import ./helpers { Deed, Move, Pause, macro_of, macro_of_deeds }
import ./script { Script }

test "a row differs just when the forms do" (moves: List<(Pause, Move)>, last: (Pause, Move)) {
  (a, b) = (final_form(macro_of(moves)), final_form(macro_of(moves + [last])))
  expect compare(a, b).any(row => row.differs) == (a != b)
}

test "any one deed that changes the form shows as a difference" (
  deeds: List<(Pause, Deed)>,
  last: (Pause, Deed),
) {
  (a, b) = (final_form(macro_of_deeds(deeds)), final_form(macro_of_deeds(deeds + [last])))
  expect compare(a, b).any(row => row.differs) == (a != b)
}

test "an account that only one form has is a difference" {
  account = Account { name: "", email: "", seats: 1, storage: 0, is_admin: true }
  expect compare(Form {}, Form { accounts: [account] }).filter(row => row.differs) == [
    Row {
      part: "Account 1",
      original: "not added",
      tidied: "No name · no email · 1 seat · 0 GB · admin",
      differs: true,
    },
  ]
}

test "a row is marked just when its two sides read differently" (
  first: List<(Pause, Deed)>,
  second: List<(Pause, Deed)>,
) {
  rows = compare(final_form(macro_of_deeds(first)), final_form(macro_of_deeds(first + second)))
  for row in rows { expect row.differs == (row.original != row.tidied) }
}

test "every part has a row of its own" {
  var script = Script()
  script.click(Part.more.middle())
  script.click(Part.storage.point_at(70))
  script.click(Part.admin.middle())
  script.click(Part.email.middle())
  script.write("a@b")
  script.chord(:shift, :named(:tab))
  script.write("Ada")
  script.chord(:shift, :named(:left))
  script.chord(:control, :character('c'))
  script.chord(:shift, :named(:left))
  rows = compare(Form {}, final_form(script.macro()))
  expect rows.all(row => row.differs)
  expect rows.map(row => "{row.part}: {row.original} → {row.tidied}") == [
    "Name: empty → “Ada”",
    "Email: empty → “a@b”",
    "Seats: 1 → 2",
    "Storage: 10 GB → 30 GB",
    "Admin: no → yes",
    "Focus: nowhere → Name",
    "Selection: none → “da”, from 3 to 1",
    "Clipboard: empty → “a”",
  ]
}
