import ./form { final_form }
import ./helpers { Deed, Move, Pause, macro_of, macro_of_deeds }

test "a row differs just when the forms do" (moves: List<(Pause, Move)>, last: (Pause, Move)) {
  (a, b) = (final_form(macro_of(moves)), final_form(macro_of(moves + [last])))
  expect compare(a, b).any(row => row.differs) == (a != b)
}

test "any one deed that changes the form shows as a difference" (
  deeds: List<(Pause, Deed)>,
  last: (Pause, Deed),
) {
  (a, b) = (final_form(macro_of_deeds(deeds)), final_form(macro_of_deeds(deeds + [last])))
  expect compare(a, b).any(row => row.differs) == (a != b)
}

test "an account that only one form has is a difference" {
  account = Account { name: "", email: "", seats: 1, storage: 0, is_admin: true }
  expect compare(Form {}, Form { accounts: [account] }).filter(row => row.differs) == [
    Row {
      part: "Account 1",
      original: "not added",
      tidied: "No name · no email · 1 seat · 0 GB · admin",
      differs: true,
    },
  ]
}
