import ./clips { clips_of }
import ./form { Account, final_form }
import ./traceless { clean }

test "the sample adds two accounts, with a stray z in their email" {
  ada = Account { name: "Ada King", email: "qa@ex.devz", seats: 3, storage: 50, is_admin: false }
  expect final_form(sample()).accounts == [ada, Account { ..ada, name: "Bea King" }]
}

test "cleaning the sample leaves just the chore, and the stray z" {
  expect clips_of(clean(sample()).macro).map(clip => clip.label()).join(" ")
    == "Name Shift A d a ␣ Shift K i n g ⇥ q a Shift @ e x . d e v z More seats More seats Storage Add account "
      + "Name Name ×2 Shift B e a ↵"
}
