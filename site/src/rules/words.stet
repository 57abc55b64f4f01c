// How the page writes times, keys and accounts.
import ./events { Key }
import ./form { Account, Form }

// Rounds to hundredths, as in "1.25 s".
pub fn seconds(time: Int) -> Text {
  hundredths = (time + 5) / 10
  "{hundredths / 100}.{(hundredths % 100).zero_pad(2)} s"
}

expect seconds(0) == "0.00 s" and seconds(1054) == "1.05 s" and seconds(19_995) == "20.00 s"

pub fn key_name(key: Key) -> Text {
  match key {
    :modifier(modifier) => modifier.label
    :named(named) => named.web_name
    :character(' ') => "Space"
    :character(character) => "{character}"
  }
}

pub fn quoted(text: Str) -> Text {
  if text.is_empty() { "empty" } else { "“{text}”" }
}

pub fn account_details(account: Account) -> Text {
  email = if account.email.is_empty() { "no email" } else { account.email }
  role = if account.is_admin { " · admin" } else { "" }
  "{email} · {account.seats.with_noun("seat", "seats")} · {account.storage} GB{role}"
}

pub fn account_name(account: Account) -> Text {
  if account.name.is_empty() { "No name" } else { account.name }
}

// What a screen reader says in place of the form's picture.
pub fn form_description(form: Form) -> Text {
  account = form.account()
  "{account_name(account)} · {account_details(account)} · focus on {form.focus?.label else "nothing"}"
}
