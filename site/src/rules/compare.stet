// Sets two final forms side by side.
import fields
import ./form { Account, Form }
import ./text_box { TextBox, text_of }
import ./words { account_details, account_name }

pub data Row { part: Text, original: Text, tidied: Text, differs: Bool }
pub Row is fields.Fields

pub fn compare(original: Form, tidied: Form) -> List<Row> {
  var rows = List<Row>()
  after = readings(tidied)
  for index, (part, before) in readings(original) {
    rows.push(Row {
      part,
      original: before,
      tidied: after[index].1,
      differs: before != after[index].1,
    })
  }

  for index in 0..max(original.accounts.size, tidied.accounts.size) {
    (was, now) = (original.accounts.get(index), tidied.accounts.get(index))
    rows.push(Row {
      part: "Account {index + 1}",
      original: account_text(was),
      tidied: account_text(now),
      differs: was != now,
    })
  }

  rows
}

fn readings(form: Form) -> List<(Text, Text)> {
  [
    ("Name", quoted(form.name.text())),
    ("Email", quoted(form.email.text())),
    ("Seats", "{form.seats}"),
    ("Storage", "{form.storage} GB"),
    ("Admin", if form.is_admin { "yes" } else { "no" }),
    ("Focus", form.focus?.label else "nowhere"),
    ("Selection", if form.focused_box() is some(box) { selection_text(box) } else { "none" }),
    ("Clipboard", quoted(text_of(form.clipboard))),
  ]
}

fn quoted(text: Str) -> Text {
  if text.is_empty() { "empty" } else { "“{text}”" }
}

fn selection_text(box: TextBox) -> Text {
  if box.anchor == box.caret { return "caret at {box.caret}" }
  "{quoted(text_of(box.selected()))}, from {box.anchor} to {box.caret}"
}

fn account_text(account: Account?) -> Text {
  account.map(added => "{account_name(added)} · {account_details(added)}") else "not added"
}
