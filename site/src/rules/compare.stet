// Sets two final forms side by side.
import fields
import ./form { Account, Form, final_form, is_at_rest }
import ./layout { Part }
import ./macro { Macro }
import ./text_box { text_of }
import ./words { account_details, account_name, quoted }

pub data Row { part: Text, original: Text, tidied: Text, differs: Bool }
pub Row is fields.Fields

pub fn compare(original: Form, tidied: Form) -> List<Row> {
  // If the form gets another field, this fails until that has a row.
  claim if is_at_rest(original) and is_at_rest(tidied) {
    result.any(row => row.differs) == (original != tidied)
  }

  var rows = List<Row>()
  after = readings(tidied)
  for index, (part, before) in readings(original) {
    invariant rows.any(row => row.differs)
      == any i in 0..index { readings(original)[i].1 != after[i].1 }

    rows.push(Row {
      part,
      original: before.text(),
      tidied: after[index].1.text(),
      differs: before != after[index].1,
    })
  }

  spec has_changed_part = rows.any(row => row.differs)
  for index in 0..max(original.accounts.size, tidied.accounts.size) {
    invariant rows.any(row => row.differs)
      == (has_changed_part
        or any i in 0..index { original.accounts.get(i) != tidied.accounts.get(i) })

    (was, now) = (original.accounts.get(index), tidied.accounts.get(index))
    rows.push(Row {
      part: "Account {index + 1}",
      original: account_text(was),
      tidied: account_text(now),
      differs: was != now,
    })
  }

  rows
}

// The page says "Identical" just when the two macros end with the very same form.
pub proof fn the_verdict_is_right(original: Macro, tidied: Macro) {
  spec rows = compare(final_form(original), final_form(tidied))
  claim (rows.count(row => row.differs) == 0) == (final_form(original) == final_form(tidied))
}

// Rows are compared by these values, so how one is worded can't hide a difference.
type Reading =
  | characters(List<Char>)
  | seats(Int)
  | gigabytes(Int)
  | tick(Bool)
  | focus(Part?)
  | selection(anchor: Size, caret: Size, selected: List<Char>)
  | no_selection

fn readings(form: Form) -> List<(Text, Reading)> {
  [
    ("Name", :characters(form.name.characters)),
    ("Email", :characters(form.email.characters)),
    ("Seats", :seats(form.seats)),
    ("Storage", :gigabytes(form.storage)),
    ("Admin", :tick(form.is_admin)),
    ("Focus", :focus(form.focus)),
    ("Selection", selection_in(form)),
    ("Clipboard", :characters(form.clipboard)),
  ]
}

fn selection_in(form: Form) -> Reading {
  box = form.focused_box() else return :no_selection
  :selection(box.anchor, box.caret, box.selected())
}

fn Reading.text(self) -> Text {
  match self {
    :characters(characters) => quoted(text_of(characters))
    :seats(count) => "{count}"
    :gigabytes(count) => "{count} GB"
    :tick(is_ticked) => if is_ticked { "yes" } else { "no" }
    :focus(part) => part?.label else "nowhere"
    :selection(anchor, caret, _) if anchor == caret => "caret at {caret}"
    :selection(anchor, caret, selected) => "{quoted(text_of(selected))}, from {anchor} to {caret}"
    :no_selection => "none"
  }
}

fn account_text(account: Account?) -> Text {
  account.map(added => "{account_name(added)} · {account_details(added)}") else "not added"
}
