// The check that every loop with values has to pass, which replays the whole macro.
import ./form { Account, Form, form_after, replay }
import ./macro { Macro }
import ./meaning { Input, inputs }
import ./span { Passage }
import ./turns { Looped }
import ./value_list { Field, Row }

// `cause` is the position of the event that added the account. For a click that's its press, since
// an edit keeps a click's effect wherever its release is.
data Addition { cause: Size, account: Account }

spec fn additions_in(played: [Input]) -> [Addition] {
  if played.is_empty() { return [] }
  before = played[..played.size - 1]
  additions_in(before) + match form_after(played).accounts.get(form_after(before).accounts.size) {
    some(account) => [Addition { cause: cause_of(played), account }]
    none => []
  }
}

fn additions(played: [Input]) -> List<Addition> {
  claim result == additions_in(played)

  // No account is missed.
  claim result.map(addition => addition.account) == form_after(played).accounts

  var form = Form {}, found = List<Addition>()
  for index, input in played {
    invariant form == form_after(played[..index]) and found == additions_in(played[..index])
    invariant found.map(addition => addition.account) == form.accounts

    count = form.accounts.size
    form.apply(input)
    if form.accounts.size > count {
      found.push(Addition { cause: cause_of(played[..index + 1]), account: form.accounts[count] })
    }
  }

  found
}

// The position of the last input, or of its press if it's a release of the button.
fn cause_of(played: [Input]) -> Size {
  require not played.is_empty()

  last = played.size - 1
  if played[last] is not :lift(_, _) { return last }
  played.find_last_where(input => input is :press(_, _, _)) else last
}

// How many accounts the selection adds.
pub spec fn added_in(macro: Macro, passage: Passage) -> Int {
  additions_in(inputs(macro.events))
    .count(addition => passage.first <= addition.cause < passage.end)
}

pub fn count_added(macro: Macro, passage: Passage) -> Size {
  claim result == added_in(macro, passage)

  additions(inputs(macro.events)).count(addition => passage.has(addition.cause))
}

// The accounts that this turn adds. Here turns are counted from 0.
pub spec fn added_by(looped: Looped, turn: Int) -> [Account] {
  require 0 <= turn < looped.seams.size - 1

  additions_in(inputs(looped.macro.events))
    .filter(addition => looped.seams[turn] <= addition.cause < looped.seams[turn + 1])
    .map(addition => addition.account)
}

// The turn adds this many accounts. Each has the row's values, and so has the form at its end.
pub spec fn is_faithful(looped: Looped, turn: Int, row: Row, count: Int) -> Bool {
  0 <= turn < looped.seams.size - 1
    and looped.seams[turn + 1] <= looped.macro.events.size
    and added_by(looped, turn).size == count
    and (every account in added_by(looped, turn) { has_row(account, row) })
    and has_row(form_after(inputs(looped.macro.events)[..looped.seams[turn + 1]]).account(), row)
}

spec fn has_row(account: Account, row: Row) -> Bool {
  (row.get(:name) is none or row.get(:name) == account.name)
    and (row.get(:email) is none or row.get(:email) == account.email)
}

pub type Stage = adding | ending

// Turns are counted from 1.
pub type TurnFault =
  | wrong_count(turn: Int, found: Int, expected: Int)
  | wrong_value(turn: Int, stage: Stage, field: Field, found: Text, expected: Text)

// Returns the accounts that the turns add. It fails at the first turn that doesn't add `count` of
// them, or that doesn't have its row in the form for each of them and at its end.
pub fn check_turns(looped: Looped, rows: [Row], count: Size) -> List<Account> {
  claim succeeds == every turn, row in rows { is_faithful(looped, turn, row, count) }
  claim if succeeds {
    result == range_list(0, rows.size).flat_map(turn => added_by(looped, turn))
  }

  played = inputs(looped.macro.events)
  added = additions(played)
  var accounts = List<Account>()
  for index, row in rows {
    invariant every done in 0..index { is_faithful(looped, done, rows[done], count) }
    invariant accounts == range_list(0, index).flat_map(done => added_by(looped, done))

    (from, to, turn) = (looped.seams[index], looped.seams[index + 1], index + 1)
    own = added.filter(addition => from <= addition.cause < to).map(addition => addition.account)
    if own.size != count { fail TurnFault.wrong_count(turn, own.size, count) }
    for position, account in own {
      invariant every earlier in own[..position] { has_row(earlier, row) }

      check_row(account, row, turn, :adding)
    }

    check_row(replay(played[..to]).account(), row, turn, :ending)
    prove own == added_by(looped, index)
    prove is_faithful(looped, index, row, count)
    accounts.extend(own)
  }

  accounts
}

fn check_row(account: Account, row: Row, turn: Int, stage: Stage) {
  claim succeeds == has_row(account, row)

  for field in Field.all {
    expected = row.get(field) else continue
    found = if field == :name { account.name } else { account.email }
    if found != expected {
      fail TurnFault.wrong_value(turn, stage, field, found, expected)
    }
  }
}
