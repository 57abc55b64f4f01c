// The check that every loop with values has to pass, which replays the whole macro.
import ./form { Account, Form, replay }
import ./macro { Macro }
import ./meaning { Input, inputs }
import ./splice { Looped, Span }
import ./value_list { Field, Row }

// `cause` is the position of the event that added the account. For a click that's its press, since
// an edit keeps a click's effect wherever its release is.
data Addition { cause: Size, account: Account }

fn additions(played: [Input]) -> List<Addition> {
  var form = Form {}, found = List<Addition>()
  for index, input in played {
    count = form.accounts.size
    form.apply(input)
    if form.accounts.size > count {
      found.push(Addition { cause: cause_of(played, index), account: form.accounts[count] })
    }
  }

  found
}

fn cause_of(played: [Input], index: Size) -> Size {
  if played[index] is not :lift(_, _) { return index }
  played[..index].find_last_where(input => input is :press(_, _, _))
    else panic("the button is only released after it's pressed")
}

// How many accounts the selection adds.
pub fn count_added(macro: Macro, span: Span) -> Size {
  additions(inputs(macro.events)).count(addition => span.has(macro.events[addition.cause].at))
}

pub type Stage = adding | ending

// Turns are counted from 1.
pub type TurnFault =
  | wrong_count(turn: Int, found: Int, expected: Int)
  | wrong_value(turn: Int, stage: Stage, field: Field, found: Text, expected: Text)

// Returns the accounts that the turns add. It fails at the first turn that doesn't add `count` of
// them, or that doesn't have its row in the form for each of them and at its end.
pub fn check_turns(looped: Looped, rows: [Row], count: Size) -> List<Account> {
  played = inputs(looped.macro.events)
  added = additions(played)
  var accounts = List<Account>()
  for index, row in rows {
    (from, to, turn) = (looped.seams[index], looped.seams[index + 1], index + 1)
    own = added.filter(addition => from <= addition.cause < to).map(addition => addition.account)
    if own.size != count { fail TurnFault.wrong_count(turn, own.size, count) }
    for account in own { check_row(account, row, turn, :adding) }
    check_row(replay(played[..to]).account(), row, turn, :ending)
    accounts.extend(own)
  }

  accounts
}

fn check_row(account: Account, row: Row, turn: Int, stage: Stage) {
  for field, expected in row {
    found = if field == :name { account.name } else { account.email }
    if found != expected {
      fail TurnFault.wrong_value(turn, stage, field, found, expected)
    }
  }
}
