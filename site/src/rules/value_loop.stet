// Loops a selection with other values on each turn, or says why it can't.
import ./form { Account }
import ./limits { Turns, is_within_limits }
import ./macro { Macro }
import ./span { Passage }
import ./template { Template }
import ./turn_check { added_in, check_turns, count_added, is_faithful }
import ./turns { Looped, Retyping, loop_retyping }
import ./value_list { Field, Row, ValueList }

pub data NotTypedIn { field: Field }

// This many of the first turns would fit.
pub data PastLimits { fitting: Int }

// `accounts` are those that the turns add.
pub data ValueLoop { looped: Looped, rows: List<Row>, accounts: List<Account> }

pub fn loop_with_values(
  source: Macro,
  passage: Passage,
  list: ValueList,
  turns: Turns?,
) -> ValueLoop {
  claim if succeeds {
    is_within_limits(result.looped.macro) and result.rows == list.rows(turns)
  }

  claim if succeeds {
    every turn, row in result.rows {
      is_faithful(result.looped, turn, row, added_in(source, passage))
    }
  }

  fields = list.fields()
  template = Template(source, passage, fields)
  for field in fields {
    if not template.blanks.any(blank => blank.field == field) { fail NotTypedIn { field } }
  }

  rows = list.rows(turns)
  looped = fill_in(template, rows)
  if not is_within_limits(looped.macro) {
    counts = List.filled_by(rows.size - 1, index => index + 1)
    fail PastLimits {
      fitting: counts.partition_point(count => {
        is_within_limits(fill_in(template, rows[..count]).macro)
      }),
    }
  }

  accounts = check_turns(looped, rows, count_added(source, passage))
  ValueLoop { looped, rows, accounts }
}

fn fill_in(template: Template, rows: [Row]) -> Looped {
  turns = rows.map(row => {
    template.blanks.map(blank => {
      Retyping { position: blank.position, at: blank.at, value: row[blank.field].chars.list() }
    })
  })

  loop_retyping(template.macro, template.passage, turns)
}
