// What the dialog says of a loop with values, before she confirms it.
import ./form { Account }
import ./limits { Turns, limits_text, most_turns }
import ./macro { Macro }
import ./span { Passage }
import ./text_box { capacity }
import ./turn_check { TurnFault }
import ./value_list { Field, ListFault, ValueList }
import ./value_loop { NotTypedIn, PastLimits, ValueLoop, loop_with_values }
import ./words { quoted }

pub type Preview = ready(ValueLoop) | refused(reason: Text)

pub fn preview_of(source: Macro, passage: Passage, list: ValueList, turns: Turns?) -> Preview {
  made = loop_with_values(source, passage, list, turns) catch refusal {
    return :refused(match refusal {
      ListFault(fault) => list_fault_text(fault)
      NotTypedIn(fault) => "The selection doesn’t type in {fault.field.label()}."
      PastLimits(fault) =>
        "That’s too long: {counted(fault.fitting, "turn")} would fit. {limits_text}"
      TurnFault(fault) => turn_fault_text(fault)
    })
  }

  :ready(made)
}

fn list_fault_text(fault: ListFault) -> Text {
  match fault {
    :no_heading => "Begin with a heading: Name, Email or both."
    :unknown_heading(word) => "The heading has “{word}”, but can only have Name, Email or both."
    :repeated_heading(field) => "The heading has {field.label()} twice."
    :no_rows => "There are no rows. Add a line under the heading for each turn."
    :too_many_rows(count) => "There are {count} rows, and there can only be {most_turns}."
    :no_turns => "Say how many turns, from 2 to {most_turns}."
    :wrong_cells(line, found, expected) =>
      "Line {line} has {counted(found, "cell")}, but the heading has {expected}."
    :control_character(line) => "Line {line} has a control character, such as a stray tab."
    :too_long(line, field, length) =>
      "Line {line} has {length} characters for {field.label()}, which takes {capacity}."
  }
}

fn turn_fault_text(fault: TurnFault) -> Text {
  match fault {
    :wrong_count(turn, found, expected) =>
      "Turn {turn} would add {counted(found, "account")}, but the selection adds {expected}."
    :wrong_value(turn, stage, field, found, expected) => {
      deed = if stage == :adding { "add an account" } else { "end" }
      "Turn {turn} would {deed} while {field.label()} is {quoted(found)}, and not {quoted(expected)}."
    }
  }
}

fn counted(count: Int, noun: Str) -> Text {
  if count == 0 { "no {noun}" } else { count.with_noun(noun, "{noun}s") }
}

// The parts of an account, and the box that a list would fill in for each.
table Detail | label: Str | field: Field? {
  name       | "Name"     | :name
  email      | "Email"    | :email
  seats      | "Seats"    | none
  storage    | "Storage"  | none
  admin      | "Admin"    | none
}

fn Detail.differs(self, a: Account, b: Account) -> Bool {
  match self {
    :name => a.name != b.name
    :email => a.email != b.email
    :seats => a.seats != b.seats
    :storage => a.storage != b.storage
    :admin => a.is_admin != b.is_admin
  }
}

// Names each part that isn't listed, and that isn't the same in all of the accounts.
pub fn warning_of(made: ValueLoop) -> Text? {
  first = try made.accounts.first()
  names = Detail.all
    .filter(detail => not made.rows.any(row => detail.field is some(field) and row.has(field)))
    .filter(detail => made.accounts.any(account => detail.differs(first, account)))
    .map(detail => detail.label)
  last = try names.last()
  subject = if names.size == 1 {
    "{last} differs"
  } else {
    "{names[..names.size - 1].join(", ")} and {last} differ"
  }

  "{subject} between these accounts. Each turn starts with the form that the last one left."
}
