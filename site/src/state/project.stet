// The recording that's being worked on, and the tidied macro that follows from it.
import extra/undo { History }
import ../rules/cleaned { Cleaned }
import ../rules/compare { compare }
import ../rules/form { final_form }
import ../rules/macro { Macro }
import ../rules/sample { sample }
import ../rules/tighten { Pace }
import ../rules/traceless { clean }

// `edited` is `original` after the cuts, loops and pins that were made by hand.
data Document { original: Macro, edited: Macro }

var document = Document { original: sample(), edited: sample() }
var history = History<Document>.new(max_steps: 200)

pub live original = @document.original
pub live edited = @document.edited
pub live can_undo = @history.can_undo()
pub live can_redo = @history.can_redo()

pub var removes_traceless = true
pub var removes_idle = true
pub var pace: Pace = 60

pub live cleaned = if @removes_traceless { clean(@edited) } else { Cleaned(@edited) }
pub live tidied = @cleaned.tidied(if @removes_idle { @pace } else { none })

pub live comparison = compare(final_form(@original), final_form(@tidied))
pub live differences = @comparison.count(row => row.differs)

pub fn open(macro: Macro) {
  @history.change(edit @document, it => it = Document { original: macro, edited: macro })
}

pub fn change(macro: Macro) { @history.change(edit @document, it => it.edited = macro) }

pub fn undo() { @history.undo(edit @document) }

pub fn redo() { @history.redo(edit @document) }

pub fn set_removes_traceless(is_on: Bool) { @removes_traceless = is_on }

pub fn set_removes_idle(is_on: Bool) { @removes_idle = is_on }

pub fn set_pace(milliseconds: Int) { @pace = Pace.of(milliseconds) else return }
