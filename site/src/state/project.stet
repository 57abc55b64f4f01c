// The recording that's being worked on, and the tidied macro that follows from it.
import storage
import extra/undo { History }
import ../rules/cleaned { Cleaned }
import ../rules/compare { compare }
import ../rules/document { Document }
import ../rules/form { final_form }
import ../rules/macro { Macro }
import ../rules/sample { sample }
import ../rules/tighten { Pace }
import ../rules/traceless { clean }

live slot = storage.slot(
  "macro",
  Document.of(sample()).saved(),
  shows_notice: false,
  on.outside_change: follow_other_tab(),
)

// Her own recording, as it was when the sample last took its place.
live aside = storage.slot("set-aside", Document.of(Macro.empty()).saved(), shows_notice: false)
pub live set_aside = @aside.found?.restored()

var document = @slot.value.restored() else Document.of(sample())
var history = History<Document>.new(max_steps: 200)

// The latest save failed, so a reload would lose the document as it is now.
pub var is_unsaved = false

pub live original = @document.original
pub live edited = @document.edited
pub live is_sample = @original == sample()
pub live has_edits = @edited != @original
pub live can_undo = @history.can_undo()
pub live can_redo = @history.can_redo()

pub var removes_traceless = true
pub var removes_idle = true
pub var aims_clicks = false
pub var pace: Pace = 60

pub live cleaned = if @removes_traceless { clean(@edited) } else { Cleaned(@edited) }

pub live tidied =
  @cleaned.tidied(if @removes_idle { @pace } else { none }, aims_clicks: @aims_clicks)

pub live comparison = compare(final_form(@original), final_form(@tidied))
pub live differences = @comparison.count(row => row.differs)

pub fn change(macro: Macro) {
  replace_document(Document { original: @original, edited: macro })
}

pub fn replace_document(next: Document) {
  @history.change(edit @document, it => it = next)
  save()
}

// Another tab's change is a step here too, so this tab neither saves over it nor loses what it had.
fn follow_other_tab() {
  theirs = @slot.found?.restored() else return
  @history.change(edit @document, it => it = theirs)
  @is_unsaved = false
}

// A tab that's frozen, or kept for the Back button, hears of no changes.
task catch_up_on_return {
  loop {
    await Window.wait_for(["focus", "pageshow", "visibilitychange"])
    @slot.read_again()
    @aside.read_again()
  }
}

pub fn undo() {
  if @history.undo(edit @document) { save() }
}

pub fn redo() {
  if @history.redo(edit @document) { save() }
}

fn save() {
  @is_unsaved = true
  if @is_sample and @slot.found?.restored() is some(last) and last.original != sample() {
    @aside.set(last.saved())

    // Storage that has no room for a second copy may still have room for the sample.
    if @aside.has_failed { return }
  }

  @slot.set(@document.saved())
  @is_unsaved = @slot.has_failed
}

pub fn set_removes_traceless(is_on: Bool) { @removes_traceless = is_on }

pub fn set_removes_idle(is_on: Bool) { @removes_idle = is_on }

pub fn set_aims_clicks(is_on: Bool) { @aims_clicks = is_on }

pub fn set_pace(milliseconds: Int) { @pace = Pace.of(milliseconds) else return }
