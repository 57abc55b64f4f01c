// The recording that's being worked on, and the tidied macro that follows from it.
import ../rules/cleaned { Cleaned }
import ../rules/sample { sample }
import ../rules/tighten { Pace }
import ../rules/traceless { clean }

pub var edited = sample()

pub var removes_traceless = true
pub var removes_idle = true
pub var pace: Pace = 60

pub live cleaned = if @removes_traceless { clean(@edited) } else { Cleaned(@edited) }
pub live tidied = @cleaned.tidied(if @removes_idle { @pace } else { none })

pub fn set_removes_traceless(is_on: Bool) { @removes_traceless = is_on }

pub fn set_removes_idle(is_on: Bool) { @removes_idle = is_on }

pub fn set_pace(milliseconds: Int) { @pace = Pace.of(milliseconds) else return }
