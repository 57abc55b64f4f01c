// Looks for actions that left no trace. It's free to guess, since Cleaned checks each guess.
import ./cleaned { Cleaned }
import ./clips { Clip, clips_of, hover_positions }
import ./events { Event }
import ./form { Form, replay }
import ./layout { part_at }
import ./limits { most_events }
import ./macro { Macro }
import ./meaning { Input, inputs }

// How many clips a mistake and its correction may take together.
const longest_detour = 60

// A sweep's work grows with the square of the macro's size, and the page waits for it. This allows
// four sweeps of the largest macro, and many more of a small one.
const most_work = 4 * most_events * most_events

pub fn clean(source: Macro) -> Cleaned {
  claim identical(result.source, source)
  claim sweep.calls.size * source.events.size * source.events.size <= most_work

  var cleaned = Cleaned(source)
  cleaned.try_removing(Set.of(hover_positions(source)))

  // One removal can allow another, as when a Shift is left with nothing to modify.
  work = source.events.size * source.events.size
  for done in 0..most_work / max(work, 1) {
    invariant sweep.calls.size == done

    if not sweep(edit cleaned) { break }
  }

  cleaned
}

// Tries each clip in turn, and says whether any went.
fn sweep(edit cleaned: Cleaned) -> Bool {
  size_before = cleaned.kept.size
  var survey = Survey(cleaned.macro), next = 0

  // `form` is the form after `played` events.
  var form = Form {}, played = 0
  while survey.clips.get(next) is some(clip) {
    for input in survey.meanings[played..clip.first] { form.apply(input) }
    played = clip.first
    if remove_any(edit cleaned, survey.proposals(next, form)) {
      // This may have freed the pair before, as in a run of quick clicks, so those are tried again.
      survey = Survey(cleaned.macro)
      (next, form, played) = (survey.pair_before(next), Form {}, 0)
    } else {
      next += 1
    }
  }

  cleaned.kept.size < size_before
}

fn remove_any(edit cleaned: Cleaned, proposals: [Set<Size>]) -> Bool {
  for positions in proposals {
    if cleaned.try_removing(positions) { return true }
  }

  false
}

type Survey { events: List<Event>, meanings: List<Input>, clips: List<Clip>, end: Form }

fn Survey.new(macro: Macro) -> Survey {
  meanings = inputs(macro.events)
  Survey { events: macro.events, clips: clips_of(macro), end: replay(meanings), meanings }
}

// Where to go back to, so as to pass two keys or clicks again before the clip at `index`.
fn Survey.pair_before(self, index: Size) -> Size {
  last = @clips[..index].find_last_where(clip => clip.kind != :modifier) else return index
  @clips[..last].find_last_where(clip => clip.kind != :modifier) else last
}

// The sets of events that are worth checking, for the clip at `index`. `before` is the form just
// before it.
fn Survey.proposals(self, index: Size, before: Form) -> List<Set<Size>> {
  clip = @clips[index]
  if clip.is_pinned { return [] }
  if clip.kind == :modifier {
    is_idle = @meanings[clip.first..clip.last].all(input => input == :nothing)
    return if is_idle { [@positions_of([clip])] } else { [] }
  }

  // The form has to be right again by the next pinned press, so a correction comes before that.
  pin = @clips[index..].first_where(other => other.is_pinned)
  end = pin?.first else @meanings.size
  goal = if pin is none { @end } else { @form_at(end, before, clip.first) }
  later = @clips[index + 1..min(index + longest_detour, @clips.size)].filter(
    other => other.kind != :modifier and other.first < end
  )
  var groups: List<List<Clip>> = [[clip]]
  if @detour([clip] + later, before, end) is some(group) { groups.insert(0, group) }
  if later.first() is some(second) { groups.push([clip, second]) }
  if later.first_where(other => has_same_target(clip, other)) is some(again) {
    groups.push([clip, again])
  }

  if typo_and_mending([clip] + later) is some(group) { groups.push(group) }

  groups
    .map(group => @positions_of(group))
    .filter(positions => @reaches(goal, before, clip.first, end, positions))
}

// The form just before event `end`, given that it was `before` at event `from`.
fn Survey.form_at(self, end: Size, before: Form, from: Size) -> Form {
  var form = copy before
  for input in @meanings[from..end] { form.apply(input) }
  form
}

// The first few of these clips, if they bring the form back to how it was, like a typo and its
// Backspaces. The last of them runs on to event `end`.
fn Survey.detour(self, clips: [Clip], before: Form, end: Size) -> List<Clip>? {
  var form = copy before
  for index, clip in clips {
    next = clips.get(index + 1)?.first else end
    for input in @meanings[clip.first..next] { form.apply(input) }
    if form == before { return clips[..index + 1] }
  }

  none
}

// The next run of Backspaces or Deletes, with as many of the first few clips as it has strokes. She
// may have typed on, and then gone back to mend them.
fn typo_and_mending(clips: [Clip]) -> List<Clip>? {
  start = try clips.find_where(erases)
  rest = clips[start..]
  mending = rest[..rest.find_where(clip => not erases(clip)) else rest.size]
  typo = clips[..min(start, mending.sum(clip => clip.repeats + 1))]
  if typo.is_empty() or typo.any(clip => clip.input.typed() is none) {
    none
  } else {
    typo + mending
  }
}

fn erases(clip: Clip) -> Bool { clip.control is :key(:named(:backspace | :delete)) }

fn has_same_target(a: Clip, b: Clip) -> Bool {
  (a.point(), b.point()) is (some(first), some(second)) and part_at(first) == part_at(second)
}

fn Survey.positions_of(self, clips: [Clip]) -> Set<Size> {
  var positions = Set<Size>()
  for clip in clips {
    for index in clip.first..=clip.last {
      if clip.has(index, @events[index]) { positions.add(index) }
    }
  }

  positions
}

// A quick trial that rules out most guesses, starting from the form as it was at event `from`.
fn Survey.reaches(
  self,
  goal: Form,
  before: Form,
  from: Size,
  end: Size,
  skipped: Set<Size>,
) -> Bool {
  var form = copy before
  for index in from..end {
    if skipped.has(index) { continue }
    count = form.accounts.size
    form.apply(@meanings[index])

    // Nothing changes an account once it's added.
    if form.accounts.size > count and form.accounts.get(count) != goal.accounts.get(count) {
      return false
    }
  }

  form == goal
}
