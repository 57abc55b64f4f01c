// What's selected on the timeline, and what a cut there would do.
import ./clips { Clip, clips_of }
import ./edits { cut, remove_clip }
import ./macro { Macro }
import ./span { Passage, Span }
import ./words { seconds }

pub type Selection = range(Span) | clip(Clip)

pub fn Selection.passage(self, macro: Macro) -> Passage {
  match self {
    :range(span) => span.passage(macro)
    :clip(clip) => {
      end = end_position(clip, macro)
      to = min(clip.to + 1, macro.events.get(end)?.at else macro.length)
      Passage { first: clip.first, end, span: Span { from: clip.from, to } }
    }
  }
}

// A clip's passage includes its release. But a quick typist presses the next key before the last is
// up, so a tap or a click ends at the next press, if that's sooner.
fn end_position(clip: Clip, macro: Macro) -> Size {
  is_tap = clip.kind is :key | :click and clip.repeats == 0
  next = clips_of(macro).first_where(other => other.first > clip.first)
  if is_tap and next is some(press) { min(press.first, clip.last + 1) } else { clip.last + 1 }
}

// The clips whose presses are selected.
pub fn Selection.clips(self, macro: Macro) -> List<Clip> {
  match self {
    :range(span) => clips_of(macro).filter(clip => span.has(clip.from))
    :clip(clip) => [clip]
  }
}

pub fn Selection.cut_from(self, macro: Macro) -> Macro {
  match self {
    :range(span) => cut(macro, span.passage(macro))
    :clip(clip) => remove_clip(macro, clip)
  }
}

pub fn Selection.title(self, macro: Macro) -> Text {
  match self {
    :range(span) => "{seconds(span.from)} to {seconds(span.to)}, with {@clips(macro).size.with_noun("press", "presses")}"
    :clip(clip) => "{clip.name()} at {seconds(clip.from)}"
  }
}

// What she should know before she edits the selection, in whole sentences.
pub fn Selection.warnings(self, macro: Macro) -> List<Text> {
  (parted, seams) = (@parted_clicks(macro), @seam_notes(macro))
  var warnings = List<Text>()
  if not parted.is_empty() { warnings.push("The selection parts {parted.join(" and ")}.") }
  if not seams.is_empty() { warnings.push("If you cut it: {seams.join("; ")}.") }
  warnings
}

// The double and triple clicks that have some of their presses selected, but not all. In a range,
// a key that's pressed between them counts too, since looping it would push them apart.
fn Selection.parted_clicks(self, macro: Macro) -> List<Text> {
  clips = @clips(macro).filter(clip => self is :range(_) or clip.control == :button)
  selected = Set.of(clips.map(clip => clip.first))
  joined_clicks(macro)
    .filter(run => run.any(clip => not selected.has(clip.first)))
    .filter(run => clips.any(clip => run[0].first <= clip.first <= run[run.size - 1].first))
    .map(run => {
      kind = if run.size == 2 { "double" } else { "triple" }
      "the {kind} click on {run[run.size - 1].target()}"
    })
}

// The button's clips, in runs of a first click and those that add to it.
fn joined_clicks(macro: Macro) -> List<List<Clip>> {
  var runs = List<List<Clip>>()
  for clip in clips_of(macro) {
    :press(_, _, clicks) = clip.input else continue
    if clicks == :single { runs.push([]) }
    runs[runs.size - 1].push(clip)
  }

  runs
}

// What a cut would do to each hold that has just one of its ends selected.
fn Selection.seam_notes(self, macro: Macro) -> List<Text> {
  :range(span) = self else return []
  crossing = clips_of(macro).filter(clip => span.has(clip.from) != span.has(clip.to))
  crossing.filter_map(clip => {
    holds = crossing.filter(other => other.control == clip.control)
    is_held_twice = clip.kind == :modifier and holds.size == 2 and not holds[1].is_pinned
    seam_note(span.has(clip.from), clip.kind == :modifier, is_held_twice)
      .map(note => "{clip.name()} {note}")
  })
}

// A modifier that's held on both sides of the cut gets one note for its two clips, unless the
// second is pinned, and so has a press of its own.
table seam_note(loses_press: Bool, is_modifier: Bool, is_held_twice: Bool) -> Str? {
  false | _     | true  => "stays down across the cut"
  true  | _     | true  => none
  false | _     | false => "is released at the cut"
  true  | true  | false => "is pressed at the cut"
  true  | false | false => "goes, with its release"
}
