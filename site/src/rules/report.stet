// Says what the automatic tidying did, and what it held back from.
import ./cleaned { Cleaned }
import ./clips { Clip, clips_of, hover_positions }
import ./events { Millis }
import ./macro { Macro }
import ./span { Span }
import ./text_box { text_of }
import ./tighten { Pace }

// A run of clips that were removed together. `presses` are their positions in the source.
pub data Removal { key at: Size, from: Millis, presses: List<Size>, text: Text }

// A run ends at a clip that stays, at a change of hands, or at a pause that's longer than this.
const longest_pause_in_run = 1500

pub fn removals(cleaned: Cleaned) -> List<Removal> {
  kept = Set.of(cleaned.kept)
  var runs = List<List<Clip>>(), is_in_run = false
  for clip in clips_of(cleaned.source) {
    if kept.has(clip.first) {
      is_in_run = false
    } else if is_in_run and edit runs.last() is some(run) and continues(run[run.size - 1], clip) {
      run.push(clip)
    } else {
      runs.push([clip])
      is_in_run = true
    }
  }

  runs.map(run => Removal {
    at: run[0].first,
    from: run[0].from,
    presses: run.map(clip => clip.first),
    text: describe(run),
  })
}

fn continues(last: Clip, next: Clip) -> Bool {
  (last.control == :button) == (next.control == :button)
    and next.from - last.to <= longest_pause_in_run
}

// As in `“gn”, Backspace ×2`. A modifier is named with the key that it modifies, if there is one.
fn describe(run: [Clip]) -> Text {
  actions = run.filter(clip => clip.kind != :modifier)
  if actions.is_empty() {
    return "{run.map(clip => clip.name()).join(", ")} with no other key"
  }

  var phrases = List<Text>(), start = 0
  while start < actions.size {
    rest = actions[start..]
    alike = rest[..rest.find_where(clip => not is_alike(rest[0], clip)) else rest.size]
    phrases.push(phrase(alike))
    start += alike.size
  }

  phrases.join(", ")
}

fn is_one_character(clip: Clip) -> Bool { clip.input.typed() is not none and clip.repeats == 0 }

fn is_alike(a: Clip, b: Clip) -> Bool {
  (is_one_character(a) and is_one_character(b)) or a.name() == b.name()
}

fn phrase(alike: [Clip]) -> Text {
  if is_one_character(alike[0]) {
    return "“{text_of(alike.filter_map(clip => clip.input.typed()))}”"
  }

  if alike.size == 1 { alike[0].name() } else { "{alike[0].name()} ×{alike.size}" }
}

pub fn hovers_removed(cleaned: Cleaned) -> Int {
  hover_positions(cleaned.source).size - hover_positions(cleaned.macro).size
}

// How many of the tidied macro's clicks have an event that isn't where it was recorded.
pub fn clicks_aimed(cleaned: Cleaned, tidied: Macro) -> Int {
  clips_of(tidied).count(clip => clip.control == :button and has_moved(clip, cleaned.macro, tidied))
}

fn has_moved(clip: Clip, before: Macro, after: Macro) -> Bool {
  for index in clip.first..=clip.last {
    if after.events[index].action != before.events[index].action { return true }
  }

  false
}

// A pause that tightening left before a click, so that it wouldn't join the one before.
pub data Wait { key at: Size, span: Span, target: Text }

pub fn waits(tightened: Macro, pace: Pace) -> List<Wait> {
  clips_of(tightened).filter_map(clip => {
    if clip.first == 0 { return none }
    span = Span { from: tightened.events[clip.first - 1].at, to: clip.from }
    if span.length() > pace { Wait { at: clip.first, span, target: clip.label() } } else { none }
  })
}

// A gap isn't shown as idle unless it's at least this long, which is more than any pace.
const shortest_idle = 320

// The stretches in which nothing is pressed, released or dragged.
pub fn idle_spans(macro: Macro) -> List<Span> {
  hovers = Set.of(hover_positions(macro))
  var spans = List<Span>(), from: Millis = 0
  for index, event in macro.events {
    if hovers.has(index) { continue }
    spans.push(Span { from, to: event.at })
    from = event.at
  }

  spans.push(Span { from, to: macro.length })
  spans.filter(span => span.length() >= shortest_idle)
}
