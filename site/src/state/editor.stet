// The selection, and the edits that act on it.
import widgets/toasts
import ../rules/clips { Clip, clips_of }
import ../rules/document { Document }
import ../rules/edits
import ../rules/limits { Turns, is_within_limits, limits_text }
import ../rules/macro { Macro }
import ../rules/pins { set_pinned }
import ../rules/selection { Selection }
import ../rules/span { Span }
import ./player
import ./project

// This refers to the edit as it is now, so every change to the edit clears it.
pub var selection: Selection? = none

// The dialog for a loop with values is open. It's about the selection, and closes with that.
pub var asks_for_values = false

// The edit can also be changed from another tab.
task deselect_after_change {
  restart on project.edited

  deselect()
}

pub live selected_clips = @selection?.clips(project.edited) else []
pub live is_pinned = not @selected_clips.is_empty() and @selected_clips.all(clip => clip.is_pinned)

// Replaces the recording, in a step that can be undone.
pub fn open(document: Document) {
  project.replace_document(document)
  deselect()
  player.seek(:edited, document.edited.length)
}

pub fn deselect() {
  @selection = none
  @asks_for_values = false
  player.stop_playing_range()
}

pub fn select_between(a: Int, b: Int) {
  length = project.edited.length
  span = Span { from: min(a, b).clamp(0, length), to: max(a, b).clamp(0, length) }
  deselect()
  if span.length() > 0 { @selection = :range(span) }
}

pub fn select_clip(clip: Clip) {
  @selection = :clip(clip)
  player.seek(:edited, clip.from)
}

// These go on from the selected clip, or else from the playhead.
pub fn select_next_clip() {
  player.switch_to(:edited)
  from = if @selection is some(:clip(clip)) {
    clip.first + 1
  } else {
    project.edited.count_before(player.time)
  }

  select_clip(clips_of(project.edited).first_where(clip => clip.first >= from) else return)
}

pub fn select_previous_clip() {
  player.switch_to(:edited)
  end = if @selection is some(:clip(clip)) { clip.first } else { player.played }
  select_clip(clips_of(project.edited).last_where(clip => clip.first < end) else return)
}

// The range ends where it did, or else at the end of the edit.
pub fn mark_start() {
  player.switch_to(:edited)
  select_between(
    player.time,
    if @selection is some(:range(span)) and span.to > player.time {
      span.to
    } else {
      project.edited.length
    },
  )
}

pub fn mark_end() {
  player.switch_to(:edited)
  select_between(
    if @selection is some(:range(span)) and span.from < player.time { span.from } else { 0 },
    player.time,
  )
}

pub fn cut() {
  selected = copy @selection else return
  change(selected.cut_from(project.edited), playhead: selected.passage(project.edited).span.from)
}

pub fn keep_only() {
  passage = @selection?.passage(project.edited) else return
  change(edits.keep_only(project.edited, passage), playhead: 0)
}

pub fn loop_selection(turns: Turns) {
  passage = @selection?.passage(project.edited) else return
  put_loop(edits.loop_passage(project.edited, passage, turns), passage.span)
}

pub fn ask_for_values(is_asking: Bool) { @asks_for_values = is_asking }

// `looped` is the edit with turns in place of the span. The playhead goes to the end of those.
pub fn put_loop(looped: Macro, span: Span) {
  change(looped, playhead: Int(span.to) + looped.length - project.edited.length)
}

pub fn toggle_pin() { pin(@selected_clips.map(clip => clip.first), not @is_pinned) }

pub fn pin(presses: [Size], is_on: Bool) {
  project.change(set_pinned(project.edited, presses, is_on))
  deselect()
}

pub fn undo() {
  project.undo()
  deselect()
}

pub fn redo() {
  project.redo()
  deselect()
}

pub fn revert() { change(project.original, playhead: project.original.length) }

fn change(take edited: Macro, playhead: Int = 0) {
  if not is_within_limits(edited) {
    toasts.show("That’s too long. {limits_text}", kind: :warning)
    return
  }

  project.change(edited)
  deselect()
  player.seek(:edited, playhead)
}
