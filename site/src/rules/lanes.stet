// Arranges clips in the timeline's lanes, and marks its ruler.
import ./clips { Clip }
import ./events { Millis }

pub table Lane | label: Str {
  modifiers    | "Modifiers"
  keys         | "Keys"
  pointer      | "Pointer"
}

fn lane_of(clip: Clip) -> Lane {
  match clip.kind {
    :modifier => :modifiers
    :key => :keys
    :click | :drag => :pointer
  }
}

// Clips that overlap share their lane's height, like meetings in a calendar. A clip's caption can
// run on until `next`, which is when the next clip in its row starts.
pub data Placed { clip: Clip, row: Size, rows: Size, next: Millis? = none }

pub fn place(clips: [Clip], lane: Lane) -> List<Placed> {
  var placed = List<Placed>()

  // The group of overlapping clips starts at `group`, and its rows are free from these times.
  var group = 0, row_ends = List<Millis>()
  for clip in clips {
    if lane_of(clip) != lane { continue }
    if row_ends.all(end => end <= clip.from) { (group, row_ends) = (placed.size, []) }
    row = row_ends.find_where(end => end <= clip.from) else row_ends.size
    if row == row_ends.size {
      row_ends.push(clip.to)
      for edit earlier in placed[group..] { earlier.rows = row_ends.size }
    } else {
      row_ends[row] = clip.to
    }

    if placed.find_last_where(earlier => earlier.row == row) is some(previous) {
      placed[previous].next = clip.from
    }

    placed.push(Placed { clip, row, rows: row_ends.size })
  }

  placed
}

// Round times for a ruler, of which there are at most `most`.
pub fn ticks(length: Millis, most: Size) -> List<Int> {
  require most > 0
  claim result.size <= most

  steps = [10, 20, 50, 100, 200, 500, 1000, 2000, 5000, 10_000, 20_000, 60_000, 180_000]
  step = steps.first_where(each => each * most >= length) else length.ceil_div(most)
  List.filled_by(length.ceil_div(step), i => i * step)
}

// A ruler's times are round, so they're written with no zeros at the end.
pub fn tick_label(time: Int) -> Text {
  if time % 1000 == 0 { return "{time / 1000} s" }
  (F64(time) / 1000.0).to_fixed(if time % 100 == 0 { 1 } else { 2 })
}
