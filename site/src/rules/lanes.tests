import ./clips { clips_of }
import ./helpers { Move, Pause, macro_of }

test "only clips that overlap share a lane's height" {
  moves: List<Move> = [
    :tap(:tab), :down(:letter), :tap(:tab), :tap(:backspace), :up(:letter), :tap(:tab),
  ]
  clips = clips_of(macro_of(moves.map(move => (Pause.short, move))))
  expect place(clips, :keys).map(placed => (placed.row, placed.rows))
    == [(0, 1), (0, 2), (1, 2), (1, 2), (0, 1)]
}

test "every clip is in one lane, and none covers another" (moves: List<(Pause, Move)>) {
  clips = clips_of(macro_of(moves))
  expect Lane.all.sum(lane => place(clips, lane).size) == clips.size
  for lane in Lane.all {
    placed = place(clips, lane)
    for index, later in placed {
      for earlier in placed[..index] {
        if earlier.clip.to > later.clip.from {
          expect earlier.row != later.row and earlier.rows == later.rows
        }
      }
    }
  }
}

expect ticks(0, 10) == [] and ticks(4500, 10) == [0, 500, 1000, 1500, 2000, 2500, 3000, 3500, 4000]
expect [0, 250, 1500, 2000].map(tick_label) == ["0 s", "0.25", "1.5", "2 s"]
