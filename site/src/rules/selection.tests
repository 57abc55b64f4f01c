import ./helpers { Recordings }
import ./splice { keep_only, loop_span }

fn presses_of(macro: Macro) -> List<Clip> { clips_of(macro).filter(clip => clip.kind != :modifier) }

test "keeping or looping one tap or click plays no later press" (
  recordings: Recordings,
  choice: u8,
) {
  macro = recordings.each_macro()
  presses = presses_of(macro)
  taps = presses.filter(clip => clip.kind != :drag and clip.repeats == 0)
  if taps.is_empty() { return }
  tap = taps[Int(choice) % taps.size]

  // No span can part presses that come in the same millisecond.
  count = presses.count(clip => clip.from == tap.from)
  span = Selection.clip(tap).span(macro)
  expect presses_of(keep_only(macro, span)).size == count
  expect presses_of(loop_span(macro, span, 3)).size == presses.size + 2 * count
}
