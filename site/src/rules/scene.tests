import ./clips { clips_of }
import ./form { replay }
import ./helpers { Recordings }
import ./meaning { inputs }

test "scrubbing shows the form that the cleanup checks, and the clips under the playhead" (
  recordings: Recordings,
  choice: u8,
) {
  macro = recordings.each_macro()
  count = macro.events.size - Int(choice) % (macro.events.size + 1)
  scene = scene_after(macro.events[..count])
  expect scene.form == replay(inputs(macro.events)[..count])
  expect scene.held
    == clips_of(macro).filter(clip => clip.first < count <= clip.last).map(clip => clip.control)
}
