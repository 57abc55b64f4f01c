import ./events { Point }
import ./helpers { Recordings }
import ./script { Script }

test "each event is written with its meaning" {
  var script = Script()
  script.modifier_down(:shift)
  script.hold(:character('a'), 1)
  script.modifier_up(:shift)
  script.click(Point { x: 7, y: 9 }, times: 2)
  script.chord(:control, :character('"'))
  expect as_json(entries_of(script.macro())).lines() == [
    `[`,
    `  {"at":0,"type":"keydown","key":"Shift"},`,
    `  {"at":100,"type":"keydown","key":"a","text":"A","modifiers":["Shift"]},`,
    `  {"at":500,"type":"keydown","key":"a","text":"A","repeat":true,"modifiers":["Shift"]},`,
    `  {"at":540,"type":"keyup","key":"a"},`,
    `  {"at":590,"type":"keyup","key":"Shift"},`,
    `  {"at":640,"type":"pointerdown","x":7,"y":9,"clicks":1},`,
    `  {"at":740,"type":"pointerup","x":7,"y":9},`,
    `  {"at":790,"type":"pointerdown","x":7,"y":9,"clicks":2},`,
    `  {"at":890,"type":"pointerup","x":7,"y":9},`,
    `  {"at":940,"type":"keydown","key":"Control"},`,
    `  {"at":1040,"type":"keydown","key":"\"","modifiers":["Control"]},`,
    `  {"at":1140,"type":"keyup","key":"\""},`,
    `  {"at":1190,"type":"keyup","key":"Control"}`,
    `]`,
  ]
}

test "in the JSON itself, every press has exactly one release" (recordings: Recordings) {
  var held = Set<Text>()
  for entry in json.decode<List<Entry>>(as_json(entries_of(recordings.each_macro()))) {
    name = entry.key else "the button"
    match entry.kind {
      :keydown if entry.repeat == true => expect held.has(name)
      :keydown | :pointerdown => {
        expect not held.has(name)
        held.add(name)
      }
      :keyup | :pointerup => {
        expect held.has(name)
        _ = held.swap_remove(name)
      }
      :pointermove => {}
    }
  }

  expect held.size == 0
}
