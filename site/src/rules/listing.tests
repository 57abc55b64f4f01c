import ./events { Point }
import ./helpers { Recordings }
import ./script { Script }

test "each event is written with its meaning" {
  var script = Script()
  script.modifier_down(:shift)
  script.hold(:character('a'), 1)
  script.modifier_up(:shift)
  script.click(Point { x: 7, y: 9 }, times: 2)
  script.chord(:control, :character('"'))
  expect as_json(entries_of(script.macro())).lines() == [
    `[`,
    `  {"at":0,"type":"keydown","key":"Shift"},`,
    `  {"at":100,"type":"keydown","key":"a","text":"A","modifiers":["Shift"]},`,
    `  {"at":500,"type":"keydown","key":"a","text":"A","repeat":true,"modifiers":["Shift"]},`,
    `  {"at":540,"type":"keyup","key":"a"},`,
    `  {"at":590,"type":"keyup","key":"Shift"},`,
    `  {"at":640,"type":"pointerdown","x":7,"y":9,"clicks":1},`,
    `  {"at":740,"type":"pointerup","x":7,"y":9},`,
    `  {"at":790,"type":"pointerdown","x":7,"y":9,"clicks":2},`,
    `  {"at":890,"type":"pointerup","x":7,"y":9},`,
    `  {"at":940,"type":"keydown","key":"Control"},`,
    `  {"at":1040,"type":"keydown","key":"\"","modifiers":["Control"]},`,
    `  {"at":1140,"type":"keyup","key":"\""},`,
    `  {"at":1190,"type":"keyup","key":"Control"}`,
    `]`,
  ]
}

test "in the JSON itself, every press has exactly one release" (recordings: Recordings) {
  var held = Set<Text>()
  for entry in json.decode<List<Entry>>(as_json(entries_of(recordings.each_macro()))) {
    name = entry.key else "the button"
    match entry.kind {
      :keydown if entry.repeat == true => expect held.has(name)
      :keydown | :pointerdown => {
        expect not held.has(name)
        held.add(name)
      }
      :keyup | :pointerup => {
        expect held.has(name)
        _ = held.swap_remove(name)
      }
      :pointermove => {}
    }
  }

  expect held.size == 0
}

test "in the JSON itself, the modifiers and click counts follow from the entries before" (
  recordings: Recordings,
) {
  var held = Set<Text>(), last_click: Entry? = none
  for entry in json.decode<List<Entry>>(as_json(entries_of(recordings.each_macro()))) {
    down = ["Control", "Alt", "Shift", "Meta"].filter(name => held.has(name))
    if entry.key is some(name) and name is "Control" | "Alt" | "Shift" | "Meta" {
      if entry.kind == :keydown { held.add(name) } else { _ = held.swap_remove(name) }
    } else if entry.kind != :keyup {
      expect (entry.modifiers else []).join("+") == down.join("+")
    }

    if entry.kind == :pointerdown {
      joined = if last_click is some(last) and are_close(last, entry) {
        last.clicks else 0
      } else {
        0
      }

      expect entry.clicks == min(joined + 1, 3)
      last_click = entry
    }
  }
}

fn are_close(a: Entry, b: Entry) -> Bool {
  (a.x, a.y, b.x, b.y) is (some(a_x), some(a_y), some(b_x), some(b_y))
    and (a_x - b_x).abs() <= 4
    and (a_y - b_y).abs() <= 4
    and b.at - a.at <= 500
}
