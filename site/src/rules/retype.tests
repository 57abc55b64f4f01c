import ./clips { clips_of }

// The clips that there are once the value is typed, with these keys already down and pinned.
fn typed(value: [Char], down: [Key] = []) -> List<Text> {
  var builder = Builder()
  for key in down { builder.add(:key_down(key), is_pinned: true) }
  type_over(edit builder, value)
  clips_of(builder.finish())
    .map(clip => "{clip.name()} {clip.from}-{clip.to}{if clip.is_pinned { " pinned" } else { "" }}")
}

test "only the capitals A to Z get Shift, and the events are 30 ms apart" {
  expect typed(['Z', '@', 'É'])
    == ["Ctrl 0-90", "Ctrl+a 30-60", "Shift 120-210", "“Z” 150-180", "“@” 240-270", "“É” 300-330"]
}

test "an empty value is a Backspace" {
  expect typed([]) == ["Ctrl 0-90", "Ctrl+a 30-60", "Backspace 120-150"]
}

test "a modifier that's down is let go for the new keys, and comes back with its pin" {
  expect typed(['b'], down: [:modifier(:shift)])
    == ["Shift 0-0 pinned", "Ctrl 30-120", "Ctrl+a 60-90", "“b” 150-180", "Shift 210-240 pinned"]
}

test "a key that's down is let go only if it has to be pressed" {
  expect typed(['b'], down: [:named(:tab), :character('a')])
    == ["Tab 0-210 pinned", "“a” 0-30 pinned", "Ctrl 0-120", "Ctrl+a 60-90", "“b” 150-180"]
}
