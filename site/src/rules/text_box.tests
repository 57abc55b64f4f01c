const plain = Modifiers {}
const shift = Modifiers { shift: true }
const control = Modifiers { control: true }

fn box_with(text: Str) -> TextBox {
  var box = TextBox()
  for character in text.chars { box.insert([character]) }
  box
}

// The text, with brackets round the selection.
fn shown(box: TextBox) -> Text {
  (before, after) = (box.characters[..box.start()], box.characters[box.end()..])
  "{text_of(before)}[{text_of(box.selected())}]{text_of(after)}"
}

fn after_keys(text: Str, keys: [(NamedKey, Modifiers)]) -> Text {
  var box = box_with(text)
  for (key, modifiers) in keys { box.press(key, modifiers) }
  shown(box)
}

test "the arrows move the caret, and select with Shift" {
  expect after_keys("abc", [(:left, plain), (:left, shift)]) == "a[b]c"
  expect after_keys("abc", [(:left, shift), (:left, shift), (:left, plain)]) == "a[]bc"
  expect after_keys("abc", [(:home, shift), (:right, plain)]) == "abc[]"
  expect after_keys("abc", [(:right, plain), (:home, plain), (:left, plain)]) == "[]abc"
}

test "Ctrl steps by words, and Meta by lines" {
  expect after_keys("one two  ", [(:left, control)]) == "one []two  "
  expect after_keys(" one two", [(:home, plain), (:right, control)]) == " one[] two"
  expect after_keys("one two", [(:backspace, control)]) == "one []"
  expect after_keys("one two", [(:backspace, Modifiers { meta: true })]) == "[]"
}

test "Backspace and Delete erase the selection, or else one character" {
  expect after_keys("añc", [(:left, plain), (:backspace, plain)]) == "a[]c"
  expect after_keys("abc", [(:home, plain), (:backspace, plain), (:delete, plain)]) == "[]bc"
  expect after_keys("abc", [(:left, shift), (:left, shift), (:delete, plain)]) == "a[]"
}

test "a word is selected from any of its characters, or from past the end" {
  for (position, expected) in [
    (0, "[ada]@test"), (2, "[ada]@test"), (3, "ada[@]test"), (20, "ada@[test]"),
  ] {
    var box = box_with("ada@test")
    box.select_word(position)
    expect shown(box) == expected
  }
}

test "a full box takes no more, unless something is selected" {
  var box = box_with("x".repeat(30))
  expect box.text() == "x".repeat(28)
  box.press(:left, shift)
  box.insert(['y', 'z'])
  expect shown(box) == "x".repeat(27) + "y[]"
}
