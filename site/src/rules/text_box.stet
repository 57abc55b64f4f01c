// One line of text with a selection, edited as in any desktop's text field.
import ./events { NamedKey }
import ./meaning { Modifiers }

// The box is this many characters wide, and takes no more.
pub const capacity = 28

// The selection runs from the anchor to the caret, in either direction.
pub type TextBox {
  pub readonly characters: List<Char> = [],
  pub readonly anchor: Size = 0,
  pub readonly caret: Size = 0,
}
  claim @anchor <= @characters.size and @caret <= @characters.size
  claim @characters.size <= capacity

pub fn TextBox.new() -> TextBox { TextBox {} }

pub fn text_of(characters: [Char]) -> Text {
  var text = ""
  for character in characters { text.push_char(character) }
  text
}

pub fn TextBox.text(self) -> Text { text_of(@characters) }

pub fn TextBox.start(self) -> Size { min(@anchor, @caret) }

pub fn TextBox.end(self) -> Size { max(@anchor, @caret) }

pub fn TextBox.selected(self) -> List<Char> { @characters[@start()..@end()] }

pub fn TextBox.move_to(edit self, position: Int, extends: Bool = false) {
  @caret = position.clamp(0, @characters.size)
  if not extends { @anchor = @caret }
}

pub fn TextBox.select_all(edit self) { (@anchor, @caret) = (0, @characters.size) }

// Selects the run of letters and digits, or of anything else, that has this character in it.
pub fn TextBox.select_word(edit self, position: Int) {
  if @characters.is_empty() { return }
  at = position.clamp(0, @characters.size - 1)
  kind = is_in_word(@characters[at])
  before = @characters[..at].find_last_where(other => is_in_word(other) != kind)
  after = @characters[at..].find_where(other => is_in_word(other) != kind)
  @move_to(before.map(index => index + 1) else 0)
  @move_to(after.map(index => at + index) else @characters.size, extends: true)
}

fn is_in_word(character: Char) -> Bool {
  character is 'a'..='z' | 'A'..='Z' | '0'..='9' | '_' or u32(character) > 127
}

// Replaces the selection with as much as fits.
pub fn TextBox.insert(edit self, typed: [Char]) {
  (start, end) = (@start(), @end())
  fitting = typed[..min(typed.size, capacity - @characters.size + end - start)]
  @characters = @characters[..start] + fitting + @characters[end..]
  @caret = start + fitting.size
  @anchor = @caret
}

pub fn TextBox.press(edit self, key: NamedKey, modifiers: Modifiers) {
  is_plain = not (modifiers.shift or modifiers.control or modifiers.alt or modifiers.meta)
  match key {
    :left if is_plain and @anchor != @caret => @move_to(@start())
    :right if is_plain and @anchor != @caret => @move_to(@end())
    :left => @move_to(@step_back(modifiers), extends: modifiers.shift)
    :right => @move_to(@step_forward(modifiers), extends: modifiers.shift)
    :home | :up => @move_to(0, extends: modifiers.shift)
    :end | :down => @move_to(@characters.size, extends: modifiers.shift)
    :backspace => @erase_toward(@step_back(modifiers))
    :delete => @erase_toward(@step_forward(modifiers))
    :tab | :enter => {}
  }
}

fn TextBox.erase_toward(edit self, position: Int) {
  if @anchor == @caret { @move_to(position, extends: true) }
  @insert([])
}

// A step is a character, or a word with Ctrl or Alt, or the whole line with Meta.
fn TextBox.step_back(self, modifiers: Modifiers) -> Int {
  if modifiers.meta { return 0 }
  if not (modifiers.control or modifiers.alt) { return Int(@caret) - 1 }
  word_end = @characters[..@caret].find_last_where(is_in_word) else return 0
  gap = @characters[..word_end].find_last_where(character => not is_in_word(character))
    else return 0
  gap + 1
}

fn TextBox.step_forward(self, modifiers: Modifiers) -> Int {
  if modifiers.meta { return @characters.size }
  if not (modifiers.control or modifiers.alt) { return @caret + 1 }
  word_start = @caret + (@characters[@caret..].find_where(is_in_word) else return @characters.size)
  rest = @characters[word_start..]
  word_start + (rest.find_where(character => not is_in_word(character)) else rest.size)
}
