// Writes a macro as a person would perform it, for the sample recording and for tests.
import ./events { Key, Millis, Modifier, NamedKey, Point, other_case }
import ./macro { Builder, Macro }

// These need Shift on a US keyboard.
const shifted_symbols = `~!@#$%^&*()_+{}|:"<>?`

pub type Script { builder: Builder = Builder(), pointer: Point = Point { x: 0, y: 0 } }

pub fn Script.new() -> Script { Script {} }

pub fn Script.now(self) -> Millis { @builder.now }

pub fn Script.wait(edit self, pause: Millis) { @builder.wait(pause) }

// Takes 150 ms, with the key down for the first 100.
pub fn Script.tap(edit self, key: Key) {
  @builder.add(:key_down(key))
  @wait(100)
  @builder.add(:key_up(key))
  @wait(50)
}

pub fn Script.press(edit self, key: NamedKey, times: Size = 1) {
  for _ in 0..times { @tap(:named(key)) }
}

// Holds a key until it has repeated this many times.
pub fn Script.hold(edit self, key: Key, repeats: Size) {
  @builder.add(:key_down(key))
  @wait(400)
  for _ in 0..repeats {
    @builder.add(:key_repeat(key))
    @wait(40)
  }

  @builder.add(:key_up(key))
  @wait(50)
}

pub fn Script.modifier_down(edit self, modifier: Modifier) {
  @builder.add(:key_down(:modifier(modifier)))
  @wait(100)
}

pub fn Script.modifier_up(edit self, modifier: Modifier) {
  @builder.add(:key_up(:modifier(modifier)))
  @wait(50)
}

pub fn Script.chord(edit self, modifier: Modifier, key: Key) {
  @modifier_down(modifier)
  @tap(key)
  @modifier_up(modifier)
}

pub fn Script.write(edit self, text: Str) {
  for character in text.chars {
    if character is 'A'..='Z' {
      @chord(:shift, :character(other_case(character)))
    } else if shifted_symbols.contains("{character}") {
      @chord(:shift, :character(character))
    } else {
      @tap(:character(character))
    }
  }
}

// Takes 300 ms.
pub fn Script.glide(edit self, to: Point) {
  from = copy @pointer
  for step in 1..=6 {
    @wait(50)
    @pointer = Point {
      x: (from.x * (6 - step) + to.x * step) / 6,
      y: (from.y * (6 - step) + to.y * step) / 6,
    }

    @builder.add(:pointer_move(@pointer))
  }
}

// Each click takes 150 ms, with the button down for the first 100.
pub fn Script.click(edit self, point: Point, times: Size = 1) {
  @pointer = point
  for _ in 0..times {
    @builder.add(:button_down(point))
    @wait(100)
    @builder.add(:button_up(point))
    @wait(50)
  }
}

// Takes 550 ms, with the button down for the first 500.
pub fn Script.drag(edit self, from: Point, to: Point) {
  @pointer = from
  @builder.add(:button_down(from))
  @wait(100)
  @glide(to)
  @wait(100)
  @builder.add(:button_up(to))
  @wait(50)
}

pub fn Script.macro(self) -> Macro { (copy @builder).finish() }
