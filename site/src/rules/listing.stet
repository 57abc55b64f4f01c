// The event list that the page hands over, with the browser's names for events and keys.
import fields
import json { Json }
import ./events { Event, Key, Modifier }
import ./macro { Macro }
import ./meaning { Input, Modifiers, inputs }

pub type Kind = keydown | keyup | pointerdown | pointermove | pointerup

// One event, with its meaning spelled out. `text` is the character that it types.
pub data Entry {
  at: Int,
  kind: Kind,
  key: Text? = none,
  text: Text? = none,
  repeat: Bool? = none,
  x: Int? = none,
  y: Int? = none,
  clicks: Int? = none,
  modifiers: List<Text>? = none,
}

pub Entry is Json { kind as "type" }

pub fn entries_of(macro: Macro) -> List<Entry> {
  meanings = inputs(macro.events)
  List.filled_by(macro.events.size, index => entry_of(macro.events[index], meanings[index]))
}

fn entry_of(event: Event, input: Input) -> Entry {
  point = event.action.point()
  Entry {
    at: event.at,
    kind: kind_of(event),
    key: if event.action.control() is :key(key) { web_name(key) } else { none },
    text: input.typed().map(character => "{character}"),
    repeat: if event.action is :key_repeat(_) { true } else { none },
    x: point.map(place => Int(place.x)),
    y: point.map(place => Int(place.y)),
    clicks: if input is :press(_, _, clicks) { Int(clicks) + 1 } else { none },
    modifiers: modifier_names(input.modifiers()),
  }
}

fn kind_of(event: Event) -> Kind {
  match event.action {
    :key_down(_) | :key_repeat(_) => :keydown
    :key_up(_) => :keyup
    :button_down(_) => :pointerdown
    :pointer_move(_) => :pointermove
    :button_up(_) => :pointerup
  }
}

fn web_name(key: Key) -> Text {
  match key {
    :modifier(modifier) => modifier.web_name
    :named(named) => named.web_name
    :character(character) => "{character}"
  }
}

fn modifier_names(held: Modifiers) -> List<Text>? {
  names = Modifier.all.filter(modifier => held.has(modifier)).map(modifier => "{modifier.web_name}")
  if names.is_empty() { none } else { names }
}

// A JSON array, with one event on each line.
pub fn as_json(entries: [Entry]) -> Text {
  if entries.is_empty() { return "[]\n" }
  "[\n{entries.map(entry => "  {json.encode(entry)}").join(",\n")}\n]\n"
}

// An entry as a row of a table.
pub data Line { number: Int, at: Int, kind: Text, target: Text, meaning: Text }
pub Line is fields.Fields

pub fn lines_of(entries: [Entry]) -> List<Line> {
  List.filled_by(entries.size, index => {
    entry = entries[index]
    Line {
      number: index + 1,
      at: entry.at,
      kind: entry.kind.name,
      target: target_of(entry),
      meaning: meaning_of(entry),
    }
  })
}

fn target_of(entry: Entry) -> Text {
  if (entry.x, entry.y) is (some(x), some(y)) { return "{x}, {y}" }
  if entry.key == " " { "Space" } else { entry.key else "" }
}

fn meaning_of(entry: Entry) -> Text {
  var notes = List<Text>()
  if entry.clicks is some(count) {
    notes.push(
      if count == 1 { "1st click" } else if count == 2 { "2nd click" } else { "3rd click" }
    )
  }

  if entry.text is some(text) { notes.push("“{text}”") }
  if entry.repeat == true { notes.push("repeat") }
  if entry.modifiers is some(names) { notes.push("with {names.join("+")}") }
  notes.join(" ")
}
