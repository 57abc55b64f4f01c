// The event list that the page hands over, with the browser's names for events and keys.
import fields
import json { Json }
import ./events { Control, Event, Key, Modifier }
import ./macro { Macro, depth }
import ./meaning { Input, Modifiers, inputs }

part proofs/listing

pub type Kind = keydown | keyup | pointerdown | pointermove | pointerup

// One event, with its meaning spelled out. `text` is the character that it types.
pub data Entry {
  at: Int,
  kind: Kind,
  key: Text? = none,
  text: Text? = none,
  repeat: Bool? = none,
  x: Int? = none,
  y: Int? = none,
  clicks: Int? = none,
  modifiers: List<Text>? = none,
}

pub Entry is Json { kind as "type" }

// How many more times the list has pressed this key than released it. The button has no key.
pub spec fn listed_depth(entries: [Entry], key: Text?) -> Int {
  entries.count(
    entry => entry.key == key and entry.kind is :keydown | :pointerdown and entry.repeat != true
  ) - entries.count(entry => entry.key == key and entry.kind is :keyup | :pointerup)
}

pub fn entries_of(macro: Macro) -> List<Entry> {
  claim lists(result, macro.events)

  meanings = inputs(macro.events)
  List.filled_by(macro.events.size, index => entry_of(macro.events[index], meanings[index]))
}

// There's an entry for each event, with its time, its kind and its key.
pub spec fn lists(entries: [Entry], events: [Event]) -> Bool {
  entries.size == events.size and every i, event in events {
    entries[i].at == event.at
      and entries[i].kind == kind_of(event)
      and (entries[i].repeat == true) == (event.action is :key_repeat(_))
      and is_named(entries[i].key, event.action.control())
  }
}

spec fn is_named(name: Text?, control: Control) -> Bool {
  match control {
    :button => name is none
    :key(:modifier(modifier)) => name == modifier.web_name
    :key(:named(named)) => name == named.web_name
    :key(:character(character)) => name == "{character}"
  }
}

// For someone who has only the list, every press has exactly one release, and a key only repeats
// between the two.
pub proof fn listed_presses_are_released(macro: Macro, index: Size) {
  require index < macro.events.size

  spec entries = entries_of(macro)
  spec key = entries[index].key
  claim 0 <= listed_depth(entries[..index + 1], key) <= 1
  claim listed_depth(entries, key) == 0
  claim if entries[index].repeat == true { listed_depth(entries[..index], key) == 1 }

  // A name stands for just one control, so at each of these three points the macro's claims carry
  // over.
  control = macro.events[index].action.control()
  same_listed_depth(entries, macro.events, index, key, control)
  same_listed_depth(entries, macro.events, index + 1, key, control)
  same_listed_depth(entries, macro.events, entries.size, key, control)
}

fn entry_of(event: Event, input: Input) -> Entry {
  point = event.action.point()
  Entry {
    at: event.at,
    kind: kind_of(event),
    key: if event.action.control() is :key(key) { web_name(key) } else { none },
    text: input.typed().map(character => "{character}"),
    repeat: if event.action is :key_repeat(_) { true } else { none },
    x: point.map(place => Int(place.x)),
    y: point.map(place => Int(place.y)),
    clicks: if input is :press(_, _, clicks) { Int(clicks) + 1 } else { none },
    modifiers: modifier_names(input.modifiers()),
  }
}

fn kind_of(event: Event) -> Kind {
  match event.action {
    :key_down(_) | :key_repeat(_) => :keydown
    :key_up(_) => :keyup
    :button_down(_) => :pointerdown
    :pointer_move(_) => :pointermove
    :button_up(_) => :pointerup
  }
}

fn web_name(key: Key) -> Text {
  match key {
    :modifier(modifier) => modifier.web_name
    :named(named) => named.web_name
    :character(character) => "{character}"
  }
}

fn modifier_names(held: Modifiers) -> List<Text>? {
  names = Modifier.all.filter(modifier => held.has(modifier)).map(modifier => "{modifier.web_name}")
  if names.is_empty() { none } else { names }
}

// A JSON array, with one event on each line.
pub fn as_json(entries: [Entry]) -> Text {
  if entries.is_empty() { return "[]\n" }
  "[\n{entries.map(entry => "  {json.encode(entry)}").join(",\n")}\n]\n"
}

// An entry as a row of a table.
pub data Line { number: Int, at: Int, kind: Text, target: Text, meaning: Text }
pub Line is fields.Fields

pub fn lines_of(entries: [Entry]) -> List<Line> {
  List.filled_by(entries.size, index => {
    entry = entries[index]
    Line {
      number: index + 1,
      at: entry.at,
      kind: entry.kind.name,
      target: target_of(entry),
      meaning: meaning_of(entry),
    }
  })
}

fn target_of(entry: Entry) -> Text {
  if (entry.x, entry.y) is (some(x), some(y)) { return "{x}, {y}" }
  if entry.key == " " { "Space" } else { entry.key else "" }
}

fn meaning_of(entry: Entry) -> Text {
  var notes = List<Text>()
  if entry.clicks is some(count) {
    notes.push(
      if count == 1 { "1st click" } else if count == 2 { "2nd click" } else { "3rd click" }
    )
  }

  if entry.text is some(text) { notes.push("“{text}”") }
  if entry.repeat == true { notes.push("repeat") }
  if entry.modifiers is some(names) { notes.push("with {names.join("+")}") }
  notes.join(" ")
}
