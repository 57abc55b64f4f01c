// What the page keeps between visits.
import json { Json }
import ./events { Event, Millis }
import ./limits { is_within_limits, longest_time, most_events }
import ./macro { Macro }

// `edited` is `original` after the cuts, loops and pins that were made by hand.
pub data Document { original: Macro, edited: Macro }

pub fn Document.of(recording: Macro) -> Document {
  Document { original: recording, edited: recording }
}

// Saved text may have been changed by anyone, so it holds plain events, which are mended on the way
// back in.
pub data Saved is Json { original: SavedMacro, edited: SavedMacro }

pub data SavedMacro is Json { events: List<Event>, length: Millis }

pub fn Document.saved(self) -> Saved {
  Saved {
    original: SavedMacro { events: @original.events, length: @original.length },
    edited: SavedMacro { events: @edited.events, length: @edited.length },
  }
}

pub fn Saved.restored(self) -> Document? {
  Document { original: try @original.restored(), edited: try @edited.restored() }
}

fn SavedMacro.restored(self) -> Macro? {
  is_too_long = @length > longest_time or @events.any(event => event.at >= longest_time)
  if is_too_long or @events.size > most_events { none } else { Macro.of(@events, @length) }
}

pub proof fn saving_changes_nothing(document: Document) {
  require is_within_limits(document.original), is_within_limits(document.edited)
  claim if document.saved().restored() returns restored { restored == document }
}
