// Plays the turns of a loop with values.
import ./events { Event, Millis }
import ./macro { Macro }
import ./presses { Press, joins_no_clicks, presses_at, presses_in }
import ./retype { presses_for }
import ./span { Passage, Span }
import ./splicer { Splicer }

// A value that a turn types at this time, just before the event at `position`.
pub data Retyping { position: Size, at: Millis, value: List<Char> }

// `seams` has the number of events before the first turn, and then at the end of each turn.
pub data Looped { macro: Macro, seams: List<Size> }

// Plays the passage once for each turn, without its hovering and with that turn's values.
pub fn loop_retyping(macro: Macro, passage: Passage, turns: [List<Retyping>]) -> Looped {
  spec head = range_list(0, passage.first)
  spec tail = range_list(passage.end, macro.events.size)
  spec kept = head + passage.positions().repeat(turns.size) + tail
  claim presses_in(result.macro.events)
    == presses_at(macro.events, head, none)
      + turns.flat_map(turn => retyped(macro.events, passage.first, passage.end, turn))
      + presses_at(macro.events, tail, none)
  claim joins_no_clicks(result.macro.events, macro.events, kept, none)

  var splicer = Splicer(macro, none)
  splicer.play(passage.head())
  var seams: List<Size> = [splicer.builder.events.size]
  for index, turn in turns {
    invariant splicer.played == head + passage.positions().repeat(index)
    invariant presses_in(splicer.builder.events)
      == presses_at(macro.events, head, none)
        + turns[..index].flat_map(turn => retyped(macro.events, passage.first, passage.end, turn))

    play_turn(edit splicer, passage, turn)
    seams.push(splicer.builder.events.size)
  }

  splicer.play(passage.tail(macro))
  Looped { macro: splicer.finish(), seams }
}

// The presses from position `first` up to `end`, with the keys for each value where it belongs.
spec fn retyped(events: [Event], first: Int, end: Int, retypings: [Retyping]) -> [Press] {
  last = retypings.last() else return presses_at(events, range_list(first, end), none)
  retyped(events, first, last.position, retypings[..retypings.size - 1])
    + presses_for(last.value)
    + presses_at(events, range_list(last.position, end), none)
}

fn play_turn(edit splicer: Splicer, passage: Passage, retypings: [Retyping]) {
  require passage.end <= splicer.source.events.size
  proved require splicer.skipped is none
  claim identical(splicer.source, old splicer.source) and splicer.skipped is none
  claim splicer.played == old splicer.played + passage.positions()
  claim presses_in(splicer.builder.events)
    == presses_in(old splicer.builder.events)
      + retyped(splicer.source.events, passage.first, passage.end, retypings)

  Passage { first, end, span } = passage
  splicer.jump_to(first)

  var time = span.from
  for index, retyping in retypings {
    invariant splicer.position == (retypings[..index].last()?.position else first)
      and first <= splicer.position
    invariant splicer.played == old splicer.played + range_list(first, splicer.position)
    invariant presses_in(splicer.builder.events)
      == presses_in(old splicer.builder.events)
        + retyped(splicer.source.events, first, splicer.position, retypings[..index])

    splicer.play_on(retyping.position, Span { from: time, to: retyping.at }, keeps_hovering: false)
    splicer.type_value(retyping.value)
    time = retyping.at
  }

  splicer.play_on(end, Span { from: time, to: span.to }, keeps_hovering: false)
}
