// The edits that are made by hand. Each one splices passages of a macro into a new one.
import ./clips { Clip }
import ./macro { Macro }
import ./presses { joins_no_clicks, plays }
import ./span { Passage, Span }
import ./splicer { Splicer }

part proofs/edits

pub fn cut(macro: Macro, passage: Passage) -> Macro {
  spec kept = range_list(0, passage.first) + range_list(passage.end, macro.events.size)
  claim plays(result.events, macro.events, kept, none)
  claim joins_no_clicks(result.events, macro.events, kept, none)

  splice(macro, [passage.head(), passage.tail(macro)])
}

pub fn keep_only(macro: Macro, passage: Passage) -> Macro {
  claim plays(result.events, macro.events, passage.positions(), none)
  claim joins_no_clicks(result.events, macro.events, passage.positions(), none)

  splice(macro, [passage])
}

// Plays the passage this many times in all.
pub fn loop_passage(macro: Macro, passage: Passage, times: Size) -> Macro {
  spec turns = passage.positions().repeat(times)
  spec kept = range_list(0, passage.first) + turns + range_list(passage.end, macro.events.size)
  claim plays(result.events, macro.events, kept, none)
  claim joins_no_clicks(result.events, macro.events, kept, none)

  (head, tail) = (passage.head(), passage.tail(macro))
  proof positions_of_loop(head, passage, times, tail)
  splice(macro, [head] + List.filled(times, passage) + [tail])
}

// Takes out one clip, and leaves whatever overlaps it.
pub fn remove_clip(macro: Macro, clip: Clip) -> Macro {
  require clip.is_in(macro)
  claim plays(result.events, macro.events, range_list(0, macro.events.size), clip)
  claim joins_no_clicks(result.events, macro.events, range_list(0, macro.events.size), clip)

  whole = Passage { first: 0, end: macro.events.size, span: Span { from: 0, to: macro.length } }
  splice(macro, [whole], skipped: clip)
}

fn splice(source: Macro, passages: [Passage], skipped: Clip? = none) -> Macro {
  proved require if skipped is some(clip) {
    clip.is_in(source) and passages.all(passage => passage.first == 0)
  }

  claim plays(result.events, source.events, positions_in(passages), skipped)
  claim joins_no_clicks(result.events, source.events, positions_in(passages), skipped)

  var splicer = Splicer(source, skipped)
  for index, passage in passages {
    invariant splicer.played == positions_in(passages[..index])
    invariant plays(splicer.builder.events, source.events, splicer.played, skipped)

    splicer.play(passage)
  }

  splicer.finish()
}

spec fn positions_in(passages: [Passage]) -> [Int] {
  passages.flat_map(passage => passage.positions())
}
