// The lemmas that a loop's claims rest on.
part of edits

proof fn positions_of_turns(passage: Passage, times: Size) {
  claim positions_in([passage].repeat(times)) == passage.positions().repeat(times)

  if times > 0 { positions_of_turns(passage, times - 1) }
}

proof fn positions_of_loop(head: Passage, passage: Passage, times: Size, tail: Passage) {
  claim positions_in([head] + [passage].repeat(times) + [tail])
    == head.positions() + passage.positions().repeat(times) + tail.positions()

  positions_of_turns(passage, times)
}
