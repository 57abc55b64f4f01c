// The lemma that the claim of `final_form` rests on.
part of form

proof fn pressed_while_down(macro: Macro, meanings: [Input], count: Size) {
  require count <= meanings.size == macro.events.size
  require every i in 0..meanings.size { meanings[i] == meaning_at(macro.events, i) }
  claim ends_pressed(meanings[..count]) == is_down(macro.events[..count], :button)

  if count > 0 { pressed_while_down(macro, meanings, count - 1) }
}
