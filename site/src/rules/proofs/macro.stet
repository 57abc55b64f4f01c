// The lemmas by which a macro's claims carry over to a changed copy of its events.
part of macro

pub proof fn same_drags(a: [Event], b: [Event]) {
  require has_same_actions(a, b), drags_can_be_performed(b)
  claim dragged_to(a) == dragged_to(b) and drags_can_be_performed(a)

  if a.size > 0 { same_drags(a[..a.size - 1], b[..b.size - 1]) }
}

// The two lists press and release the same controls at the same positions.
pub spec fn has_same_holds(a: [Event], b: [Event]) -> Bool {
  a.size == b.size and every i in 0..a.size {
    a[i].action.pressed() == b[i].action.pressed()
      and a[i].action.released() == b[i].action.released()
  }
}

pub proof fn same_depths(a: [Event], b: [Event]) {
  require has_same_holds(a, b)
  claim every control: Control {
    every count in 0..=a.size { depth(a[..count], control) == depth(b[..count], control) }
  } by {
    same_depth(a[..count], b[..count], control)
  }
}

proof fn same_depth(a: [Event], b: [Event], control: Control) {
  require has_same_holds(a, b)
  claim depth(a, control) == depth(b, control)

  if a.size > 0 { same_depth(a[..a.size - 1], b[..b.size - 1], control) }
}
