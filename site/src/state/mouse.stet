import browser

// A release can go unreported, and one that's made while another button is down comes as a move.
// So a press has to ask this of each event. A finger or a pen that's touching counts as the left.
pub fn is_left_down(event: MouseEvent) -> Bool { event.buttons & 1 == 1 }
