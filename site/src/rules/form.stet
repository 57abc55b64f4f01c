// The practice form. Recording, scrubbing and the cleanup's check all run this one model, so they
// can't disagree about what an event does.
import ./events { Key, NamedKey, Point }
import ./layout { Part, character_width, part_at }
import ./macro { Macro, is_down }
import ./meaning { Clicks, Input, Modifiers, inputs, meaning_at }
import ./text_box { TextBox }

part proofs/form

pub type Seats = Int where 1 <= it <= 99
pub type Gigabytes = Int where 0 <= it <= 100

pub const pixels_per_gigabyte = 2

pub data Account { name: Text, email: Text, seats: Seats, storage: Gigabytes, is_admin: Bool }

// Two forms are identical if all of this is.
pub data Form {
  name: TextBox = TextBox(),
  email: TextBox = TextBox(),
  seats: Seats = 1,
  storage: Gigabytes = 10,
  is_admin: Bool = false,
  accounts: List<Account> = [],
  focus: Part? = none,
  // The part that the button went down on, for as long as it's down.
  grabbed: Part? = none,
  clipboard: List<Char> = [],
}

// The form holds nothing that can't be seen: no part is grabbed, and only the box that has the
// focus has a selection.
pub spec fn is_at_rest(form: Form) -> Bool { form.grabbed is none and hides_no_selection(form) }

spec fn hides_no_selection(form: Form) -> Bool {
  (form.focus == :name or form.name.end() == 0) and (form.focus == :email or form.email.end() == 0)
}

spec fn ends_pressed(played: [Input]) -> Bool {
  match played.last() {
    none | some(:lift(_, _)) => false
    some(:press(_, _, _)) => true
    else => ends_pressed(played[..played.size - 1])
  }
}

pub spec fn form_after(played: [Input]) -> Form {
  last = played.last() else return Form {}
  form_after(played[..played.size - 1]).after(last)
}

// A spec can't call `apply` itself, since that edits the form.
pub fn Form.after(self, input: Input) -> Form {
  var form = copy self
  form.apply(input)
  form
}

pub fn replay(played: [Input]) -> Form {
  claim result == form_after(played)
  claim is_at_rest(result) or ends_pressed(played)

  var form = Form {}
  for index, input in played {
    invariant hides_no_selection(form) and (form.grabbed is none or ends_pressed(played[..index]))

    form.apply(input)
  }

  form
}

pub fn final_form(macro: Macro) -> Form {
  claim is_at_rest(result)

  meanings = inputs(macro.events)
  proof pressed_while_down(macro, meanings, meanings.size)
  replay(meanings)
}

pub fn Form.apply(edit self, input: Input) {
  claim if hides_no_selection(old self) { hides_no_selection(self) }
  claim match input {
    :press(_, _, _) => true
    :lift(_, _) => @grabbed is none
    else => @grabbed == old @grabbed
  }

  match input {
    :stroke(key, modifiers) => @stroke(key, modifiers)
    :press(point, modifiers, clicks) => @press(point, modifiers, clicks)
    :move(point, _) => @drag_to(point)
    :lift(point, modifiers) => @lift(point, modifiers)
    :nothing => {}
  }
}

pub fn Form.focused_box(self) -> edit TextBox? {
  match @focus {
    some(:name) => @name
    some(:email) => @email
    else => none
  }
}

// A box forgets its selection when it loses the focus, so that the form has none that's hidden.
fn Form.move_focus(edit self, part: Part?) {
  if part == @focus { return }
  if edit @focused_box() is some(box) { box.move_to(0) }
  @focus = part
}

fn Form.press(edit self, point: Point, modifiers: Modifiers, clicks: Clicks) {
  part = part_at(point)
  extends = modifiers.shift and part == @focus
  @move_focus(part)
  @grabbed = part
  if part == :storage { @drag_to(point) }
  if part is some(pressed) and edit @focused_box() is some(box) {
    match clicks {
      :single => box.move_to(caret_at(pressed, point), extends: extends)
      :double => box.select_word(pressed.offset_of(point) / character_width)
      :triple => box.select_all()
    }

    // A tremor after a double click mustn't undo its selection.
    if clicks != :single { @grabbed = none }
  }
}

fn caret_at(part: Part, point: Point) -> Int {
  (part.offset_of(point) + character_width / 2) / character_width
}

fn Form.drag_to(edit self, point: Point) {
  part = @grabbed else return
  if part == :storage {
    @storage = (part.offset_of(point) / pixels_per_gigabyte).clamp(0, 100)
  } else if part == @focus and edit @focused_box() is some(box) {
    box.move_to(caret_at(part, point), extends: true)
  }
}

// A button only acts if it's released where it was pressed.
fn Form.lift(edit self, point: Point, modifiers: Modifiers) {
  if @grabbed.take() is some(part) and part_at(point) == part { @activate(part, modifiers) }
}

fn Form.activate(edit self, part: Part, modifiers: Modifiers) {
  match part {
    :fewer => @seats = (@seats - step_size(modifiers)).clamp(1, 99)
    :more => @seats = (@seats + step_size(modifiers)).clamp(1, 99)
    :admin => @is_admin = not @is_admin
    :add => @add_account()
    :name | :email | :storage => {}
  }
}

fn step_size(modifiers: Modifiers) -> Int {
  if modifiers.shift { 10 } else { 1 }
}

// The account that's filled in.
pub fn Form.account(self) -> Account {
  Account {
    name: @name.text(),
    email: @email.text(),
    seats: @seats,
    storage: @storage,
    is_admin: @is_admin,
  }
}

// The fields stay filled in, ready for a similar account.
fn Form.add_account(edit self) { @accounts.push(@account()) }

fn Form.stroke(edit self, key: Key, modifiers: Modifiers) {
  match key {
    :named(:tab) => @tab(is_backward: modifiers.shift)
    :named(named) => @press_named(named, modifiers)
    :character(character) if modifiers.make_shortcut() => @run_shortcut(character)
    :character(character) => @type_character(character, modifiers)
    :modifier(_) => {}
  }
}

fn Form.tab(edit self, is_backward: Bool) {
  step = if is_backward { -1 } else { 1 }
  next = @focus.map(part => Int(part) + step) else min(step, 0)
  @move_focus(Part.all[next.floor_mod(Part.all.size)])
  if edit @focused_box() is some(box) { box.select_all() }
}

fn Form.press_named(edit self, key: NamedKey, modifiers: Modifiers) {
  part = @focus else return
  match (part, key) {
    (:fewer | :more, :enter) => @activate(part, modifiers)
    (_, :enter) => @add_account()
    (:storage, :left | :down) => @storage = (@storage - step_size(modifiers)).clamp(0, 100)
    (:storage, :right | :up) => @storage = (@storage + step_size(modifiers)).clamp(0, 100)
    else => if edit @focused_box() is some(box) { box.press(key, modifiers) }
  }
}

fn Form.type_character(edit self, character: Char, modifiers: Modifiers) {
  if edit @focused_box() is some(box) {
    box.insert([modifiers.cased(character)])
  } else if character == ' ' and @focus is some(part) {
    @activate(part, modifiers)
  }
}

fn Form.run_shortcut(edit self, character: Char) {
  selected = @focused_box()?.selected() else return
  if character is 'c' | 'C' | 'x' | 'X' and not selected.is_empty() { @clipboard = selected }
  clipboard = copy @clipboard
  if edit @focused_box() is some(box) {
    match character {
      'a' | 'A' => box.select_all()
      'x' | 'X' => box.insert([])
      'v' | 'V' if not clipboard.is_empty() => box.insert(clipboard)
      else => {}
    }
  }
}
