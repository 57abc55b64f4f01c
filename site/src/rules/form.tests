import ./helpers { Recordings }
import ./script { Script }
import ./text_box { text_of }

fn after(perform: fn(edit Script)) -> Form {
  var script = Script()
  perform(edit script)
  final_form(script.macro())
}

fn with_name(name: Str, perform: fn(edit Script)) -> Form {
  after((edit script) => {
    script.press(:tab)
    script.write(name)
    perform(edit script)
  })
}

fn selected(form: Form) -> Text { text_of(form.name.selected()) }

test "the whole form can be filled in from the keyboard" {
  form = with_name("Ada", (edit script) => {
    script.press(:tab)
    script.write("a@b")
    script.press(:tab, times: 2)
    script.write("  ")
    script.press(:tab)
    script.chord(:shift, :named(:right))
    script.press(:left)
    script.press(:tab)
    script.write(" ")
    script.press(:enter)
  })

  expect form.accounts
    == [Account { name: "Ada", email: "a@b", seats: 3, storage: 19, is_admin: true }]
}

test "Tab wraps round in both directions, and selects a box's text" {
  expect after((edit script) => script.chord(:shift, :named(:tab))).focus == :add
  expect selected(with_name("Ada", (edit script) => script.press(:tab, times: 7))) == "Ada"
}

test "one click places the caret, two select a word, and three select everything" {
  in_second_word = Part.name.point_at(66)
  form = with_name("Ada King", (edit script) => script.click(in_second_word))
  expect form.name.caret == 6 and selected(form) == ""
  expect selected(with_name("Ada King", (edit script) => script.click(in_second_word, times: 2)))
    == "King"
  expect selected(with_name("Ada King", (edit script) => script.click(in_second_word, times: 3)))
    == "Ada King"
}

test "a drag or a Shift-click selects text" {
  (from, to) = (Part.name.point_at(20), Part.name.point_at(60))
  expect selected(with_name("Ada King", (edit script) => script.drag(from, to))) == "da K"
  form = with_name("Ada King", (edit script) => {
    script.modifier_down(:shift)
    script.click(to)
  })

  expect selected(form) == "ing"
}

test "the slider follows a drag, even past its end" {
  start = Part.storage.point_at(30)
  expect after((edit script) => script.drag(start, Part.storage.point_at(130))).storage == 60
  expect after((edit script) => script.drag(start, Point { x: 419, y: 0 })).storage == 100
}

test "a button does nothing if the pointer slides off it" {
  expect after((edit script) => script.click(Part.add.middle())).accounts.size == 1
  expect after((edit script) => script.drag(Part.add.middle(), Part.admin.middle())).accounts.size
    == 0
}

test "text can be cut from one box and pasted in another" {
  form = with_name("ada", (edit script) => {
    script.chord(:control, :character('a'))
    script.chord(:control, :character('x'))
    script.press(:tab)
    script.chord(:meta, :character('v'))
  })

  expect (form.name.text(), form.email.text()) == ("", "ada")
}

test "no macro leaves a part grabbed" (recordings: Recordings) {
  expect final_form(recordings.each_macro()).grabbed is none
}
