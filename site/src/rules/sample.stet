// The recording that the page opens with. It has one of each kind of mess.
import ./events { Point }
import ./layout { Part }
import ./macro { Macro }
import ./script { Script }

// Just after the double click, when there's text, a selection and an account to see.
pub const poster_time = 12_900

pub fn sample() -> Macro {
  var script = Script()
  script.wait(300)
  type_name(edit script)
  type_email(edit script)
  set_options(edit script)
  add_a_second_account(edit script)
  script.wait(700)
  script.macro()
}

fn go_and_click(edit script: Script, point: Point, times: Size = 1) {
  script.glide(point)
  script.wait(100)
  script.click(point, times: times)
}

fn type_name(edit script: Script) {
  go_and_click(edit script, Part.name.point_at(150))
  script.wait(250)
  script.write("Ada Kign")
  script.wait(500)
  script.press(:backspace, times: 2)
  script.write("ng")
}

// The "z" is never corrected, so it's left for someone to cut by hand.
fn type_email(edit script: Script) {
  script.wait(300)
  script.press(:tab)
  script.write("qa@ex.dev")
  script.wait(450)
  script.write("z")
  script.wait(450)
}

fn set_options(edit script: Script) {
  go_and_click(edit script, Part.admin.point_at(14))
  script.wait(700)
  script.click(Part.admin.point_at(14))
  go_and_click(edit script, Part.more.middle())
  script.wait(900)
  script.click(Part.more.middle())
  script.glide(Part.storage.point_at(30))
  script.drag(Part.storage.point_at(30), Part.storage.point_at(110))
  go_and_click(edit script, Part.add.middle())
}

fn add_a_second_account(edit script: Script) {
  script.wait(600)
  script.modifier_down(:control)
  script.wait(300)
  script.modifier_up(:control)
  go_and_click(edit script, Part.name.point_at(24), times: 2)
  script.wait(200)
  script.write("Bea")
  script.wait(300)
  script.press(:enter)
}
